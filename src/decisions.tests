// Opening the vote, closing with no vote and deleting can't be undone, so each has to act on the
// draft that the treasurer saw.
import calls { Edit }
import test_tabs
import server/scenarios { wait }
import ./account { signed_in }
import ./congregation { line, with_published_draft }
import ./lines
import ./main { play }

with scenarios, test_tabs

test "a treasurer who closes a draft at $500 doesn't adopt it at $9,000" {
  play(() => {
    church = with_published_draft()
    (tab, youth) = (church.tess.open_tab(church.at()), church.line("Youth"))
    tab.click("Close with no amendments")
    raise = Edit.of(youth.details, line("Youth", 9_000, none))
    _ = signed_in("admin").send(Server.lines.update(church.id, youth.id, raise))
    wait(10s)
    tab.click("Close it")
    expect church.overview(church.tess).phase is :proposing

    // She has been told, so now it's her choice.
    tab.click("Close with no amendments")
    tab.click("Close it")
    expect church.overview(church.tess).phase is :closed
  })
}
