// Opening the vote, closing with no vote and deleting can't be undone, so each has to act on the
// draft that the treasurer saw.
import calls { Edit }
import test_tabs
import server/scenarios { wait }
import ./account { signed_in }
import ./budgets { Heading }
import ./congregation { Church, line, with_published_draft }
import ./lines { Details }
import ./main { play }
import ./rows { Restriction }

with scenarios, test_tabs

test "a treasurer who closes a draft at $500 doesn't adopt it at $9,000" {
  play(() => {
    church = with_published_draft()
    tab = church.tess.open_tab(church.at())
    tab.click("Close with no amendments")
    Church { ..church, tess: signed_in("admin") }.revise("Youth", line("Youth", 9_000, none))
    wait(10s)
    tab.click("Close it")
    expect church.overview(church.tess).phase is :proposing

    // She has been told, so now it's her choice.
    tab.click("Close with no amendments")
    tab.click("Close it")
    expect church.overview(church.tess).phase is :closed
  })
}

table Decision | first_presses: [Str]                     | last_press: Str {
  open         | ["Open voting"]                          | "Open the vote"
  close        | ["Close with no amendments"]             | "Close it"
  delete       | ["Budget options", "Delete this budget"] | "Delete"
}

// None of these alters a total or a count.
type Change =
  | retitle
  | rename_line
  | reword_note
  | reword_purpose
  | swap_amounts
  | move_restriction
  | change_amendment
  | replace_amendment
  | change_marks

fn make(church: Church, change: Change) {
  Church { tess, ann, id, .. } = church
  organ = Restriction { amount: 400, purpose: "Organ" }
  match change {
    :retitle => {
      heading = church.overview(tess).heading
      _ = tess.send(Server.budgets.describe(id, Edit.of(heading, Heading {
        ..heading,
        title: "X",
      })))
    }
    :rename_line => church.revise("Roof", Details { ..church.line("Roof").details, name: "Boat" })
    :reword_note => church.revise("Youth", Details { ..line("Youth", 500, none), note: "A boat" })
    :reword_purpose =>
      church.revise("Music", line("Music", 1_000, Restriction { ..organ, purpose: "Drums" }))
    :swap_amounts => {
      church.revise("Music", line("Music", 500, organ))
      church.revise("Youth", line("Youth", 1_000, none))
    }
    :move_restriction => {
      church.revise("Music", line("Music", 1_000, none))
      church.revise("Youth", line("Youth", 500, organ))
    }
    :change_amendment => church.change(ann, 1, church.proposal("Youth", "Music", 500))
    :replace_amendment => {
      church.withdraw(ann, 1)
      _ = church.propose(ann, "Youth", "Music", 500)
    }
    :change_marks => church.mark(ann, 1, [2])
  }
}

test "no decision goes through after any change that the treasurer may not have seen" {
  set_time_limit(5m)
  (decision, change, is_call_late) = (each(Decision.all), each(Change.all), each(true, false))
  if decision is not :open and change is :change_amendment | :replace_amendment | :change_marks {
    return
  }

  play(() => {
    church = with_published_draft()
    if decision is :open { _ = church.propose(church.ann, "Music", "Youth", 5) }
    if change is :change_marks { _ = church.propose(church.bob, "Music", "Youth", 6) }
    others = Church { ..church, tess: signed_in("admin") }
    tab = church.tess.open_tab(church.at())

    if not is_call_late { make(others, change) }
    wait(10s)
    for label in decision.first_presses { tab.click(label) }
    if is_call_late { tab.set_network(:late_request(5s)) }
    tab.click(decision.last_press)
    if is_call_late { make(others, change) }
    wait(30s)
    expect church.tess.send(Server.budgets.list()).map(it => it.phase) == [:proposing]

    // She has been told, so now it's her choice. Only the dialog for opening the vote stays.
    if decision is not :open {
      for label in decision.first_presses { tab.click(label) }
    }

    tab.click(decision.last_press)
    expect church.tess.send(Server.budgets.list()).map(it => it.phase) != [:proposing]
  })
}
