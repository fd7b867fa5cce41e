import calls { Edit, Seen }
import test_tabs { css }
import server/scenarios
import ./account { signed_in }
import ./congregation { line, with_draft, with_published_draft }
import ./lines
import ./main { play }
import ./people { invited }

with scenarios, test_tabs

test "a treasurer starts a budget, describes it and deletes it" {
  play(() => {
    tess = invited("tess", :treasurer).0
    _ = tess.send(Server.budgets.start("2026"))
    tab = tess.open_tab("/")
    tab.click("Start a budget")
    tab.type("Title", "2207")
    tab.click("Start")
    tab.click("Budget options")
    tab.click("Edit title and introduction")
    tab.type("Title", "2027")
    tab.type("Introduction", "Giving is up.")
    tab.click("Save")
    expect tab.texts(css("h1")) == ["2027"] and tab.is_visible("Giving is up.")
    expect tess.open_tab("/").texts(css("main h2")) == ["2027", "2026"]

    tab.click("Budget options")
    tab.click("Delete this budget")
    tab.click("Delete")
    expect tab.address() == "/" and tab.texts(css("main h2")) == ["2026"]
  })
}

test "a draft with no lines can't be published" {
  play(() => {
    tess = invited("tess", :treasurer).0
    tab = tess.open_tab("/budgets/{tess.send(Server.budgets.start("2027"))}")
    tab.click("Publish the draft")
    tab.click("Publish")
    expect tab.has_text(css("body"), "Enter at least two lines first")
  })
}

test "a member can't start a budget, or see or touch one that isn't published" {
  play(() => {
    (tess, ann) = (invited("tess", :treasurer).0, invited("ann").0)
    id = tess.send(Server.budgets.start("2027"))
    expect ann.open_tab("/").is_visible("The treasurer hasn't published a budget yet.")
    expect ann.send(Server.budgets.start("Mine")) fails e and e.kind is :forbidden
    expect ann.send(Server.budgets.overview(id)) fails e and e.kind is :not_found
    expect ann.send(Server.budgets.publish(id)) fails e and e.kind is :not_found
    expect ann.send(Server.budgets.delete(Seen.of(tess.send(Server.budgets.overview(id))))) fails e
      and e.kind is :not_found
  })
}

test "a budget isn't deleted if lines have been added since the treasurer saw it" {
  play(() => {
    church = with_draft()
    seen = Seen.of(church.overview(church.tess))
    signed_in("admin").send(Server.lines.add(church.id, line("Boat", 1, none)))
    expect church.tess.send(Server.budgets.delete(seen)) fails e and e.code == "changed_elsewhere"
  })
}

test "deleting isn't offered once an amendment has been proposed, even if it was withdrawn" {
  play(() => {
    church = with_published_draft()
    church.withdraw(church.ann, church.propose(church.ann, "Music", "Youth", 5))
    tab = church.tess.open_tab(church.at())
    tab.click("Budget options")
    expect tab.is_visible("Edit title and introduction")
    expect not tab.is_visible("Delete this budget")
  })
}

test "an overview allows deleting just when the server would delete" {
  (has_standing, has_withdrawn) = (each(false, true), each(false, true))
  play(() => {
    church = with_published_draft()
    if has_withdrawn {
      church.withdraw(church.ann, church.propose(church.ann, "Music", "Youth", 5))
    }

    if has_standing { _ = church.propose(church.bob, "Music", "Youth", 6) }
    for person in [church.ann, church.tess] {
      overview = church.overview(person)
      reply = person.post_call(Server.budgets.delete(Seen.of(overview)))
      expect overview.allowed.has(:delete) == (reply.status() == 200)
    }
  })
}

test "a member can't retitle or delete a published budget" {
  play(() => {
    church = with_published_draft()
    overview = church.overview(church.ann)
    change = Edit.of(overview.heading, Heading { title: "Mine", introduction: "" })
    expect church.ann.send(Server.budgets.describe(church.id, change)) fails e
      and e.kind is :forbidden
    expect church.ann.send(Server.budgets.delete(Seen.of(overview))) fails e
      and e.kind is :forbidden
    tab = church.ann.open_tab(church.at())
    expect not tab.is_visible("Budget options") and not tab.is_visible("Close with no amendments")
  })
}

test "a treasurer closes a budget that nobody wants to amend" {
  play(() => {
    church = with_published_draft()
    tab = church.tess.open_tab(church.at())
    tab.click("Close with no amendments")
    tab.click("Close it")
    expect tab.is_visible("The draft stands. There were no amendments to vote on.")
    expect tab.texts(css("[aria-current=step]")) == ["Result"]
  })
}
