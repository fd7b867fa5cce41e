import calls { Seen }
import test_tabs { css }
import server/scenarios
import ./main { play }
import ./people { invited }

with scenarios, test_tabs

test "a treasurer starts a budget, describes it and deletes it" {
  play(() => {
    tess = invited("tess", :treasurer).0
    _ = tess.send(Server.budgets.start("2026"))
    tab = tess.open_tab("/")
    tab.click("Start a budget")
    tab.type("Title", "2207")
    tab.click("Start")
    tab.click("Budget options")
    tab.click("Edit title and introduction")
    tab.type("Title", "2027")
    tab.type("Introduction", "Giving is up.")
    tab.click("Save")
    expect tab.texts(css("h1")) == ["2027"] and tab.is_visible("Giving is up.")
    expect tess.open_tab("/").texts(css("main h2")) == ["2027", "2026"]

    tab.click("Budget options")
    tab.click("Delete this budget")
    tab.click("Delete")
    expect tab.address() == "/" and tab.texts(css("main h2")) == ["2026"]
  })
}

test "a draft with no lines can't be published" {
  play(() => {
    tess = invited("tess", :treasurer).0
    tab = tess.open_tab("/budgets/{tess.send(Server.budgets.start("2027"))}")
    tab.click("Publish the draft")
    tab.click("Publish")
    expect tab.has_text(css("body"), "Enter at least two lines first")
  })
}

test "a member can't start a budget, or see or touch one that isn't published" {
  play(() => {
    (tess, ann) = (invited("tess", :treasurer).0, invited("ann").0)
    id = tess.send(Server.budgets.start("2027"))
    expect ann.open_tab("/").is_visible("The treasurer hasn't published a budget yet.")
    expect ann.send(Server.budgets.start("Mine")) fails e and e.kind is :forbidden
    expect ann.send(Server.budgets.overview(id)) fails e and e.kind is :not_found
    expect ann.send(Server.budgets.publish(id)) fails e and e.kind is :not_found
    expect ann.send(Server.budgets.delete(id, Seen.of(Phase.drafting))) fails e
      and e.kind is :not_found
  })
}
