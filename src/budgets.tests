import test_tabs { css }
import server/scenarios
import ./account { joined, signed_in }
import ./main { play }

test "a treasurer starts budgets, which are listed newest first" with scenarios, test_tabs {
  play(() => {
    tab = signed_in("admin").open_tab("/")
    for title in ["2026 Budget", "2027 Budget"] {
      tab.type("Title", title)
      tab.click("Start a budget")
    }

    expect tab.texts(css("main h2")) == ["2027 Budget", "2026 Budget"]
    expect joined("ann").send(Server.budgets.start("Mine")) fails e and e.kind is :forbidden
  })
}
