import test_tabs { BrowserTab, css }
import server/scenarios { TestClient, becomes_true, checkpoint, wait }
import ./account { joined }
import ./congregation { Church, Parish, amended_parish_of }
import ./mailbox { reminder_counts }
import ./main { play }
import ./people { id_of }
import ./voting_week { Day, in_voting, ten, wait_until }

with scenarios, test_tabs

fn open_list(treasurer: TestClient, church: Church) -> BrowserTab {
  tab = treasurer.open_tab(church.at())
  tab.click("Send a reminder")
  tab
}

fn ticked(tab: BrowserTab) -> List<Text> {
  tab.texts(css(".voters .name")).filter(name => tab.is_checked("Remind {name}"))
}

fn tickable(tab: BrowserTab) -> List<Text> {
  tab.texts(css(".voters .name")).filter(name => not tab.is_disabled("Remind {name}"))
}

fn send_to(tab: BrowserTab, names: [Str]) {
  tab.click("Clear all")
  for name in names { tab.click("Remind {name}") }
  tab.click("Send")
}

const tuesday_at_nine = "Tuesday, March 2, 2027 at 9:00 AM"

test "everyone starts ticked, and afterward the list says when they were reminded" {
  play(() => {
    (church, since) = (in_voting(amended_parish_of(10)).church, checkpoint())
    tab = open_list(church.tess, church)
    expect ticked(tab) == [
      "Admin", "Ann", "Bob", "Cy", "member5", "member6", "member7", "member8", "member9", "Tess",
    ]
    expect tab.is_visible("10 of 10 ticked") and tab.is_visible("ann@example.com")
    expect tab.texts(css(".last-reminded")) == List.filled(10, Text("Not yet"))
    tab.click("Send")
    expect tab.is_visible("10 members were reminded.")
    expect reminder_counts(since, ten) == List.filled(10, 1)
    expect tab.has_text(css(".next-step"), "Friday, March 5, 2027 at 12:00")
    expect tab.has_text(css(".turnout"), "0 of 10 ballots")

    tab.click("Send a reminder")
    expect tab.texts(css(".last-reminded")) == List.filled(10, Text(tuesday_at_nine))
    expect tickable(tab).is_empty() and ticked(tab).is_empty()
  })
}

test "Tess can't send with every tick cleared, and then sends to everyone but Bob" {
  play(() => {
    (church, since) = (in_voting(amended_parish_of(10)).church, checkpoint())
    tab = open_list(church.tess, church)
    send_to(tab, [])
    expect tab.has_text(css("dialog"), "Tick at least one member.")
    expect reminder_counts(since, ten).sum() == 0

    tab.click("Tick all")
    tab.click("Remind Bob")
    expect tab.is_visible("9 of 10 ticked")
    tab.click("Send")
    expect tab.is_visible("9 members were reminded.")
    expect reminder_counts(since, ten) == [1, 1, 1, 0, 1, 1, 1, 1, 1, 1]

    tab.click("Send a reminder")
    expect tab.texts(css(".last-reminded"))[1..4] == [tuesday_at_nine, "Not yet", tuesday_at_nine]
    expect tickable(tab) == ["Bob"] and ticked(tab) == ["Bob"]
  })
}

test "a list that's left open follows the clock and the roll, and ticks nobody by itself" {
  play(() => {
    Parish { church, admin, .. } = in_voting(amended_parish_of(10))
    expect church.remind(["Ann"]) == 1
    _ = joined("Dee")
    wait_until(Day.wednesday.at(8, 59))
    tab = open_list(each(church.tess, admin), church)
    expect tab.is_disabled("Remind Ann") and not tab.is_visible("Remind Dee")

    church.tess.send(Server.people.admit(id_of(church.tess, "Dee")))
    wait(1m + 10s)
    expect tickable(tab).size == 11 and tab.is_visible("9 of 11 ticked")
    expect not tab.is_checked("Remind Ann") and not tab.is_checked("Remind Dee")
    send_to(tab, ["Ann", "Dee"])
    expect tab.is_visible("2 members were reminded.")
    tab.click("Send a reminder")
    expect tab.texts(css(".last-reminded"))[1] == "Wednesday, March 3, 2027 at 9:00 AM"
  })
}

test "the admin's list is out of date, so of Bob and Cy only Cy is reminded" {
  has_caught_up = each(false, true)
  play(() => {
    Parish { church, admin, .. } = in_voting(amended_parish_of(10))
    (office, tab, since) = (open_list(church.tess, church), open_list(admin, church), checkpoint())
    tab.click("Clear all")
    for name in ["Bob", "Cy"] { tab.click("Remind {name}") }
    if not has_caught_up { tab.set_network(:offline) }
    send_to(office, ["Ann", "Bob"])
    wait(5s)
    expect ticked(tab) == if has_caught_up { ["Cy"] } else { ["Bob", "Cy"] }

    tab.click("Send")
    tab.set_network(:ok)
    expect becomes_true(30s, () => tab.is_visible("1 member was reminded."))
    expect reminder_counts(since, ten) == [0, 0, 1, 1, 1, 0, 0, 0, 0, 0]
  })
}

test "if the reply is lost, Tess is still told the right number, and nobody is mailed twice" {
  play(() => {
    (church, since) = (in_voting(amended_parish_of(10)).church, checkpoint())
    tab = open_list(church.tess, church)
    tab.set_network(:lost_reply(1))
    tab.click("Send")
    expect becomes_true(30s, () => tab.is_visible("10 members were reminded."))
    expect reminder_counts(since, ten) == List.filled(10, 1)
  })
}

fn is_offered(person: TestClient, church: Church) -> Bool {
  tab = person.open_tab(church.at())
  is_visible = tab.is_visible("Send a reminder")
  tab.close()
  is_visible
}

test "a reminder is offered only to a treasurer, and only while voting is open" {
  play(() => {
    parish = amended_parish_of(10)
    church = parish.church
    expect not is_offered(church.tess, church)
    _ = in_voting(parish)
    expect is_offered(church.tess, church) and not is_offered(church.ann, church)

    wait_until(Day.friday.at(11, 59))
    tab = open_list(church.tess, church)
    expect tab.is_visible("Send")
    wait(1m + 5s)
    expect not tab.is_visible("Send") and not tab.is_visible("Send a reminder")
  })
}
