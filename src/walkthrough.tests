// The example in README.md, with the same buttons and fields. If one changes, change the other.
import test_tabs { BrowserTab, css, open_tab }
import server/scenarios { checkpoint }
import ./account { sign_in_by_form }
import ./mailbox { mailed_code }
import ./main { play }

with scenarios, test_tabs

fn change_to(tab: BrowserTab, name: Str) {
  tab.click("Sign out")
  sign_in_by_form(tab, name, "a-password")
}

fn invite_ann_and_bob(tab: BrowserTab) {
  since = checkpoint()
  tab.click("People")
  for name in ["Ann", "Bob"] {
    tab.click("Invite someone")
    tab.type("Their name", name)
    tab.type("Their email", "{name.lower_ascii()}@example.com")
    tab.click("Invite")
  }

  for name in ["Ann", "Bob"] {
    tab.visit("/reset#{mailed_code(since, name)}")
    tab.type("Password", "a-password")
    tab.click("Set password")
    tab.click("Sign in with it")
  }
}

fn publish_draft(tab: BrowserTab) {
  tab.click("Start a budget")
  tab.type("Title", "2027")
  tab.click("Start")
  tab.click("Add a line")
  for (name, amount) in [
    ("Music", 12_000), ("Youth", 5_000), ("Roof", 9_000), ("Outreach", 4_000),
  ] {
    tab.type("Name", name)
    tab.type("Amount", "{amount}")
    if name == "Music" {
      tab.click("Some of this was given for a restricted purpose")
      tab.type("Given for", "Organ")
      tab.type("Restricted amount", "2000")
    }

    tab.click("Add")
  }

  tab.click("Done")
  tab.click("Publish the draft")
  tab.click("Publish")
}

fn propose(tab: BrowserTab, name: Str, to: Str, sum: Str) {
  change_to(tab, name)
  tab.click("Read the draft")
  tab.click("Propose an amendment")
  tab.type("Take from", "Music ($10,000 to give)")
  tab.type("Give to", to)
  tab.type("Sum", sum)
  tab.type("Why?", "It's needed.")
  tab.click("Propose")
}

fn vote(tab: BrowserTab, name: Str, first: Str, second: Str) {
  change_to(tab, name)
  tab.click("Vote now")
  tab.click("{first} to amendment 1")
  tab.click("{second} to amendment 2")
  tab.click("Cast my ballot")
}

test "on a new server, three people take a budget from its draft to its result" {
  play(() => {
    tab = open_tab("/")
    sign_in_by_form(tab, "admin", "a-password")
    invite_ann_and_bob(tab)
    sign_in_by_form(tab, "admin", "a-password")
    publish_draft(tab)
    propose(tab, "ann", "Youth", "6000")
    propose(tab, "bob", "Roof", "5000")

    change_to(tab, "admin")
    tab.click("Read the draft")
    tab.click("Open voting")
    expect tab.value("Quorum") == "3"
    tab.click("Open the vote")
    vote(tab, "ann", "Yes", "No")
    vote(tab, "bob", "Yes", "Yes")
    vote(tab, "admin", "Yes", "Yes")
    tab.click("Close early")
    tab.click("Close and count")

    tab.click("Results")
    expect tab.texts(css(".tally")) == ["3 yes, 0 no", "2 yes, 1 no"]
    expect tab.texts(css("#amendment-2 .reason")) == [
      "When its turn came, Music had only $4,000 left to give, which is $1,000 short. Amendment 1 had more support, and took $6,000. Another $2,000 in the line is restricted (Organ), and can't move.",
    ]
    tab.click("Final budget")
    expect tab.texts(css("tbody td:nth-child(4)"))
      == ["$6,000.00", "$11,000.00", "$9,000.00", "$4,000.00"]
  })
}
