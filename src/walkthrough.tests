// The example in README.md, with the same buttons and fields. If one changes, change the other.
import test_tabs { BrowserTab, css, open_tab }
import server/scenarios { becomes_true, checkpoint }
import ./account { sign_in_by_form }
import ./mailbox { mailed_code }
import ./main { play }

with scenarios, test_tabs

// The admin invites them, and they follow their link in a browser of their own.
fn invite(admin: BrowserTab, name: Str) -> BrowserTab {
  since = checkpoint()
  admin.click("Invite someone")
  admin.type("Their name", name)
  admin.type("Their email", "{name.lower_ascii()}@example.com")
  admin.click("Invite")

  tab = open_tab("/reset#{mailed_code(since, name)}", browser: name)
  tab.type("Password", "a-password")
  tab.click("Set password")
  tab.click("Sign in with it")
  sign_in_by_form(tab, name.lower_ascii(), "a-password")
  tab
}

fn publish_draft(admin: BrowserTab) {
  admin.click("Budgets")
  admin.click("Start a budget")
  admin.type("Title", "2027")
  admin.click("Start")
  admin.click("Add a line")
  for (name, amount) in [
    ("Music", 12_000), ("Youth", 5_000), ("Roof", 9_000), ("Outreach", 4_000),
  ] {
    admin.type("Name", name)
    admin.type("Amount", "{amount}")
    if name == "Music" {
      admin.click("Some of this was given for a restricted purpose")
      admin.type("Given for", "Organ")
      admin.type("Restricted amount", "2000")
    }

    admin.click("Add")
  }

  admin.click("Done")
  admin.click("Publish the draft")
  admin.click("Publish")
}

fn click_when_shown(tab: BrowserTab, label: Str) {
  expect becomes_true(15s, () => tab.is_visible(label))
  tab.click(label)
}

fn propose(member: BrowserTab, to: Str, sum: Str) {
  click_when_shown(member, "Read the draft")
  member.click("Propose an amendment")
  member.type("Take from", "Music ($10,000 to give)")
  member.type("Give to", to)
  member.type("Sum", sum)
  member.type("Why?", "It's needed.")
  member.click("Propose")
}

fn vote(member: BrowserTab, first: Str, second: Str) {
  click_when_shown(member, "Vote now")
  member.click("{first} to amendment 1")
  member.click("{second} to amendment 2")
  member.click("Cast my ballot")
}

test "on a new server, three people take a budget from its draft to its result" {
  play(() => {
    admin = open_tab("/")
    sign_in_by_form(admin, "admin", "a-password")
    admin.click("People")
    (ann, bob) = (invite(admin, "Ann"), invite(admin, "Bob"))
    publish_draft(admin)
    propose(ann, "Youth", "6000")
    propose(bob, "Roof", "5000")

    admin.reload()
    admin.click("Open voting")
    expect admin.value("Quorum") == "3"
    admin.click("Open the vote")
    vote(ann, "Yes", "No")
    vote(bob, "Yes", "Yes")
    vote(admin, "Yes", "Yes")
    click_when_shown(admin, "Close early")
    admin.click("Close and count")

    admin.click("Results")
    expect admin.texts(css(".tally")) == ["3 yes, 0 no", "2 yes, 1 no"]
    expect admin.texts(css("#amendment-2 .reason")) == [
      "When its turn came, Music had only $4,000 left to give, which is $1,000 short. Amendment 1 had more support, and took $6,000. Another $2,000 in the line is restricted (Organ), and can't move.",
    ]
    admin.click("Final budget")
    expect admin.texts(css("tbody td:nth-child(4)"))
      == ["$6,000.00", "$11,000.00", "$9,000.00", "$4,000.00"]
  })
}
