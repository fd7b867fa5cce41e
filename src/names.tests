import calls { Edit }
import tasks
import test_tabs { css }
import server/saved_state
import server/scenarios { TestClient, anonymous, checkpoint, kill, start, wait }
import ./account { UserName, joined, signed_in }
import ./amendments
import ./closing
import ./congregation { Church, Parish, line, amended_parish_of, voting_time }
import ./mailbox { mailed_code, mails_to }
import ./main { play }
import ./people { accepted, id_of, invited }
import ./remarks
import ./budgets
import ./roll
import ./rows { Amendment, Poll, Title }
import ./lines
import ./results

with scenarios

fn rename(member: TestClient, name: UserName) {
  present = UserName.of(member.send(Server.account.my_name())) else panic("a member has a name")
  _ = member.send(Server.account.rename(Edit.of(present, name)))
}

test "Ann can't take Bob's name" with test_tabs {
  play(() => {
    ann = amended_parish_of(10).church.ann
    tab = ann.open_tab("/account")
    tab.type("Your name", " bob ")
    tab.click("Change name")
    expect ann.send(Server.account.my_name()) == "Ann"
    expect tab.is_visible("Another member has that name.")
    rename(ann, "Ann Lee")
  })
}

test "a name is taken, however it's typed, just if its bearer has been admitted or invited" {
  set_time_limit(2m)
  (role, has_accepted, is_disabled) = (each(Role.all), each(false, true), each(false, true))
  play(() => {
    (admin, ann, since) = (signed_in("admin"), invited("Ann").0, checkpoint())
    admin.send(Server.people.invite("Dee Ngozi", "dee@example.com", role))
    if has_accepted { _ = accepted("dee", since) }
    admin.send(Server.people.set_disabled(id_of(admin, "dee"), is_disabled))

    taker = each(ann, admin)
    alike: List<UserName> = ["Dee Ngozi", " dEE  NGOZI ", "Dee\u{a0}Ngo\u{ad}zi\u{200b}"]
    for name in alike {
      if role is :waiting {
        rename(taker, name)
      } else {
        expect rename(taker, name) fails e and e.message == "Another member has that name."
      }
    }

    rename(taker, "Dee Ngozi Jr")
  })
}

test "two people of one name can be invited or admitted, and each can keep it" {
  play(() => {
    (tess, first, second) = (invited("Tess", :treasurer).0, invited("Bob").0, joined("Cy"))
    tess.send(Server.people.invite("Bob", "another@example.com", :member))
    rename(first, "Bob")
    rename(first, "Cy")
    tess.send(Server.people.admit(id_of(tess, "Cy")))
    rename(second, "Cy")
  })
}

test "of two members who take one name at once, one gets it" {
  play(() => {
    members = [invited("Ann").0, invited("Bob").0]
    present: List<UserName> = ["Ann", "Bob"]
    simulate(only: [], () => {
      replies = tasks.map_index(
        2,
        i => members[i].post_call(Server.account.rename(Edit.of(present[i], "Cy"))),
      )
      expect replies.count(reply => reply.status() == 200) == 1
    })
  })
}

// ## Disguises

// Each is followed by some words of its refusal.
const disguised_people: [(UserName, Str)] = [
  ("Ann\u{2800}", "U+2800"),
  ("\u{202e}nnA", "direction"),
  ("\u{410}nn", "mixes Latin letters with Cyrillic or Greek"),
  ("\u{2800}", "U+2800"),
  ("O'Анна", "mixes Latin letters with Cyrillic or Greek"),
]

const disguised_lines: [(Title, Str)] = [
  ("Music\u{2800}", "U+2800"),
  ("Musi\u{441}", "mixes Latin letters with Cyrillic or Greek"),
  ("O'Анна", "mixes Latin letters with Cyrillic or Greek"),
]

test "nobody can take a disguised name, or join or be invited under one" {
  play(() => {
    Church { tess, bob, .. } = amended_parish_of(5).church
    (everyone, since) = (tess.send(Server.people.list()), checkpoint())
    for (name, why) in disguised_people {
      expect rename(bob, name) fails e and e.message.contains(why)
      expect tess.send(Server.people.invite(name, "dee@example.com", :member)) fails e
        and e.message.contains(why)
      joining = Server.account.join(name, "dee@example.com", "a-password", none)
      expect anonymous().send(joining) fails e and e.message.contains(why)
    }

    wait(1m)
    expect mails_to(since, "dee").is_empty()
    expect tess.send(Server.people.list()) == everyone
  })
}

test "a disguised name can't be brought in with the code for joining, or by inviting again" {
  (name, why) = disguised_people[0]
  play(() => {
    (admin, since) = (signed_in("admin"), checkpoint())
    anonymous().send(Server.account.join("Dee", "dee@example.com", "a-password", none))
    joining = Server.account.join(name, "dee@example.com", "a-password", mailed_code(since, "dee"))
    expect anonymous().send(joining) fails e and e.message.contains(why)

    admin.send(Server.people.invite("Eve", "eve@example.com", :member))
    expect admin.send(Server.people.invite(name, "eve@example.com", :member)) fails e
      and e.message.contains(why)
    expect admin.send(Server.people.list()).map(it => it.name) == ["Admin", "Eve"]
  })
}

test "no line can be added, pasted or renamed under a disguised name" {
  play(() => {
    church = amended_parish_of(5).church
    Church { tess, id, .. } = church
    for (name, why) in disguised_lines {
      details = line(name, 5, none)
      expect tess.send(Server.lines.add(id, details)) fails e and e.message.contains(why)
      expect tess.send(Server.lines.add_all(id, [line("Camp", 5, none), details])) fails e
        and e.message.contains(why)
      expect church.revise("Roof", details) fails e and e.message.contains(why)
    }

    expect tess.send(Server.lines.list(id)).map(it => it.details.name)
      == ["Music", "Youth", "Roof", "Outreach"]
  })
}

test "each form says why a disguised name is refused" with test_tabs {
  (name, why) = ("\u{410}nn", "mixes Latin letters with Cyrillic or Greek")
  play(() => {
    church = amended_parish_of(5).church
    tab = church.tess.open_tab("/account")
    tab.type("Your name", name)
    tab.click("Change name")
    expect tab.has_text(css("form"), why)

    tab.visit("/people")
    tab.click("Invite someone")
    tab.type("Their name", name)
    tab.type("Their email", "dee@example.com")
    tab.click("Invite")
    expect tab.has_text(css(".field-error"), why)

    tab.visit(church.at())
    tab.click("Edit Roof")
    tab.type("Name", name)
    tab.click("Save")
    expect tab.has_text(css(".field-error"), why)
    tab.click("Cancel")
    tab.click("Paste lines")
    tab.type("Rows", "Camp\t5\n{name}\t5")
    expect tab.has_text(css("dialog .danger"), "Row 2 ") and tab.has_text(css("dialog"), why)

    visitors = anonymous().open_tab("/")
    visitors.click("Create an account")
    visitors.type("Email", "dee@example.com")
    visitors.type("Name", name)
    visitors.type("Password", "a-password")
    visitors.click("Join")
    expect visitors.has_text(css(".field-error"), why)
  })
}

test "names in other alphabets are accepted, for a person and for a line" {
  play(() => {
    Church { tess, bob, id, .. } = amended_parish_of(5).church
    accepted_names: List<Title> = [
      "José", "Анна", "Анна Lee", "Σοφία", "김민수", "Петрова-Smith", "Youth/Молодёжь",
    ]
    for i, title in accepted_names {
      name = UserName.of(title) else never
      tess.send(Server.lines.add(id, line(title, 5, none)))
      rename(bob, name)
      tess.send(Server.people.invite(name, "guest{i}@example.com", :member))
      anonymous().send(Server.account.join(name, "new{i}@example.com", "a-password", none))
    }
  })
}

// ## The names that a budget keeps

// The names on the amendments, and then those on the remarks.
fn bylines(church: Church) -> List<Text> {
  proposers = church.bob.send(Server.amendments.list(church.id)).map(it => it.proposer)
  proposers + church.bob.send(Server.remarks.list(church.id)).map(it => it.author)
}

test "a budget keeps its proposers' names from the opening, and the rest from the closing"
    with test_tabs {
  play(() => {
    parish = amended_parish_of(10)
    church = parish.church
    Church { tess, ann, id, .. } = church
    rename(ann, "Ann Lee")
    expect bylines(church) == ["Ann Lee"]
    tess.send(church.opening())
    church.remark(ann, 1, "For the camp.")
    rename(ann, "Ann Cole")
    expect bylines(church) == ["Ann Lee", "Ann Cole"]

    for voter in parish.everyone { church.vote(voter, "Y") }
    tess.send(Server.closing.close_early(id))
    rename(ann, "Ann Day")
    rename(tess, "Teresa")
    if each(false, true) {
      kill()
      start([])
    }

    tab = church.bob.open_tab(church.at("results"))
    tab.click("1 remark")
    expect tab.is_visible("Proposed by Ann Lee")
    expect tab.texts(css("blockquote small")) == ["Ann Cole"]
    expect tab.has_text(css(".next-step"), "Tess closed voting early")
  })
}

test "a budget that had no vote keeps the name of whoever closed it" with test_tabs {
  play(() => {
    church = amended_parish_of(10).church
    church.withdraw(church.ann, 1)
    church.close_unamended()
    rename(church.tess, "Teresa")
    expect church.bob.open_tab(church.at()).has_text(css(".next-step"), "Tess closed it on")
  })
}

// All that Cy is sent about the budget.
fn reading(church: Church) -> List<Text> {
  Church { cy, id, .. } = church
  [
    cy.post_call(Server.budgets.list()).body,
    cy.post_call(Server.budgets.overview(id)).body,
    cy.post_call(Server.roll.turnout(id)).body,
    cy.post_call(Server.lines.list(id)).body,
    cy.post_call(Server.amendments.list(id)).body,
    cy.post_call(Server.remarks.list(id)).body,
    cy.post_call(Server.results.decisions(id)).body,
    cy.post_call(Server.results.adopted(id)).body,
  ]
}

fn rename_everyone(parish: Parish, surname: Str) {
  for i, member in parish.everyone {
    rename(member, UserName.of("{i} {surname}") else panic("too long"))
  }
}

type End = unamended | no_quorum | at_deadline | early

test "however a budget closes, it reads the same whatever then becomes of the people in it" {
  end = each(End.all)
  play(() => {
    parish = amended_parish_of(5)
    Parish { church, admin, everyone } = parish
    church.remark(church.bob, 1, "Hear, hear.")
    if end is :unamended {
      church.withdraw(church.ann, 1)
      church.close_unamended()
    } else {
      church.tess.send(church.opening())
      ballot_paper = church.cy.send(Server.amendments.list(church.id))
      rename_everyone(parish, "During")
      expect church.cy.send(Server.amendments.list(church.id)) == ballot_paper

      if end is not :no_quorum {
        for voter in everyone { church.vote(voter, "Y") }
      }

      if end is :early {
        church.tess.send(Server.closing.close_early(church.id))
      } else {
        wait(voting_time + 1m)
      }

      expect bylines(church) == ["Ann", "3 During"]
    }

    at_closing = reading(church)
    rename_everyone(parish, "After")
    admin.send(Server.people.set_disabled(id_of(admin, "Ann"), true))
    admin.send(Server.people.set_role(id_of(admin, "Tess"), :waiting))
    _ = invited("Eve")
    expect reading(church) == at_closing
  })
}

fn anns_byline(db: State) -> Text {
  of_proposer(db, db.budgets.get("b") else panic("no budget"), "ann")
}

test "a vote from an earlier release shows present names, and keeps them when it closes" {
  poll = Poll { closes_at: Moment.epoch(), quorum: 3 }
  var db = State {}, tx = saved_state.fake_tx("", poll.closes_at)
  db.budgets.put("b", Budget { title: "2027", introduction: "", stage: :voting(poll) })
  amendment = Amendment { proposer_id: "ann", from_id: "x", to_id: "y", sum: 5, reason: "Camp" }
  db.amendments.put(("b", 1), amendment)
  db.names.put("ann", "Ann Lee")
  expect anns_byline(db) == "Ann Lee"

  closing.at_deadline(edit db, edit tx, "b")
  db.names.put("ann", "Ann Day")
  expect anns_byline(db) == "Ann Lee"
}
