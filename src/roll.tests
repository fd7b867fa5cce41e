import calls { ExportCall }
import test_tabs { css }
import server/private_rows { Private }
import server/saved_state
import server/scenarios { TestClient, checkpoint, wait }
import ./account { joined, signed_in }
import ./closing
import ./congregation { Church, Parish, amended_parish_of, voting_time }
import ./main { play }
import ./people { Person, accepted, add_person, id_of }
import ./roles { Role }
import ./rows { Ballot }
import ./budgets

with scenarios, test_tabs

// Ann sees `turnout`. Tess isn't offered an early close, and is refused one if she asks.
fn expect_open(church: Church, turnout: Str, needed: Int) {
  expect church.tess.send(Server.closing.close_early(church.id)) fails e
    and e.message.ends_with("It needs {needed} more.")
  (tab, office) = (church.ann.open_tab(church.at()), church.tess.open_tab(church.at()))
  expect tab.texts(css(".turnout"))[0].starts_with("{turnout} ballots so far.")
  expect office.is_visible("Allow more time") and not office.is_visible("Close early")
  tab.close()
  office.close()
}

fn close_by_page(church: Church) {
  office = church.tess.open_tab(church.at())
  office.click("Close early")
  office.click("Close and count")
  expect church.overview(church.ann).phase is :closed
}

test "three ballots of ten can't end a vote early, but are counted at its deadline" {
  play(() => {
    church = amended_parish_of(10).church
    church.tess.send(church.opening())
    for voter in [church.tess, church.bob] { church.vote(voter, "Y") }
    church.vote(church.cy, "N")
    expect_open(church, "3 of 10", needed: 7)

    wait(voting_time + 1m)
    expect church.final_amounts() == [11_700, 5_300, 9_000, 4_000]
  })
}

test "an early close waits for someone who was admitted during the vote" {
  play(() => {
    parish = amended_parish_of(10)
    church = parish.church
    church.tess.send(church.opening())
    for voter in parish.everyone[..9] { church.vote(voter, "Y") }
    eve = joined("Eve")
    expect_open(church, "9 of 10", needed: 1)
    church.tess.send(Server.people.admit(id_of(church.tess, "Eve")))
    expect_open(church, "9 of 11", needed: 2)
    church.vote(parish.everyone[9], "Y")
    expect_open(church, "10 of 11", needed: 1)
    church.vote(eve, "N")
    close_by_page(church)
  })
}

test "withdrawing an invitation doesn't shrink the roll, and sending it again doesn't grow it" {
  play(() => {
    parish = amended_parish_of(9)
    church = parish.church
    church.tess.send(Server.people.invite("Dee", "wrong@example.com", :member))
    church.tess.send(church.opening())
    church.tess.send(Server.people.withdraw(id_of(church.tess, "wrong")))
    for voter in parish.everyone { church.vote(voter, "Y") }
    expect_open(church, "9 of 10", needed: 1)

    since = checkpoint()
    church.tess.send(Server.people.invite("Dee", "dee@example.com", :member))
    expect_open(church, "9 of 10", needed: 1)
    church.vote(accepted("Dee", since), "N")
    close_by_page(church)
  })
}

fn put_ballot(edit db: State, voter_id: Str) {
  db.ballots.put(("b", voter_id), Private(voter_id, Ballot { answers: [] }))
}

test "in a vote from an earlier release, a disabled member's ballot stands in for nobody's" {
  poll = Poll { closes_at: Moment.epoch() + 1h, quorum: 3 }
  var db = State {}, tx = saved_state.fake_tx("admin", Moment.epoch())
  for name in ["ann", "bo", "cy"] {
    put_ballot(edit db, add_person(edit tx, name, :member, is_disabled: name == "cy"))
  }

  dee = add_person(edit tx, "dee", :member)
  expect roll_of(tx.members, poll) == 3
  expect reason_to_wait(db, tx.members, "b", poll)
    == "Voting can't close early until every member has voted."
  put_ballot(edit db, dee)
  expect reason_to_wait(db, tx.members, "b", poll) is none

  // Its quorum can be more than its roll, too.
  expect reason_to_wait(db, tx.members, "b", Poll { ..poll, quorum: 5 })
    == "Voting can't close early until 5 ballots have been cast. It needs 1 more."
}

// ## Keeping one's vote

const keeps_vote =
  "A vote is open, so nobody who may vote can be disabled or put back to waiting until it closes."

test "Bob can't be disabled or put back to waiting until the vote has closed" {
  play(() => {
    Parish { church, admin, .. } = amended_parish_of(10)
    (tess, bob_id, _) = (church.tess, id_of(admin, "Bob"), joined("Mal"))
    tess.send(church.opening())
    if each(false, true) { church.vote(church.bob, "N") }
    disabling = Server.people.set_disabled(bob_id, true)
    for staff in [tess, admin] {
      expect staff.send(disabling) fails e and e.message == keeps_vote
    }

    expect admin.send(Server.people.set_role(bob_id, :waiting)) fails e and e.message == keeps_vote

    office = tess.open_tab("/people")
    office.click("Change bob@example.com")
    office.click("Disable")
    expect office.has_text(css("#notices"), keeps_vote)
    office.close()

    tess.send(Server.people.set_disabled(id_of(tess, "Mal"), true))
    admin.send(Server.people.set_role(id_of(admin, "Tess"), :member))
    wait(voting_time + 1m)
    admin.send(disabling)
  })
}

// Each thing that staff can do to an account, apart from withdrawing an invitation.
type Step = set_role(Role) | invite_again(Role) | set_disabled(Bool) | admit

fn Step.call(self, person: Person) -> ExportCall<()> {
  match self {
    :set_role(role) => Server.people.set_role(person.id, role)
    :invite_again(role) => Server.people.invite("Dee", person.email, role)
    :set_disabled(is_disabled) => Server.people.set_disabled(person.id, is_disabled)
    :admit => Server.people.admit(person.id)
  }
}

// What the step asks for, or none if it would be refused with no vote open.
fn Step.outcome(self, person: Person) -> Person? {
  match self {
    :invite_again(_) if person.is_disabled or not person.is_invited => none
    :set_role(role) | :invite_again(role) => Person { ..person, role }
    :set_disabled(is_disabled) => Person { ..person, is_disabled }
    :admit => if person.role is :waiting { Person { ..person, role: :member } } else { person }
  }
}

fn has_vote(person: Person) -> Bool { person.role is not :waiting and not person.is_disabled }

fn newest_account(admin: TestClient) -> Person {
  admin.send(Server.people.list()).last() else panic("the admin is listed")
}

test "during a vote, a change to an account is refused just if it would take a vote away" {
  set_time_limit(5m)
  (role, is_disabled, has_accepted) = (each(Role.all), each(false, true), each(false, true))
  play(() => {
    church = congregation.with_amendments()
    (admin, since) = (signed_in("admin"), checkpoint())
    admin.send(Server.people.invite("Dee", "dee@example.com", role))
    if has_accepted { _ = accepted("Dee", since) }
    admin.send(Server.people.set_disabled(id_of(admin, "Dee"), is_disabled))
    church.tess.send(church.opening())
    _ = admin.send(Server.budgets.start("A later budget"))

    before = newest_account(admin)
    step = each(
      Step.set_role(each(Role.all)),
      :invite_again(each(Role.all)),
      :set_disabled(each(false, true)),
      :admit,
    )
    reply = admin.post_call(step.call(before))
    expect (reply.status(), newest_account(admin)) == match step.outcome(before) {
      none => (409, before)
      some(after) if has_vote(before) and not has_vote(after) => (403, before)
      some(after) => (200, after)
    }
  })
}
