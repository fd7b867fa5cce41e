import calls { Edit, Seen }
import server/access_test { Customer }
import server/request_search
import server/scenarios { TestClient, anonymous, wait }
import server/two_worlds
import ./account { UserName, joined, signed_in }
import ./budgets { Heading }
import ./closing
import ./congregation { Church, draft_by, line, voting_time }
import ./lines
import ./main { play }
import ./people { invited }
import ./remarks
import ./reminders
import ./voting

// This fails if a user can see or change what's another's, or use what's only for staff. It finds
// each export by itself, so a new one is covered too. What the whole congregation shares is listed
// here.
test "each route keeps users apart" with scenarios {
  set_time_limit(5m)
  has_leaver = each(false, true)
  access_test.run(play, name => set_up_alike(name, has_leaver), [
    :shared("/_calls/account/join"),
    :shared("/_calls/reset/*"),
    :shared("/_calls/budgets/list"),
    :shared("/_calls/budgets/overview"),
    :shared("/_calls/lines/list"),
    :shared("/_calls/amendments/list"),
    :shared("/_calls/amendments/propose"),
    :shared("/_calls/remarks/*"),
    :shared("/_calls/results/*"),
    :shared("/_calls/roll/turnout"),
    :shared_input("/_calls/ballots/*", "budget_id"),
  ])
}

// The test above lets a `:shared` route send anything. This one plays a scene twice, changing only
// an address, and fails if any route then sends an outsider something different.
test "only staff can tell what a member's email address is" with scenarios {
  set_time_limit(5m)
  two_worlds.run(play, worlds => {
    (admin, (bob, _)) = (signed_in("admin"), invited("bob"))
    _ = worlds.secretly_either(
      owner: admin,
      outsiders: [bob, anonymous()],
      () => admin.post_call(Server.people.invite("Ann", "ann@example.com", :member)),
      () => admin.post_call(Server.people.invite("Ann", "amy@example.com", :member)),
    )

    // The test can't make up these calls.
    church = Church { tess: admin, ann: bob, bob, cy: bob, id: draft_by(admin) }
    publishing = Server.budgets.publish(church.id)
    for outsider in [bob, anonymous()] { expect outsider.send(publishing) fails _ }
    admin.send(publishing)
    _ = church.propose(bob, "Music", "Youth", 5)
  })
}

test "no request breaks a rule, or panics" (seed: request_search.Seed) with scenarios {
  set_time_limit(5m)
  request_search.run(play, seed, name => set_up_users(name, remind_and_close), except: [
    "POST /_calls/closing/close_early",  // The next test covers it.
  ])
}

// A search can only replay an early close if it can vote as everyone on the roll.
test "no request around an early close breaks a rule, or panics" with scenarios {
  set_time_limit(5m)
  seed: request_search.Seed = each(0, 1, 2, 3, 4, 5, 6, 7)

  // These are left to the test above.
  request_search.run(play, seed, set_up_three_voters, except: [
    "POST /_calls/amendments/update",
    "POST /_calls/amendments/withdraw",
    "POST /_calls/budgets/delete",
    "POST /_calls/budgets/describe",
    "POST /_calls/closing/close_unamended",
    "POST /_calls/lines/remove",
    "POST /_calls/lines/update",
    "POST /_calls/people/set_role",
    "POST /_calls/people/withdraw",
    "POST /_calls/remarks/add",
    "POST /_calls/remarks/take_back",
    "POST /_calls/reset/set_password",
    "POST /_calls/voting/extend",
  ])
}

// The second user is left waiting, so that the roll stays at three.
fn set_up_three_voters(name: Str) -> Customer {
  if name != access_test.names[0] { return Customer { people: [joined(name)] } }
  (admin, ann, bob) = (signed_in("admin"), invited(name).0, invited("bob").0)
  church = Church { tess: admin, ann, bob, cy: bob, id: draft_by(admin) }
  admin.send(Server.budgets.publish(church.id))
  _ = church.propose(ann, "Music", "Youth", 7)
  _ = church.propose(bob, "Music", "Youth", 5, marks: [1])
  admin.send(church.opening())
  remind_newest(church)
  for voter in [admin, ann, bob] { church.vote(voter, "YY") }
  admin.send(Server.closing.close_early(church.id))
  Customer { people: [ann, bob], staff: [admin] }
}

// List what a lower role may use after `except`, so that a route that's added later is refused too.
const only_for_admins = """
  /_calls/people/* except /_calls/people/list /_calls/people/invite /_calls/people/withdraw
  /_calls/people/set_disabled /_calls/people/admit
  """

const only_for_members = """
  /_calls/* except /_calls/account/* /_calls/reset/* /_calls/session /_calls/sign_out
  """

// Each user's set-up holds two votes. It ends the first, and leaves the second open, so that there
// is a ballot to try. Each of these times has to be longer than the one before.

// A vote opens for `voting_time`, and is then put off, so that `voting.extend` gets used.
const first_vote_time = voting_time + 1h
const wait_for_first_vote = first_vote_time + 1h

// One user's second vote has to stay open while the other user waits for their first.
const second_vote_time = wait_for_first_vote + 1h
const wait_for_second_vote = second_vote_time + 1h

// This is called for each of two users, on one server. If the test can't make an export work, it
// prints a line to add here, and a release waits for that.
fn set_up_users(name: Str, end_vote: fn(Church) fails calls.CallError) -> Customer {
  (user, signed_out, admin) = (invited(name).0, joined("old-{name}"), signed_in("admin"))
  expect signed_out.post("/_calls/sign_out", "").status() == 204
  ((clerk, _), (leaver, leaver_id)) = (invited("clerk-{name}", :treasurer), invited("left-{name}"))
  newcomer = joined("new-{name}")
  rename_and_back(user, name)
  _ = invite(admin, "guest-{name}")
  admin.send(Server.people.set_role(leaver_id, :treasurer))
  admin.send(Server.people.set_disabled(people.id_of(admin, "old-{name}"), false))

  // Outsiders only get to try this if no other change to an account comes after it.
  admin.send(Server.people.withdraw(invite(admin, "gone-{name}")))

  // These tests choose their own users, who play the parts of Tess, Ann, Bob and Cy.
  church = Church { tess: admin, ann: user, bob: clerk, cy: leaver, id: draft_by(admin) }
  amend_and_vote(church, lasting: first_vote_time)
  end_vote(church)
  revise_and_delete(Church { ..church, id: draft_by(admin) })
  publish_and_close(Church { ..church, id: draft_by(admin) })
  amend_and_vote(Church { ..church, id: draft_by(admin) }, lasting: second_vote_time)
  Customer {
    people: [user],
    staff: [copy admin, copy clerk],  // They may see every user's data.
    staff_only: [
      "/_calls/people/*",
      "/_calls/budgets/start",
      "/_calls/budgets/describe",
      "/_calls/budgets/publish",
      "/_calls/budgets/delete",
      "/_calls/lines/add",
      "/_calls/lines/add_all",
      "/_calls/lines/update",
      "/_calls/lines/remove",
      "/_calls/voting/*",
      "/_calls/reminders/*",
      "/_calls/closing/*",
    ],
    refused: [
      (signed_out, "/_calls/account/my_name"),
      (clerk, only_for_admins),
      (newcomer, only_for_members),
    ],
    leavers: [(leaver, admin.new_call(Server.people.set_disabled(leaver_id, true)))],
  }
}

// Casting a ballot needs the second vote to be open, and disabling someone needs it to have ended.
fn set_up_alike(name: Str, has_leaver: Bool) -> Customer {
  customer = set_up_users(name, run_out_of_time)
  if not has_leaver { return Customer { ..customer, leavers: [] } }
  wait(wait_for_second_vote)
  customer
}

// Returns the id of someone who never accepts. They have no vote, or an early close would wait.
fn invite(admin: TestClient, name: Str) -> Text {
  admin.send(Server.people.invite(name, "{name}@example.com", :waiting))
  people.id_of(admin, name)
}

// The tests copy the requests below, since they couldn't make them up.

// Changing back frees the new name, so that the first request works again.
fn rename_and_back(member: TestClient, name: UserName) {
  other: UserName = "{name} Lee"
  _ = member.send(Server.account.rename(Edit.of(name, other)))
  _ = member.send(Server.account.rename(Edit.of(other, name)))
}

fn revise_and_delete(church: Church) {
  Church { tess, id, .. } = church
  heading = church.overview(tess).heading
  _ = tess.send(Server.budgets.describe(id, Edit.of(heading, Heading { ..heading, title: "2028" })))
  church.revise("Youth", line("Youth", 9, none))
  tess.send(Server.lines.add_all(id, [line("Boat", 1, none)]))
  tess.send(Server.lines.remove(id, Seen.of(church.line("Roof"))))
  tess.send(Server.budgets.delete(Seen.of(church.overview(tess))))
}

fn remind_newest(church: Church) {
  voters = church.tess.send(Server.reminders.list(church.id))
  newest = voters.last() else panic("someone may vote")
  expect church.tess.send(Server.reminders.send(church.id, [newest.id])) == 1
}

fn run_out_of_time(_church: Church) { wait(wait_for_first_vote) }

// Closing only works for the first user, whose people are then all that may vote. So the access
// test can't use it, since that needs both users' set-ups to go alike.
fn remind_and_close(church: Church) {
  remind_newest(church)
  church.vote(church.tess, "Y")
  _ = church.tess.post_call(Server.closing.close_early(church.id))
}

fn publish_and_close(church: Church) {
  church.tess.send(Server.budgets.publish(church.id))
  church.close_unamended()
}

fn amend_and_vote(church: Church, lasting: Duration) {
  Church { tess, ann, id, .. } = church
  tess.send(Server.budgets.publish(id))
  _ = church.propose(ann, "Music", "Youth", 7)
  number = church.propose(ann, "Music", "Youth", 5, marks: [1])
  church.change(ann, number, church.proposal("Music", "Youth", 6, marks: [1]))
  church.withdraw(ann, number)
  church.remark(ann, 1, "Hear, hear.")
  ann.send(Server.remarks.take_back(id, 1, Seen.of("Hear, hear.")))
  church.remark(ann, 1, "Well said.")
  tess.send(church.opening())
  tess.send(Server.voting.extend(id, Clock.now() + lasting))

  // If this named someone, outsiders wouldn't get to try the requests before it that work once.
  _ = tess.send(Server.reminders.send(id, ["nobody"]))
  for voter in [ann, church.bob, church.cy] { church.vote(voter, "Y") }
}
