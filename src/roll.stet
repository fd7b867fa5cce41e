// The members who may vote, and what an open vote owes them.
import calls
import server/backend { Request, Tx, User }
import server/members { Members }
import ./access
import ./roles { Role }
import ./rows { Poll }
import ./state { database, State }

pub fn voter_count(people: Members) -> Size { people.list().items.count(roles.is_on_roll) }

// Withdrawing an invitation mustn't bring the end of a vote any nearer.
fn roll_of(people: Members, poll: Poll) -> Size { max(voter_count(people), poll.opening_roll) }

// Why a vote can't be closed early, or none if it can.
pub fn reason_to_wait(db: State, people: Members, id: Str, poll: Poll) -> Text? {
  wanted: Int = max(roll_of(people, poll), poll.quorum)
  missing = wanted - db.ballots.count_under(id)
  if missing > 0 {
    return "Voting can't close early until {wanted} ballots have been cast. It needs {missing} more."
  }

  // An earlier release let a voter be disabled, and their ballot mustn't stand in for another's.
  // This gives no number, which would show how many of those who were disabled had voted.
  if people.list().items.any(it => roles.is_on_roll(it) and not db.ballots.has((id, it.id))) {
    return "Voting can't close early until every member has voted."
  }

  none
}

// Refuses if that person may vote and any vote is open. Whether they've voted makes no difference,
// or the refusal would show it.
pub fn check_may_lose_vote(db: State, tx: Tx, person_id: Str) {
  claim fails == is_owed_a_vote(db, tx.members, tx.now, person_id)

  person = tx.members.get(person_id) else return
  if roles.is_on_roll(person)
      and db.budgets.all().values().any(budget => access.phase_of(budget, tx.now) is :voting) {
    fail calls.forbidden(
      "A vote is open, so nobody who may vote can be disabled or put back to waiting until it closes."
    )
  }
}

spec fn is_owed_a_vote(db: State, people: Members, now: Moment, person_id: Str) -> Bool {
  people.get(person_id) is some(person)
    and person.role >= Role.member.rank()
    and not person.disabled
    and any id: Text {
      db.budgets.row(id)?.stage is some(:voting(poll)) and now < poll.closes_at
    }
}

// `is_complete` says that a treasurer can close the vote early.
pub data Turnout { ballot_count: Int, roll: Int, is_complete: Bool }

// This is none unless the vote is on. It's apart from the budget's overview because a query that
// takes the State can't read the accounts.
export query turnout(user: User, request: Request, id: Text) -> Turnout? {
  people = database.members()
  database.read(request, db => turnout_of(user, db, people.value, id))
}

pub fn turnout_of(user: User, db: State, people: Members, id: Str) -> Turnout? {
  :voting(poll) = access.budget(db, user, id).stage else return none
  Turnout {
    ballot_count: db.ballots.count_under(id),
    roll: roll_of(people, poll),
    is_complete: reason_to_wait(db, people, id, poll) is none,
  }
}
