// Who may see and do what. Queries and mutations get their budget from these functions, and don't
// test the user themselves. Whoever may see a budget may see its lines, amendments and remarks.
import calls
import server/backend { Tx, User }
import server/private_rows { Private }
import ./roles { Role }
import ./rows { Amendment, Answer, Ballot, Budget }
import ./state { State }

// How far a budget has come. It's `counting` from its deadline until the result has been saved.
pub type Phase = drafting | proposing | voting | counting | closed

pub fn phase_of(budget: Budget, now: Moment) -> Phase {
  match budget.stage {
    :drafting => :drafting
    :proposing => :proposing
    :voting(poll) => if now < poll.closes_at { :voting } else { :counting }
    :closed(_) => :closed
  }
}

// ## Seeing

pub fn check_member(rank: Int) {
  claim succeeds == (rank >= Role.member.rank())

  if rank < Role.member.rank() {
    fail calls.forbidden("The treasurer hasn't admitted you yet.").with_code("waiting")
  }
}

fn is_treasurer(rank: Int) -> Bool { rank >= Role.treasurer.rank() }

fn may_see(rank: Int, budget: Budget) -> Bool {
  budget.stage is not :drafting or is_treasurer(rank)
}

// The budgets that `user` may see, newest first, each with its id.
pub fn budgets(db: State, user: User) -> List<(Text, Budget)> {
  check_member(user.role)
  db.budgets.all().reversed().to_list().filter(((_, budget)) => may_see(user.role, budget))
}

pub fn budget(db: State, user: User, id: Str) -> Budget { visible_budget(db, user.role, id) }

// A member can't tell an unpublished draft from one that doesn't exist.
fn visible_budget(db: State, rank: Int, id: Str) -> Budget {
  claim succeeds == (db.budgets.row(id) is some(saved) and is_reader(rank, saved))
  claim if succeeds { identical(db.budgets.row(id), some(result)) }

  check_member(rank)
  if db.budgets.get(id) is some(found) and may_see(rank, found) { return found }
  fail calls.not_found("There's no such budget.")
}

spec fn is_reader(rank: Int, saved: Budget) -> Bool {
  rank >= if saved.stage is :drafting { Role.treasurer.rank() } else { Role.member.rank() }
}

// Returns none if the ballot is someone else's, whatever the user's role.
pub fn own_ballot(user: User, stored: Private<Ballot>) -> read Ballot? {
  from stored

  claim if result is not none { stored.owner == user.id }

  stored.read(private_rows.read_as(user.id))
}

// How many of the ballots give one answer. main.stet lets only the count at closing call this.
pub fn tally(ballots: [Private<Ballot>], number: Int, is_yes: Bool) -> Size {
  ballots.count(stored => {
    stored.read(private_rows.read_as(stored.owner)) is some(ballot)
      and ballot.answers.has(Answer { number, is_yes })
  })
}

// ## Doing

pub table Action  | needs_treasurer: Bool {
  revise          | true
  publish         | true
  delete          | true
  propose         | false
  remark          | false
  close_unamended | true
  open_voting     | true
  vote            | false
  extend          | true
  remind          | true
  close_early     | true
}

// Why it's too early or too late for an action, or none if it isn't. The first row that matches
// wins.
table bad_timing(phase: Phase, action: Action) -> Str? {
  :drafting  | :revise or :publish or :delete => none
  :drafting  | _                              => "This draft hasn't been published yet."
  :proposing | :publish                       => "This budget has already been published."
  :proposing | :vote or :extend or :remind or :close_early => "Voting hasn't opened yet."
  :proposing | _                              => none
  :voting    | :remark or :vote or :extend or :remind or :close_early => none
  :voting    | _                              => "Voting has opened, so the draft and its amendments can't change."
  :counting  | _                              => "Voting has closed."
  :closed    | :vote or :extend or :remind or :close_early => "Voting has closed."
  :closed    | _                              => "This budget has been settled, and can't change."
}

fn refusal(rank: Int, action: Action, phase: Phase) -> Str? {
  if action.needs_treasurer and not is_treasurer(rank) { return "Only a treasurer can do that." }
  bad_timing(phase, action)
}

// The page offers only these, so it agrees with the server.
pub fn allowed(rank: Int, phase: Phase) -> List<Action> {
  Action.all.filter(action => refusal(rank, action, phase) is none)
}

// Returns the budget if the caller may take `action` on it now.
pub fn permit(db: State, tx: Tx, id: Str, action: Action) -> Budget {
  found = visible_budget(db, tx.role, id)
  if refusal(tx.role, action, phase_of(found, tx.now)) is some(reason) {
    fail calls.forbidden(reason)
  }

  found
}

pub fn may_change(user: User, phase: Phase, amendment: Amendment) -> Bool {
  amendment.proposer_id == user.id and allowed(user.role, phase).has(:propose)
}

// Returns the amendment if the caller may change it now.
pub fn own_amendment(db: State, tx: Tx, budget_id: Str, number: Int) -> Amendment {
  _ = permit(db, tx, budget_id, :propose)
  found = standing_amendment(db, budget_id, number)
  if found.proposer_id != tx.user_id {
    fail calls.forbidden("Only its proposer can change an amendment.")
  }

  found
}

pub fn standing_amendment(db: State, budget_id: Str, number: Int) -> Amendment {
  found =
    db.amendments.get((budget_id, number)) else fail calls.not_found("There's no such amendment.")
  if found.is_withdrawn { fail calls.not_found("That amendment has been withdrawn.") }
  found
}
