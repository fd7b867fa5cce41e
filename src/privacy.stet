// Proves that what a ballot says makes no difference to anyone but its voter, until it's counted.
// Nothing calls this code. Each proof makes a call twice, with one ballot's answers swapped for any
// others, and compares the replies or the refusals.
import calls { CallError, Seen }
import error
import server/backend { Now, Staff, Tx, User }
import server/members { Members }
import server/private_rows { Private }
import ./account
import ./amendments
import ./ballots
import ./budgets
import ./closing
import ./lines
import ./remarks
import ./reminders
import ./results
import ./roll
import ./rows { Answer, Ballot }
import ./state { Reminders, State }

// Another way that someone might have voted.
pub data Swap { budget_id: Text, voter_id: Text, other: Ballot }

fn Swap.applied_to(self, db: State) -> State {
  var swapped = copy db
  key = (@budget_id, @voter_id)
  if db.ballots.get(key) is some(stored) { swapped.ballots.put(key, Private(stored.owner, @other)) }
  swapped
}

type Outcome<T> = replied(T) | refused(CallError) | failed(error.Error)

fn outcome<T>(call: fn() -> T fails CallError | error.Error) -> Outcome<T> {
  :replied(call() catch problem {
    return match problem {
      CallError(refusal) => :refused(refusal)
      error.Error(failure) => :failed(failure)
    }
  })
}

fn is_blind<T>(
  db: State,
  user: User,
  swap: Swap,
  ask: fn(State) -> T fails CallError | error.Error,
) -> ProofOnly<Bool> {
  if swap.voter_id == user.id { return proof_only(true) }
  swapped = swap.applied_to(db)
  (first, second) = (outcome(() => ask(db)), outcome(() => ask(swapped)))
  proof_only(identical(first, second))
}

// ## Queries. Add a proof for each new one that takes the State.

pub fn my_name_is_blind(db: State, user: User, swap: Swap) -> ProofOnly<Bool> fails nothing {
  claim result

  is_blind(db, user, swap, it => account.my_name(user, it))
}

pub fn budget_list_is_blind(db: State, user: User, swap: Swap, now: Now) -> ProofOnly<Bool>
    fails nothing {
  claim result

  is_blind(db, user, swap, it => budgets.list(user, it, now))
}

pub fn overview_is_blind(db: State, user: User, swap: Swap, now: Now, id: Text) -> ProofOnly<Bool>
    fails nothing {
  claim result

  is_blind(db, user, swap, it => budgets.overview(user, it, now, id))
}

pub fn turnout_is_blind(
  db: State,
  user: User,
  swap: Swap,
  people: Members,
  id: Text,
) -> ProofOnly<Bool> fails nothing {
  claim result

  is_blind(db, user, swap, it => roll.turnout_of(user, it, people, id))
}

pub fn line_list_is_blind(db: State, user: User, swap: Swap, id: Text) -> ProofOnly<Bool>
    fails nothing {
  claim result

  is_blind(db, user, swap, it => lines.list(user, it, id))
}

pub fn amendment_list_is_blind(
  db: State,
  user: User,
  swap: Swap,
  now: Now,
  id: Text,
) -> ProofOnly<Bool> fails nothing {
  claim result

  is_blind(db, user, swap, it => amendments.list(user, it, now, id))
}

pub fn remark_list_is_blind(db: State, user: User, swap: Swap, id: Text) -> ProofOnly<Bool>
    fails nothing {
  claim result

  is_blind(db, user, swap, it => remarks.list(user, it, id))
}

pub fn own_ballot_is_blind(db: State, user: User, swap: Swap, id: Text) -> ProofOnly<Bool>
    fails nothing {
  claim result

  is_blind(db, user, swap, it => ballots.mine(user, it, id))
}

pub fn decision_list_is_blind(db: State, user: User, swap: Swap, id: Text) -> ProofOnly<Bool>
    fails nothing {
  claim result

  is_blind(db, user, swap, it => results.decisions(user, it, id))
}

pub fn adopted_budget_is_blind(db: State, user: User, swap: Swap, id: Text) -> ProofOnly<Bool>
    fails nothing {
  claim result

  is_blind(db, user, swap, it => results.adopted(user, it, id))
}

// ## Changes

// Whether my ballot is accepted doesn't tell me whether it agrees with someone else's.
pub fn casting_is_blind(
  db: State,
  user: User,
  tx: Tx,
  swap: Swap,
  id: Text,
  previous: Seen<List<Answer>>,
  answers: List<Answer>,
) -> ProofOnly<Bool> fails nothing {
  claim result

  is_blind(db, user, swap, it => {
    var after = copy it, own_tx = copy tx

    // allow(lost-edit): only the reply is compared.
    ballots.cast(user, edit after, edit own_tx, id, previous, answers)
  })
}

// closing.stet has claims about what a closing saves and mails.
pub fn early_closing_is_blind(
  db: State,
  user: User,
  staff: Staff,
  tx: Tx,
  swap: Swap,
  id: Text,
) -> ProofOnly<Bool> fails nothing {
  claim result

  is_blind(db, user, swap, it => {
    var after = copy it, own_tx = copy tx

    // allow(lost-edit): only the reply is compared.
    closing.close_early(staff, edit after, edit own_tx, id)
  })
}

// ## Reminders. These replace all the ballots, so they also cover who has voted.

fn with_ballots_of(other: State, db: State) -> State {
  var swapped = copy db
  swapped.ballots = copy other.ballots
  swapped
}

pub fn reminder_list_is_blind(
  db: State,
  other: State,
  user: User,
  people: Members,
  now: Now,
  id: Text,
) -> ProofOnly<Bool> fails nothing {
  claim result

  swapped = with_ballots_of(other, db)
  first = outcome(() => reminders.voters_of(user, db, people, now, id))
  second = outcome(() => reminders.voters_of(user, swapped, people, now, id))
  proof_only(identical(first, second))
}

// The dates that it saves are compared too, since the list shows them.
pub fn reminding_is_blind(
  db: State,
  other: State,
  tx: Tx,
  id: Text,
  member_ids: List<Text>,
) -> ProofOnly<Bool> fails nothing {
  claim result

  swapped = with_ballots_of(other, db)
  first = outcome(() => after_reminding(db, tx, id, member_ids))
  second = outcome(() => after_reminding(swapped, tx, id, member_ids))
  proof_only(identical(first, second))
}

fn after_reminding(db: State, tx: Tx, id: Text, member_ids: List<Text>) -> (Int, Reminders) {
  var after = copy db, own_tx = copy tx

  // allow(lost-edit): the mail isn't compared, since a treasurer can't see it.
  count = reminders.send(edit after, edit own_tx, id, member_ids)
  (count, copy after.reminders)
}
