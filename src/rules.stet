// The longer tests behind `State.rules`, in state.stet. The mutations don't call these, so that a
// slip in one isn't repeated in the other.
import ./rows { Budget, Ending }
import ./settlement { Settlement }
import ./state { State }

// A budget is none before it's started, and after it's deleted.
pub fn goes_forward(old_budget: Budget?, new_budget: Budget?, now: Moment) -> Bool {
  match (old_budget?.stage, new_budget?.stage) {
    (none, some(:drafting)) => true
    (some(:drafting), none | some(:drafting | :proposing)) => true
    (some(:proposing), none | some(:proposing | :voting(_))) => true
    (some(:voting(was)), some(:voting(poll))) =>
      now < was.closes_at and poll.closes_at >= was.closes_at and poll.quorum == was.quorum
    (some(:proposing), some(:closed(closing))) => closing.ending is :no_amendments
    (some(:voting(was)), some(:closed(closing))) =>
      closing.ending is :counted(_) or now >= was.closes_at
    else => false
  }
}

pub fn closes_at_deadline(old_budget: Budget?, new_budget: Budget?, now: Moment) -> Bool {
  old_budget?.stage is some(:voting(poll))
    and new_budget?.stage is some(:closed(_))
    and now >= poll.closes_at
}

pub fn has_voting_begun(db: State, budget_id: Str) -> Bool {
  db.budgets.get(budget_id) is some(budget) and budget.stage is not (:drafting | :proposing)
}

pub fn is_voting_open(db: State, budget_id: Str, now: Moment) -> Bool {
  db.budgets.get(budget_id)?.stage is some(:voting(poll)) and now < poll.closes_at
}

// `settle` is proved, so this is here to catch a slip in what it was given.
pub fn is_sound(db: State, budget_id: Str, ending: Ending) -> Bool {
  ballot_count = db.ballots.count_under(budget_id)
  match ending {
    :no_amendments => db.amendments_to(budget_id).is_empty()
    :no_quorum(quorum) => ballot_count < quorum
    :counted(settled) => ballot_count >= 3
      and keeps_the_money(db, budget_id, settled)
      and decides_everything(db, budget_id, settled)
  }
}

fn keeps_the_money(db: State, budget_id: Str, settled: Settlement) -> Bool {
  lines = db.lines_of(budget_id)
  settled.amounts.values().sum() == lines.values().sum(line => line.amount)
    and lines.all((id, line) => {
      settled.amounts.get(id) is some(amount) and amount >= (line.restriction?.amount else 0)
    })
}

// Each amendment has a decision that's about its own move, and that counts every ballot.
fn decides_everything(db: State, budget_id: Str, settled: Settlement) -> Bool {
  amendments = db.amendments_to(budget_id)
  motions = settled.decisions.map(decision => decision.motion)
  motions.size == amendments.size and amendments.all((number, amendment) => {
    motions.first_where(it => it.number == number) is some(motion)
      and (motion.from_id, motion.to_id) == (amendment.from_id, amendment.to_id)
      and motion.sum == amendment.sum
      and motion.yes + motion.no == db.ballots.count_under(budget_id)
  })
}
