// The longer tests behind `State.rules`, in state.stet. The mutations don't call these, so that a
// slip in one isn't repeated in the other.
import ./rows { Budget }
import ./state { State }

// A budget is none before it's started, and after it's deleted.
pub fn goes_forward(old_budget: Budget?, new_budget: Budget?, now: Moment) -> Bool {
  match (old_budget?.stage, new_budget?.stage) {
    (none, some(:drafting)) => true
    (some(:drafting), none | some(:drafting | :proposing)) => true
    (some(:proposing), none | some(:proposing | :voting(_))) => true
    (some(:voting(was)), some(:voting(poll))) =>
      now < was.closes_at and poll.closes_at >= was.closes_at and poll.quorum == was.quorum
    else => false
  }
}

pub fn has_voting_begun(db: State, budget_id: Str) -> Bool {
  db.budgets.get(budget_id) is some(budget) and budget.stage is not (:drafting | :proposing)
}

pub fn is_voting_open(db: State, budget_id: Str, now: Moment) -> Bool {
  db.budgets.get(budget_id)?.stage is some(:voting(poll)) and now < poll.closes_at
}
