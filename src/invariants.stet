// How the saved rows have to agree with each other, for `State.invariants`.
import ./rows { Ending }
import ./settlement { Settlement }
import ./state { State }

// This can be broken by saving an amendment, or by removing a line.
pub fn lines_exist(before: State, after: State) -> Bool {
  names_real_lines = after.amendments.all_changes(before.amendments, (key, _, new_row) => {
    amendment = new_row else return true
    amendment.is_withdrawn
      or (after.lines.has((key.0, amendment.from_id)) and after.lines.has((key.0, amendment.to_id)))
  })

  keeps_named_lines = after.lines.all_changes(before.lines, (key, _, new_line) => {
    new_line is not none or after.amendment_naming(key.0, key.1) is none
  })

  names_real_lines and keeps_named_lines
}

pub fn results_are_sound(before: State, after: State) -> Bool {
  after.budgets.all_changes(before.budgets, (id, _, new_row) => {
    new_row?.stage is not some(:closed(closing)) or is_sound(after, id, closing.ending)
  })
}

// `settle` is proved, so this is here to catch a slip in what it was given.
fn is_sound(db: State, budget_id: Str, ending: Ending) -> Bool {
  ballot_count = db.ballots.count_under(budget_id)
  match ending {
    :no_amendments => db.amendments_to(budget_id).is_empty()
    :no_quorum(quorum) => ballot_count < quorum
    :counted(settled) => ballot_count >= 3
      and keeps_the_money(db, budget_id, settled)
      and decides_everything(db, budget_id, settled)
  }
}

fn keeps_the_money(db: State, budget_id: Str, settled: Settlement) -> Bool {
  lines = db.lines_of(budget_id)
  settled.amounts.values().sum() == lines.values().sum(line => line.amount)
    and lines.all((id, line) => {
      settled.amounts.get(id) is some(amount) and amount >= (line.restriction?.amount else 0)
    })
}

// Each amendment has a decision that's about its own move, and that counts every ballot.
fn decides_everything(db: State, budget_id: Str, settled: Settlement) -> Bool {
  amendments = db.amendments_to(budget_id)
  motions = settled.decisions.map(decision => decision.motion)
  motions.size == amendments.size and amendments.all((number, amendment) => {
    motions.first_where(it => it.number == number) is some(motion)
      and (motion.from_id, motion.to_id) == (amendment.from_id, amendment.to_id)
      and motion.sum == amendment.sum
      and motion.yes + motion.no == db.ballots.count_under(budget_id)
  })
}
