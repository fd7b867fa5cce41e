// How the saved rows have to agree with each other, for `State.invariants`.
import ./audit
import ./state { State }

// This can be broken by saving an amendment, or by removing a line.
pub fn lines_exist(before: State, after: State) -> Bool {
  names_real_lines = after.amendments.all_changes(before.amendments, (key, _, new_row) => {
    amendment = new_row else return true
    amendment.is_withdrawn
      or (after.lines.has((key.0, amendment.from_id)) and after.lines.has((key.0, amendment.to_id)))
  })

  keeps_named_lines = after.lines.all_changes(before.lines, (key, _, new_line) => {
    new_line is not none or after.amendment_naming(key.0, key.1) is none
  })

  names_real_lines and keeps_named_lines
}

pub fn results_are_sound(before: State, after: State) -> Bool {
  after.budgets.all_changes(before.budgets, (id, _, new_row) => {
    new_row?.stage is not some(:closed(closing)) or audit.is_sound(after, id, closing.ending)
  })
}

// There are enough ballots to hide each one, and each is in every amendment's totals just once.
pub fn counts_are_whole(before: State, after: State) -> Bool {
  after.budgets.all_changes(before.budgets, (id, _, new_row) => {
    some(:closed(closing)) = new_row?.stage else return true
    :counted(settled) = closing.ending else return true
    ballot_count = after.ballots.count_under(id)
    ballot_count >= 3 and settled.decisions.all(it => it.motion.yes + it.motion.no == ballot_count)
  })
}
