// Amendments that are versions of one idea. A proposer marks the others, and a mark counts while
// both amendments stand and share a line.
import calls
import ../share/marking { max_marks }
import ./rows { Amendment, Marks, Move }

// The marks to save for amendment `number`, which makes this move. `had` are those that it has now.
pub fn checked_marks(
  standing: Map<Int, Amendment>,
  number: Int,
  move: Move,
  had: [Int],
  wanted: [Int],
) -> Marks {
  claim if succeeds {
    every mark in result {
      wanted.has(mark) and (had.has(mark) or may_mark(standing, number, move, mark))
    }
  }

  var counting = List<Int>(), hidden = List<Int>()
  for mark in Set.of(wanted).into_list().sorted() {
    match refusal(standing, number, move, mark) {
      none => counting.push(mark)
      some(reason) if not had.has(mark) => fail calls.invalid(reason)

      // It may come to count again, unless that amendment has been withdrawn.
      some(_) => if standing.has(mark) { hidden.push(mark) }
    }
  }

  if counting.size > max_marks {
    fail calls.invalid("You can mark up to {max_marks} amendments as alternatives.")
  }

  // The proposer can't see these to untick them, so they mustn't use up the limit.
  hidden.truncate(min(hidden.size, max_marks - counting.size))
  counting + hidden
}

// Why a mark wouldn't count, or none if it would.
fn refusal(standing: Map<Int, Amendment>, number: Int, move: Move, mark: Int) -> Text? {
  claim (result is none) == may_mark(standing, number, move, mark)

  other = standing.get(mark)
    else return "Amendment {mark} can't be an alternative, since it has been withdrawn or doesn't exist."
  if mark == number { return "Amendment {mark} can't be an alternative to itself." }
  if other.from_id == move.from_id or other.to_id == move.to_id { return none }
  "Amendment {mark} can't be an alternative, since it neither takes from the same line nor gives to the same line."
}

// ## What the claims mean

spec fn may_mark(standing: Map<Int, Amendment>, number: Int, move: Move, mark: Int) -> Bool {
  mark != number
    and standing.get(mark) is some(other)
    and (other.from_id == move.from_id or other.to_id == move.to_id)
}
