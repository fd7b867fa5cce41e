// Amendments that are versions of one idea. A proposer marks the others, and a mark counts while
// both amendments stand and share a line.
import calls
import ../share/marking { max_marks }
import ./rows { Amendment, Marks, Move }

// Each amendment's alternatives, by number. One that has none is left out.
pub fn by_number(standing: Map<Int, Amendment>) -> Map<Int, Set<Int>> {
  claim every a: Int {
    every b: Int { names(result, a, b) == are_alternatives(standing, a, b) }
  }

  pairs = counting_marks(standing)
  var found = Map<Int, Set<Int>>()
  for at, (number, mark) in pairs {
    invariant every a: Int {
      every b: Int {
        names(found, a, b) == (pairs[..at].has((a, b)) or pairs[..at].has((b, a)))
      }
    }

    found.get_or_insert(number, Set()).add(mark)
    found.get_or_insert(mark, Set()).add(number)
  }

  found
}

// One amendment's alternatives, in order. `found` is from `by_number`.
pub fn of(found: Map<Int, Set<Int>>, number: Int) -> List<Int> {
  claim every other: Int { result.has(other) == names(found, number, other) }

  others = found.get(number) else return []
  others.keys().sorted()
}

// Each mark that counts, after the number of the amendment that made it.
fn counting_marks(standing: Map<Int, Amendment>) -> List<(Int, Int)> {
  claim every a: Int {
    every b: Int {
      result.has((a, b))
        == (standing.get(a) is some(it)
          and it.marks.has(b)
          and qualifies(standing, a, it.move(), b))
    }
  }

  standing.keys().flat_map(number => {
    amendment = standing[number]
    counting = amendment.marks.filter(mark => qualifies(standing, number, amendment.move(), mark))
    counting.map(mark => (number, mark))
  })
}

// Whether a mark by amendment `number`, which makes this move, counts.
fn qualifies(standing: Map<Int, Amendment>, number: Int, move: Move, mark: Int) -> Bool {
  other = standing.get(mark) else return false
  mark != number and (other.from_id == move.from_id or other.to_id == move.to_id)
}

// The marks to save for amendment `number`, which makes this move. `had` are those that it has now.
pub fn checked_marks(
  standing: Map<Int, Amendment>,
  number: Int,
  move: Move,
  had: [Int],
  wanted: [Int],
) -> Marks {
  claim if succeeds {
    every mark in result { had.has(mark) or qualifies(standing, number, move, mark) }
  }

  var counting = List<Int>(), hidden = List<Int>()
  for mark in Set.of(wanted).into_list().sorted() {
    invariant every it in counting { qualifies(standing, number, move, it) }
    invariant every it in hidden { had.has(it) }

    if qualifies(standing, number, move, mark) {
      counting.push(mark)
    } else if not had.has(mark) {
      fail calls.invalid(refusal(standing, number, mark))
    } else if standing.has(mark) {
      hidden.push(mark)  // It may come to count again.
    }
  }

  if counting.size > max_marks {
    fail calls.invalid("You can mark up to {max_marks} amendments as alternatives.")
  }

  // The proposer can't see these to untick them, so they mustn't use up the limit.
  hidden.truncate(min(hidden.size, max_marks - counting.size))
  counting + hidden
}

// Says why a mark doesn't qualify.
fn refusal(standing: Map<Int, Amendment>, number: Int, mark: Int) -> Text {
  opening = "Amendment {mark} can't be an alternative"
  if not standing.has(mark) {
    return "{opening}, since it has been withdrawn or doesn't exist."
  }

  if mark == number { return "{opening} to itself." }
  "{opening}, since it neither takes from the same line nor gives to the same line."
}

// ## What the claims mean

pub spec fn are_alternatives(standing: Map<Int, Amendment>, a: Int, b: Int) -> Bool {
  (some(first), some(second)) = (standing.get(a), standing.get(b)) else return false
  a != b
    and (first.marks.has(b) or second.marks.has(a))
    and (first.from_id == second.from_id or first.to_id == second.to_id)
}

spec fn names(found: Map<Int, Set<Int>>, number: Int, other: Int) -> Bool {
  found.get(number) is some(others) and others.has(other)
}
