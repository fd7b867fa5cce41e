// The closing is proved to pass the audit, which is only worth something if the audit refuses a
// wrong result. Each one here is wrong in just one way.
import ../share/money { Sum, Usd }
import ./rows { Restriction }
import ./settlement { Verdict }

// Music has $100, of which $30 is restricted, and Youth has $50. Each amendment moves money from
// Music to Youth, and the fifth has been withdrawn. Another budget has a ballot too.
fn sample_state() -> State {
  var db = State {}
  organ = Restriction { amount: 30, purpose: "Organ" }
  db.lines.insert(("b", "music"), Line { name: "Music", note: "", amount: 100, restriction: organ })
  db.lines.insert(("b", "youth"), Line { name: "Youth", note: "", amount: 50, restriction: none })
  sums: List<Sum> = [20, 60, 10, 5, 1]
  for i, sum in sums {
    amendment = Amendment {
      proposer_id: "ann",
      from_id: "music",
      to_id: "youth",
      sum,
      reason: "Camp",
    }

    db.amendments.insert(("b", i + 1), Amendment { ..amendment, is_withdrawn: i == 4 })
  }

  for i, choices in ["YYYY", "YYYY", "YYNN", "NYYN", "NNNY"] {
    answers = List.filled_by(4, at => Answer { number: at + 1, is_yes: choices[at] == 'Y' })
    db.ballots.insert((if i < 4 { "b" } else { "b2" }, "v{i}"), Private("v{i}", Ballot { answers }))
  }

  db
}

fn decided(number: Int, sum: Sum, yes: Size, verdict: Verdict) -> Decision {
  motion = Motion { number, from_id: "music", to_id: "youth", sum, yes, no: 4 - yes }
  Decision { motion, verdict }
}

// These are the right decisions, in their turns. They move $70.
const first = decided(2, 60, 4, :applied)
const second = decided(1, 20, 3, :would_overdraw(10))
const third = decided(3, 10, 3, :applied)
const fourth = decided(4, 5, 2, :defeated)

fn passes(decisions: List<Decision>, moved: Usd) -> Bool {
  amounts = Map<Text, Usd>.of_pairs([("music", 100 - moved), ("youth", 50 + moved)])
  is_sound(sample_state(), "b", :counted(Settlement { amounts, decisions }))
}

test "the right result passes" { expect passes([first, second, third, fourth], moved: 70) }

test "the amounts have to follow from the decisions" {
  expect not passes([first, second, third, fourth], moved: each(0, 69.99))
}

test "each total has to be the count of this budget's ballots" {
  swapped = decided(3, 10, 1, :defeated)
  expect not passes([first, second, fourth, swapped], moved: 60)
  for (yes, no) in [(1, 2), (2, 3)] {
    miscounted = Decision { ..fourth, motion: Motion { ..fourth.motion, yes, no } }
    expect not passes([first, second, third, miscounted], moved: 70)
  }
}

test "more support goes first, and then the earlier proposal" {
  expect not passes([fourth, first, second, third], moved: 70)
  expect not passes([first, third, decided(1, 20, 3, :would_overdraw(0)), fourth], moved: 70)
}

test "each verdict has to be the right one" {
  for verdict in [Verdict.defeated, :would_overdraw(9.99)] {
    expect not passes([first, Decision { ..second, verdict }, third, fourth], moved: 70)
  }

  expect not passes([first, second, decided(3, 10, 3, :would_overdraw(10)), fourth], moved: 60)
  expect not passes([first, second, third, decided(4, 5, 2, :would_overdraw(0))], moved: 70)
}

test "a tie isn't applied, and nor is a cent of restricted money" {
  lines = sample_state().lines_of("b")
  expect is_fair(lines, [], decided(1, 70, 3, :applied))
  expect not is_fair(lines, [], decided(1, 70, 2, :applied))
  expect not is_fair(lines, [], decided(1, 70.01, 3, :applied))
}

test "each standing amendment has to be decided once, as it was proposed" {
  expect not passes([first, second, third], moved: 70)
  expect not passes([first, second, second, third], moved: 70)
  expect not passes([first, second, third, fourth, fourth], moved: 70)
  altered = each(
    Motion { ..fourth.motion, sum: 6 },
    Motion { ..fourth.motion, from_id: "youth" },
    Motion { ..fourth.motion, to_id: "music" },
    Motion { ..fourth.motion, number: 5, sum: 1, yes: 0, no: 0 },
  )
  expect not passes([first, second, third, Decision { ..fourth, motion: altered }], moved: 70)
}

// Amendment 3 marks 2, so it's shut out, and only $60 moves.
fn passes_with_mark(last_but_one: Decision, moved: Usd) -> Bool {
  var db = sample_state()
  _ = db.amendments.update(("b", 3), amendment => { amendment.marks = [2] })
  amounts = Map<Text, Usd>.of_pairs([("music", 100 - moved), ("youth", 50 + moved)])
  is_sound(db, "b", :counted(Settlement {
    amounts,
    decisions: [first, second, last_but_one, fourth],
  }))
}

test "an amendment is shut out just if an alternative was applied before it" {
  motion = Motion { ..third.motion, marks: [2] }
  expect passes_with_mark(Decision { motion, verdict: :shut_out }, moved: 60)
  expect not passes_with_mark(Decision { motion, verdict: :applied }, moved: 70)

  // Its decision has lost the mark, or has made one up.
  expect not passes_with_mark(third, moved: 70)
  expect not passes([first, second, Decision { motion, verdict: :shut_out }, fourth], moved: 60)
  expect not passes([first, second, Decision { ..third, verdict: :shut_out }, fourth], moved: 60)
}

test "a shortfall isn't the verdict if an alternative was applied, and nor is a loser shut out" {
  lines = sample_state().lines_of("b")
  winner = Decision { ..first, motion: Motion { ..first.motion, marks: [1, 4] } }
  expect is_fair(lines, [winner], Decision { ..second, verdict: :shut_out })
  expect not is_fair(lines, [winner], second)
  expect not is_fair(lines, [winner], Decision { ..fourth, verdict: :shut_out })
}

test "two alternatives are never both applied, whatever the decisions say of their marks" {
  var amendments = sample_state().amendments_to("b")
  expect keeps_alternatives_apart(amendments, [first, second, third])
  amendments[2].marks = [1, 3]
  expect keeps_alternatives_apart(amendments, [first, second])
  expect not keeps_alternatives_apart(amendments, [first, second, third])
}
