// Music has $1,000, of which $400 is restricted. Youth has $500, and Roof has nothing.
fn sample_funds() -> Map<Text, Fund> {
  var funds = Map<Text, Fund>()
  funds["music"] = Fund { amount: 1_000, restricted: 400 }
  funds["youth"] = Fund { amount: 500, restricted: 0 }
  funds["roof"] = Fund { amount: 0, restricted: 0 }
  funds
}

// Ten ballots are cast.
fn motion(number: Int, from_id: Str, to_id: Str, sum: Sum, yes: Size) -> Motion {
  Motion { number, from_id, to_id, sum, yes, no: 10 - yes }
}

fn verdicts(motions: [Motion]) -> List<(Int, Verdict)> {
  settle(sample_funds(), motions).decisions.map(it => (it.motion.number, it.verdict))
}

test "with no motions, the draft stands" {
  expect settle(sample_funds(), []).amounts.values() == [1_000, 500, 0]
}

test "the better supported motion gets the money, and a smaller one can still follow" {
  motions = [
    motion(1, "music", "youth", 300, 7),
    motion(2, "music", "roof", 450.25, 9),
    motion(3, "music", "youth", 100, 6),
  ]

  expect verdicts(motions) == [(2, :applied), (1, :would_overdraw(149.75)), (3, :applied)]
  expect settle(sample_funds(), motions).amounts.values() == [449.75, 600, 450.25]
}

test "a line can give all that isn't restricted, and not a cent more" {
  expect verdicts([motion(1, "music", "roof", 600, 10)]) == [(1, :applied)]
  expect verdicts([motion(1, "music", "roof", 600.01, 10)]) == [(1, :would_overdraw(600))]
}

test "a tie fails" {
  expect verdicts([motion(1, "music", "roof", 1, 5)]) == [(1, :defeated)]
}

test "of two motions with equal support, the earlier goes first" {
  motions = [motion(2, "youth", "roof", 400, 8), motion(1, "youth", "music", 400, 8)]
  expect verdicts(motions) == [(1, :applied), (2, :would_overdraw(100))]
}

test "a motion can pass on money that arrived before its turn, but not after" {
  refill = motion(2, "music", "youth", 200, 8)
  expect verdicts([motion(1, "youth", "roof", 700, 7), refill]) == [(2, :applied), (1, :applied)]
  expect verdicts([motion(1, "youth", "roof", 700, 9), refill])
    == [(1, :would_overdraw(500)), (2, :applied)]
}

fn marking(marks: List<Int>, unmarked: Motion) -> Motion { Motion { ..unmarked, marks } }

test "an applied motion shuts out its alternative, whichever of them made the mark" {
  (first, second) = (motion(1, "music", "youth", 10, 7), motion(2, "music", "roof", 20, 8))
  motions = each([marking([2], first), second], [first, marking([1], second)])
  expect verdicts(motions) == [(2, :applied), (1, :shut_out)]
}

test "a mark counts for nothing unless the two take from one line or give to one" {
  motions = [motion(1, "music", "youth", 10, 7), marking([1, 9], motion(2, "youth", "music", 5, 6))]
  expect verdicts(motions) == [(1, :applied), (2, :applied)]
}

test "alternatives don't chain, and one that was shut out blocks nothing" {
  motions = [
    motion(1, "music", "youth", 10, 9),
    marking([1, 3], motion(2, "music", "youth", 20, 8)),
    motion(3, "music", "youth", 30, 7),
  ]

  expect verdicts(motions) == [(1, :applied), (2, :shut_out), (3, :applied)]
}

test "an alternative that would overdraw or was defeated blocks nothing" {
  too_large = marking([2], motion(1, "music", "youth", 601, 9))
  smaller = motion(2, "music", "youth", 600, 6)
  expect verdicts([too_large, smaller]) == [(1, :would_overdraw(600)), (2, :applied)]
  expect verdicts([Motion { ..too_large, sum: 5, no: 9 }, smaller])
    == [(1, :defeated), (2, :applied)]
}

test "an alternative that's defeated or would overdraw as well has just one verdict" {
  winner = marking([2, 3], motion(1, "music", "youth", 600, 9))
  motions = [winner, motion(2, "music", "youth", 1, 6), motion(3, "music", "youth", 2, 5)]
  expect verdicts(motions) == [(1, :applied), (2, :shut_out), (3, :defeated)]
}
