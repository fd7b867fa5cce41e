// Works out which of the amendments that pass can stand together. It knows nothing of the store or
// of who voted.
import ../share/money { Sum, Usd }

// A line's money in the draft. `restricted` is the part that has to stay there.
pub data Fund { amount: Usd, restricted: Usd } where 0 <= restricted <= amount

// An amendment and its votes. `from_id` and `to_id` are lines, and `marks` are the numbers that its
// proposer marked as alternatives.
pub data Motion {
  number: Int,
  from_id: Text,
  to_id: Text,
  sum: Sum,
  yes: Size,
  no: Size,
  marks: List<Int> = [],
}

// `available` is what the line had left to give when the motion's turn came. It's `shut_out` if an
// alternative had been applied by then, whether or not the line could have paid.
pub type Verdict = applied | defeated | would_overdraw(available: Usd) | shut_out

pub data Decision { motion: Motion, verdict: Verdict }

// Whether this decision applied an alternative to a motion whose turn comes later.
pub fn Decision.shuts_out(self, later: Motion) -> Bool {
  @verdict is :applied
    and (@motion.marks.has(later.number) or later.marks.has(@motion.number))
    and (@motion.from_id == later.from_id or @motion.to_id == later.to_id)
}

// `amounts` has each line's final amount, and `decisions` are in the order that they were made.
pub data Settlement { amounts: Map<Text, Usd>, decisions: List<Decision> }

pub fn settle(funds: Map<Text, Fund>, motions: [Motion]) -> Settlement {
  require every motion in motions { funds.has(motion.from_id) and funds.has(motion.to_id) }

  // No money is made or lost, and restricted money stays where it is.
  claim result.amounts.values().sum() == funds.values().sum(fund => fund.amount)
  claim every id, fund in funds {
    result.amounts.get(id) is some(amount) and amount >= fund.restricted
  }

  // Every motion is decided once, in order of support, and for the right reason.
  claim is_permutation(result.decisions.map(decision => decision.motion), motions)
  claim every i in 1..result.decisions.size {
    may_go_before(result.decisions[i - 1].motion, result.decisions[i].motion)
  }

  claim every i in 0..result.decisions.size {
    is_fair(funds, result.decisions[..i], result.decisions[i])
  }

  // Two alternatives are never both applied.
  claim every j in 0..result.decisions.size {
    every i in 0..j {
      not are_applied_alternatives(result.decisions[i], result.decisions[j])
    }
  }

  // Nothing but the motions that were applied changes a line.
  claim every id, fund in funds {
    result.amounts.get(id) is some(amount) and amount == fund.amount + gain(result.decisions, id)
  }

  var amounts = draft_amounts(funds), decisions = List<Decision>()
  in_order = motions.sorted_by(motion => (-motion.yes, motion.number))
  for turn, motion in in_order {
    invariant decisions.map(decision => decision.motion) == in_order[..turn]
    invariant amounts.values().sum() == funds.values().sum(fund => fund.amount)
    invariant every id, fund in funds {
      amounts.get(id) is some(amount)
        and amount >= fund.restricted
        and amount == fund.amount + gain(decisions, id)
    }

    invariant every i in 0..decisions.size { is_fair(funds, decisions[..i], decisions[i]) }

    available = amounts[motion.from_id] - funds[motion.from_id].restricted
    verdict = verdict_on(motion, available, decisions)
    if verdict is :applied {
      amounts[motion.from_id] -= motion.sum
      amounts[motion.to_id] += motion.sum
    }

    decisions.push(Decision { motion, verdict })
  }

  Settlement { amounts, decisions }
}

fn draft_amounts(funds: Map<Text, Fund>) -> Map<Text, Usd> {
  claim result.values().sum() == funds.values().sum(fund => fund.amount)
  claim every id, fund in funds { result.get(id) == fund.amount }

  var amounts = Map<Text, Usd>()
  for id, fund in funds { amounts[id] = fund.amount }
  amounts
}

fn verdict_on(motion: Motion, available: Usd, earlier: [Decision]) -> Verdict {
  if motion.yes <= motion.no { return :defeated }
  if earlier.any(decision => decision.shuts_out(motion)) { return :shut_out }
  if motion.sum > available { :would_overdraw(available) } else { :applied }
}

// ## What the claims mean

spec fn may_go_before(a: Motion, b: Motion) -> Bool {
  a.yes > b.yes or (a.yes == b.yes and a.number <= b.number)
}

// How much a line has gained by these decisions, which is negative if it has lost.
pub spec fn gain(decisions: [Decision], id: Text) -> Usd {
  decisions.sum(decision => gain_by(decision, id))
}

spec fn gain_by(decision: Decision, id: Text) -> Usd {
  Decision { motion, verdict } = decision
  received: Usd = if verdict is :applied and motion.to_id == id { motion.sum } else { 0 }
  given: Usd = if verdict is :applied and motion.from_id == id { motion.sum } else { 0 }
  received - given
}

// Whether a verdict is the right one, after the decisions that came before it.
spec fn is_fair(funds: Map<Text, Fund>, earlier: [Decision], decision: Decision) -> Bool {
  Decision { motion, verdict } = decision
  fund = funds.get(motion.from_id) else return false
  left = fund.amount - fund.restricted + gain(earlier, motion.from_id)
  has_passed = motion.yes > motion.no
  is_blocked = any it in earlier {
    it.verdict is :applied and are_alternatives(it.motion, motion)
  }

  match verdict {
    :defeated => not has_passed
    :shut_out => has_passed and is_blocked
    :applied => has_passed and not is_blocked and motion.sum <= left
    :would_overdraw(available) =>
      has_passed and not is_blocked and available == left and motion.sum > left
  }
}

spec fn are_applied_alternatives(a: Decision, b: Decision) -> Bool {
  a.verdict is :applied and b.verdict is :applied and are_alternatives(a.motion, b.motion)
}

spec fn are_alternatives(a: Motion, b: Motion) -> Bool {
  (a.from_id == b.from_id or a.to_id == b.to_id)
    and (a.marks.has(b.number) or b.marks.has(a.number))
}
