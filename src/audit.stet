// What makes a closed budget's result the right one. The closing calls none of this, and this calls
// none of its counting or settling, so that a slip in one isn't repeated in the other.
import server/private_rows { Private }
import ./rows { Amendment, Answer, Ballot, Ending, Line }
import ./settlement { Decision, Motion, Settlement }
import ./state { State }

pub fn is_sound(db: State, budget_id: Str, ending: Ending) -> Bool {
  match ending {
    :no_amendments => db.amendments_to(budget_id).is_empty()
    :no_quorum(quorum) => db.ballots.count_under(budget_id) < quorum
    :counted(settled) => is_settlement_of(
      db.lines_of(budget_id),
      db.amendments_to(budget_id),
      db.ballots_on(budget_id),
      settled,
    )
  }
}

pub fn is_settlement_of(
  lines: Map<Text, Line>,
  amendments: Map<Int, Amendment>,
  ballots: [Private<Ballot>],
  settled: Settlement,
) -> Bool {
  decides_everything(amendments, settled.decisions)
    and joins_two_lines(settled.decisions)
    and counts_the_ballots(ballots, settled.decisions)
    and goes_by_support(settled.decisions)
    and has_fair_verdicts(lines, settled.decisions)
    and follows_the_decisions(lines, settled)
    and keeps_the_money(lines, settled)
    and keeps_alternatives_apart(amendments, settled.decisions)
}

// Each amendment has one decision, which is about its own move, and there are no others.
fn decides_everything(amendments: Map<Int, Amendment>, decisions: [Decision]) -> Bool {
  decisions.size == amendments.size and amendments.all((number, amendment) => {
    decisions.any(decision => is_about(decision.motion, number, amendment))
  })
}

pub fn is_about(motion: Motion, number: Int, amendment: Amendment) -> Bool {
  motion.number == number
    and motion.from_id == amendment.from_id
    and motion.to_id == amendment.to_id
    and motion.sum == amendment.sum
    and motion.marks == amendment.marks
}

pub fn joins_two_lines(decisions: [Decision]) -> Bool {
  decisions.all(decision => decision.motion.from_id != decision.motion.to_id)
}

fn counts_the_ballots(ballots: [Private<Ballot>], decisions: [Decision]) -> Bool {
  decisions.all(decision => has_right_totals(ballots, decision.motion))
}

pub fn has_right_totals(ballots: [Private<Ballot>], motion: Motion) -> Bool {
  Motion { number, yes, no, .. } = motion
  yes == ballots.count(stored => says(stored, Answer { number, is_yes: true }))
    and no == ballots.count(stored => says(stored, Answer { number, is_yes: false }))
}

fn says(stored: Private<Ballot>, answer: Answer) -> Bool {
  stored.read(private_rows.read_as(stored.owner)) is some(ballot) and ballot.answers.has(answer)
}

pub fn goes_by_support(decisions: [Decision]) -> Bool {
  every turn in 1..decisions.size { outranks(decisions[turn - 1].motion, decisions[turn].motion) }
}

pub fn outranks(a: Motion, b: Motion) -> Bool {
  a.yes > b.yes or (a.yes == b.yes and a.number < b.number)
}

pub proof fn earlier_ones_outrank(decisions: [Decision], turn: Int) {
  require 0 <= turn < decisions.size and goes_by_support(decisions)
  claim every i in 0..turn { outranks(decisions[i].motion, decisions[turn].motion) }

  if turn > 0 { earlier_ones_outrank(decisions, turn - 1) }
}

pub fn has_fair_verdicts(lines: Map<Text, Line>, decisions: [Decision]) -> Bool {
  every turn in 0..decisions.size { is_fair(lines, decisions[..turn], decisions[turn]) }
}

fn is_fair(lines: Map<Text, Line>, earlier: [Decision], decision: Decision) -> Bool {
  Decision { motion, verdict } = decision
  source = lines.get(motion.from_id) else return false
  held = cents_after(earlier, motion.from_id, source)
  restricted = i128(source.restriction?.amount.units else 0)
  (has_passed, can_afford) = (motion.yes > motion.no, restricted + motion.sum.units <= held)
  is_blocked = earlier.any(it => is_applied_alternative(it, motion))
  match verdict {
    :defeated => not has_passed
    :shut_out => has_passed and is_blocked
    :applied => has_passed and not is_blocked and can_afford
    :would_overdraw(available) =>
      has_passed and not is_blocked and not can_afford and restricted + available.units == held
  }
}

pub fn is_applied_alternative(decision: Decision, to: Motion) -> Bool {
  other = decision.motion
  if decision.verdict is not :applied { return false }
  if not to.marks.has(other.number) and not other.marks.has(to.number) { return false }
  to.from_id == other.from_id or to.to_id == other.to_id
}

fn follows_the_decisions(lines: Map<Text, Line>, settled: Settlement) -> Bool {
  lines.all((id, line) => {
    settled.amounts.get(id) is some(amount)
      and amount.units == cents_after(settled.decisions, id, line)
  })
}

// The harm that must never be done, whatever the decisions are.
pub fn keeps_the_money(lines: Map<Text, Line>, settled: Settlement) -> Bool {
  settled.amounts.values().sum() == lines.values().sum(line => line.amount)
    and lines.all((id, line) => {
      settled.amounts.get(id) is some(amount) and amount >= (line.restriction?.amount else 0)
    })
}

// The other harm: one idea is paid for twice. This goes by the saved amendments, and not by the
// order of the decisions or their copies of the marks.
pub fn keeps_alternatives_apart(amendments: Map<Int, Amendment>, decisions: [Decision]) -> Bool {
  amendments.all((number, amendment) => amendment.marks.all(mark => {
    other = amendments.get(mark) else return true
    mark == number
      or (other.from_id != amendment.from_id and other.to_id != amendment.to_id)
      or not (was_applied(decisions, number) and was_applied(decisions, mark))
  }))
}

fn was_applied(decisions: [Decision], number: Int) -> Bool {
  decisions.any(decision => decision.motion.number == number and decision.verdict is :applied)
}

// What a line holds after these decisions. It's in cents, and wide enough that no audit overflows.
fn cents_after(decisions: [Decision], id: Text, line: Line) -> i128 {
  claim result == (line.amount + settlement.gain(decisions, id)).units
  claim never panics

  var cents = i128(line.amount.units)
  for turn, decision in decisions {
    invariant -(turn + 1) * (1 << 63) <= cents <= (turn + 1) * (1 << 63)

    if decision.verdict is not :applied { continue }
    if decision.motion.to_id == id { cents += decision.motion.sum.units }
    if decision.motion.from_id == id { cents -= decision.motion.sum.units }
  }

  cents
}
