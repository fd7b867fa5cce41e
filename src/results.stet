// What a closed budget came to.
import server/backend { User }
import ../share/money { Usd }
import ./access
import ./audit
import ./explanations { Explanation }
import ./roles { Role }
import ./rows { Budget, Ending, Line }
import ./settlement { Decision, Motion, Settlement }
import ./state { State }

pub type Fate = applied | defeated | left_out(reason: Text)

pub data Decided { key number: Int, yes: Int, no: Int, fate: Fate }

// An amendment in a line's history. `change` is what it asked for, which is negative if it takes
// from this line, and `balance` is what the line held after its turn.
pub data Entry { key number: Int, other_line: Text, change: Usd, fate: Fate, balance: Usd }

pub data AdoptedLine {
  key id: Text,
  name: Text,
  drafted: Usd,
  adopted: Usd,
  restricted: Usd,
  history: List<Entry>,
}

// The amendments in the order that they were taken. It's empty unless the ballots have been
// counted.
export query decisions(user: User, db: State, budget_id: Text) -> List<Decided> {
  claim if user.role >= Role.member.rank() and saved_ending(db, budget_id) is not none { succeeds }
  claim if succeeds {
    if saved_ending(db, budget_id) is some(:counted(settled)) {
      shows_decisions(db.lines_of(budget_id), settled, result)
    } else {
      result.is_empty()
    }
  }

  settled = settlement_of(access.budget(db, user, budget_id)) else return []
  decided(db.lines_of(budget_id), settled)
}

fn decided(lines: Map<Text, Line>, settled: Settlement) -> List<Decided> {
  claim shows_decisions(lines, settled, result)

  List.filled_by(settled.decisions.size, turn => {
    motion = settled.decisions[turn].motion
    Decided {
      number: motion.number,
      yes: motion.yes,
      no: motion.no,
      fate: fate_at(lines, settled, turn),
    }
  })
}

// This is empty until the budget has closed.
export query adopted(user: User, db: State, budget_id: Text) -> List<AdoptedLine> {
  claim if user.role >= Role.member.rank() and saved_ending(db, budget_id) is not none { succeeds }
  claim if succeeds {
    match saved_ending(db, budget_id) {
      none => result.is_empty()
      some(:counted(settled)) => shows_lines(db.lines_of(budget_id), settled, result)
      some(_) => shows_lines(db.lines_of(budget_id), none, result)
    }
  }

  budget = access.budget(db, user, budget_id)
  if budget.stage is not :closed(_) { return [] }
  adopted_lines(db.lines_of(budget_id), settlement_of(budget))
}

fn adopted_lines(lines: Map<Text, Line>, counted: Settlement?) -> List<AdoptedLine> {
  claim shows_lines(lines, counted, result)

  // Nobody is shown a budget that has spent restricted money.
  claim if counted is not some(settled) or audit.keeps_the_money(lines, settled) {
    every it in result { it.adopted >= it.restricted }
  }

  lines.map((id, line) => AdoptedLine {
    id,
    name: line.name,
    drafted: line.amount,
    adopted: if counted is some(settled) { settled.amounts[id] } else { line.amount },
    restricted: line.restricted(),
    history: if counted is some(settled) { history_of(lines, settled, id) } else { [] },
  })
}

fn settlement_of(budget: Budget) -> Settlement? {
  :closed(closing) = budget.stage else return none
  if closing.ending is :counted(settled) { settled } else { none }
}

fn fate_at(lines: Map<Text, Line>, settled: Settlement, turn: Int) -> Fate {
  claim if settled.decisions[turn].verdict is (:would_overdraw(_) | :shut_out) {
    result is :left_out(reason) and not reason.is_empty()
  }

  claim if is_audited(lines, settled) { is_true_fate(lines, settled, turn, result) }

  Decision { motion, verdict } = settled.decisions[turn]
  earlier = settled.decisions[..turn]
  proof if is_audited(lines, settled) { audit.earlier_ones_outrank(settled.decisions, turn) }
  match verdict {
    :applied => :applied
    :defeated => :defeated
    :would_overdraw(available) => {
      prove if is_audited(lines, settled) {
        explanations.was_rightly_short(lines[motion.from_id], motion, available, earlier)
      }

      why = explanations.why_short(lines[motion.from_id], motion, available, earlier)
      :left_out(why.in_words())
    }
    :shut_out => {
      prove if is_audited(lines, settled) { explanations.was_rightly_shut_out(motion, earlier) }
      why = explanations.why_shut_out(motion, earlier)
      :left_out(why.in_words())
    }
  }
}

fn history_of(lines: Map<Text, Line>, settled: Settlement, id: Text) -> List<Entry> {
  claim if is_audited(lines, settled) { shows_history(lines, settled, id, result) }

  var balance: Usd = lines[id].amount, history = List<Entry>()
  for turn, decision in settled.decisions {
    invariant if is_audited(lines, settled) {
      balance == lines[id].amount + settlement.gain(settled.decisions[..turn], id)
    }

    invariant history.map(entry => entry.number) == numbers_naming(settled.decisions[..turn], id)
    invariant every entry in history {
      if is_audited(lines, settled) {
        any at in 0..turn { shows_turn(lines, settled, id, at, entry) }
      }
    }

    Motion { number, from_id, to_id, sum, .. } = decision.motion
    if from_id != id and to_id != id { continue }
    change: Usd = if from_id == id { -sum } else { sum }
    other_line = lines[if from_id == id { to_id } else { from_id }].name
    if decision.verdict is :applied { balance += change }
    history.push(Entry { number, other_line, change, fate: fate_at(lines, settled, turn), balance })
    prove if is_audited(lines, settled) {
      shows_turn(lines, settled, id, turn, history[history.size - 1])
    }
  }

  history
}

// ## What the claims mean

spec fn saved_ending(db: State, budget_id: Text) -> Ending? {
  if db.budgets.row(budget_id)?.stage is some(:closed(closing)) { closing.ending } else { none }
}

spec fn shows_decisions(lines: Map<Text, Line>, settled: Settlement, shown: [Decided]) -> Bool {
  shown.size == settled.decisions.size and every turn, it in shown {
    motion = settled.decisions[turn].motion
    it.number == motion.number
      and it.yes == motion.yes
      and it.no == motion.no
      and if is_audited(lines, settled) { is_true_fate(lines, settled, turn, it.fate) }
  }
}

// If nothing was counted, the draft stands.
spec fn shows_lines(lines: Map<Text, Line>, counted: Settlement?, shown: [AdoptedLine]) -> Bool {
  shown.map(it => it.id) == lines.keys() and every it in shown {
    lines.get(it.id) is some(line)
      and it.name == line.name
      and it.drafted == line.amount
      and it.restricted == (line.restriction?.amount else 0)
      and if counted is some(settled) {
        settled.amounts.get(it.id) == it.adopted
          and if is_audited(lines, settled) { shows_history(lines, settled, it.id, it.history) }
      } else {
        it.adopted == line.amount and it.history.is_empty()
      }
  }
}

spec fn shows_history(
  lines: Map<Text, Line>,
  settled: Settlement,
  id: Text,
  shown: [Entry],
) -> Bool {
  shown.map(entry => entry.number) == numbers_naming(settled.decisions, id)
    and every entry in shown {
      any turn in 0..settled.decisions.size { shows_turn(lines, settled, id, turn, entry) }
    }
}

spec fn numbers_naming(taken: [Decision], id: Text) -> [Int] {
  taken.filter(it => it.motion.from_id == id or it.motion.to_id == id).map(it => it.motion.number)
}

spec fn shows_turn(
  lines: Map<Text, Line>,
  settled: Settlement,
  id: Text,
  turn: Int,
  entry: Entry,
) -> Bool {
  motion = settled.decisions.get(turn)?.motion else return false
  line = lines.get(id) else return false
  gives = motion.from_id == id
  entry.number == motion.number
    and entry.change == (if gives { -motion.sum } else { motion.sum })
    and lines.get(if gives { motion.to_id } else { motion.from_id })?.name == entry.other_line
    and entry.balance == line.amount + settlement.gain(settled.decisions[..turn + 1], id)
    and is_true_fate(lines, settled, turn, entry.fate)
}

// `State.invariants` holds every saved result to this.
spec fn is_audited(lines: Map<Text, Line>, settled: Settlement) -> Bool {
  audit.joins_two_lines(settled.decisions)
    and audit.goes_by_support(settled.decisions)
    and audit.has_fair_verdicts(lines, settled.decisions)
}

spec fn is_true_fate(lines: Map<Text, Line>, settled: Settlement, turn: Int, fate: Fate) -> Bool {
  Decision { motion, verdict } = settled.decisions.get(turn) else return false
  source = lines.get(motion.from_id) else return false
  match fate {
    :applied => motion.yes > motion.no and verdict is :applied
    :defeated => motion.yes <= motion.no and verdict is :defeated
    :left_out(reason) => motion.yes > motion.no
      and verdict is (:would_overdraw(_) | :shut_out)
      and any why: Explanation {
        why.is_true_of(source, motion, settled.decisions[..turn])
          and why.in_words() returns _
          and reason == why.in_words()
      }
  }
}
