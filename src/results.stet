// What a closed budget came to.
import server/backend { User }
import ../share/money { Usd }
import ./access
import ./audit
import ./explanations { Explanation }
import ./rows { Budget, Line }
import ./settlement { Decision, Motion, Settlement }
import ./state { State }

pub type Fate = applied | defeated | left_out(reason: Text)

pub data Decided { key number: Int, yes: Int, no: Int, fate: Fate }

// An amendment in a line's history. `change` is what it asked for, which is negative if it takes
// from this line, and `balance` is what the line held after its turn.
pub data Entry { key number: Int, other_line: Text, change: Usd, fate: Fate, balance: Usd }

pub data AdoptedLine {
  key id: Text,
  name: Text,
  drafted: Usd,
  adopted: Usd,
  restricted: Usd,
  history: List<Entry>,
}

// The amendments in the order that they were taken. It's empty unless the ballots have been
// counted.
export query decisions(user: User, db: State, budget_id: Text) -> List<Decided> {
  settled = settlement_of(access.budget(db, user, budget_id)) else return []
  lines = db.lines_of(budget_id)
  List.filled_by(settled.decisions.size, turn => {
    motion = settled.decisions[turn].motion
    Decided {
      number: motion.number,
      yes: motion.yes,
      no: motion.no,
      fate: fate_at(lines, settled, turn),
    }
  })
}

// This is empty until the budget has closed.
export query adopted(user: User, db: State, budget_id: Text) -> List<AdoptedLine> {
  budget = access.budget(db, user, budget_id)
  if budget.stage is not :closed(_) { return [] }
  (lines, counted) = (db.lines_of(budget_id), settlement_of(budget))
  lines.map((id, line) => AdoptedLine {
    id,
    name: line.name,
    drafted: line.amount,
    adopted: if counted is some(settled) { settled.amounts[id] } else { line.amount },
    restricted: line.restricted(),
    history: if counted is some(settled) { history_of(lines, settled, id) } else { [] },
  })
}

fn settlement_of(budget: Budget) -> Settlement? {
  :closed(closing) = budget.stage else return none
  if closing.ending is :counted(settled) { settled } else { none }
}

fn fate_at(lines: Map<Text, Line>, settled: Settlement, turn: Int) -> Fate {
  claim if settled.decisions[turn].verdict is :would_overdraw(_) {
    result is :left_out(reason) and not reason.is_empty()
  }

  claim if is_audited(lines, settled) { is_true_fate(lines, settled, turn, result) }

  Decision { motion, verdict } = settled.decisions[turn]
  match verdict {
    :applied => :applied
    :defeated => :defeated
    :would_overdraw(available) => {
      earlier = settled.decisions[..turn]
      proof if is_audited(lines, settled) {
        audit.earlier_ones_outrank(settled.decisions, turn)
        prove explanations.was_rightly_left_out(lines[motion.from_id], motion, available, earlier)
      }

      why = explanations.why_left_out(lines[motion.from_id], motion, available, earlier)
      :left_out(why.in_words())
    }
  }
}

fn history_of(lines: Map<Text, Line>, settled: Settlement, id: Text) -> List<Entry> {
  var balance: Usd = lines[id].amount, history = List<Entry>()
  for turn, decision in settled.decisions {
    Motion { number, from_id, to_id, sum, .. } = decision.motion
    if from_id != id and to_id != id { continue }
    change: Usd = if from_id == id { -sum } else { sum }
    other_line = lines[if from_id == id { to_id } else { from_id }].name
    if decision.verdict is :applied { balance += change }
    history.push(Entry { number, other_line, change, fate: fate_at(lines, settled, turn), balance })
  }

  history
}

// ## What the claims mean

// Every saved result is, by `State.invariants`.
spec fn is_audited(lines: Map<Text, Line>, settled: Settlement) -> Bool {
  audit.goes_by_support(settled.decisions) and audit.has_fair_verdicts(lines, settled.decisions)
}

spec fn is_true_fate(lines: Map<Text, Line>, settled: Settlement, turn: Int, fate: Fate) -> Bool {
  Decision { motion, verdict } = settled.decisions.get(turn) else return false
  source = lines.get(motion.from_id) else return false
  match fate {
    :applied => motion.yes > motion.no and verdict is :applied
    :defeated => motion.yes <= motion.no and verdict is :defeated
    :left_out(reason) => motion.yes > motion.no
      and verdict is :would_overdraw(_)
      and any why: Explanation {
        why.is_true_of(source, motion, settled.decisions[..turn])
          and why.in_words() returns _
          and reason == why.in_words()
      }
  }
}
