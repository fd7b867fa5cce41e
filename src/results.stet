// What a closed budget came to.
import server/backend { User }
import ./access
import ./explanations
import ./rows { Budget }
import ./settlement { Settlement }
import ./state { State }

pub type Fate = applied | defeated | left_out(reason: Text)

pub data Decided { key number: Int, yes: Int, no: Int, fate: Fate }

// The amendments in the order that they were taken. It's empty unless the ballots have been
// counted.
export query decisions(user: User, db: State, budget_id: Text) -> List<Decided> {
  settled = settlement_of(access.budget(db, user, budget_id)) else return []
  explained(db, budget_id, settled)
}

fn settlement_of(budget: Budget) -> Settlement? {
  :closed(closing) = budget.stage else return none
  if closing.ending is :counted(settled) { settled } else { none }
}

fn explained(db: State, budget_id: Str, settled: Settlement) -> List<Decided> {
  lines = db.lines_of(budget_id)
  var decided = List<Decided>()
  for turn, decision in settled.decisions {
    motion = decision.motion
    fate: Fate = match decision.verdict {
      :applied => :applied
      :defeated => :defeated
      :would_overdraw(available) => :left_out(
        explanations.why_left_out(
          lines[motion.from_id],
          motion,
          available,
          settled.decisions[..turn],
        )
      )
    }

    decided.push(Decided { number: motion.number, yes: motion.yes, no: motion.no, fate })
  }

  decided
}
