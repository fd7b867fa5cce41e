// Says why an amendment that passed was left out. The facts are proved, and then put into words.
import ../share/money { Usd, dollars }
import ./audit
import ./rows { Line, Restriction }
import ./settlement { Decision, Motion }

pub type Explanation = shortfall(Shortfall) | shut_out_by(List<Winner>)

// `line` is the name of the one that it takes from, and `available` is what that had left to give.
pub data Shortfall {
  line: Text,
  available: Usd,
  short_by: Usd,
  winners: List<Winner>,
  restriction: Restriction?,
}

// An amendment that had already been applied, and took from the same line or was an alternative.
pub data Winner { number: Int, took: Usd, lead: Lead }

pub table Lead     | words: Str {
  more_support     | "had more support"
  proposed_earlier | "tied but was proposed earlier"
}

// `source` is the line that the motion takes from, and `earlier` are the decisions before its turn.
pub fn why_short(source: Line, motion: Motion, available: Usd, earlier: [Decision]) -> Explanation {
  claim if was_rightly_short(source, motion, available, earlier) {
    result.is_true_of(source, motion, earlier)
  }

  takers = earlier.filter(it => it.verdict is :applied and it.motion.from_id == motion.from_id)
  :shortfall(Shortfall {
    line: source.name,
    available,
    short_by: motion.sum - available,
    winners: takers.map(taker => winner_of(taker.motion, motion)),
    restriction: source.restriction,
  })
}

pub fn why_shut_out(motion: Motion, earlier: [Decision]) -> Explanation {
  claim if was_rightly_shut_out(motion, earlier) {
    every source: Line { result.is_true_of(source, motion, earlier) }
  }

  winners = earlier.filter(it => it.shuts_out(motion))
  :shut_out_by(winners.map(winner => winner_of(winner.motion, motion)))
}

fn winner_of(winner: Motion, loser: Motion) -> Winner {
  Winner {
    number: winner.number,
    took: winner.sum,
    lead: if winner.yes > loser.yes { :more_support } else { :proposed_earlier },
  }
}

pub fn Explanation.in_words(self) -> Text {
  claim not result.is_empty()

  match self {
    :shortfall(shortfall) => shortfall.in_words()
    :shut_out_by(winners) => {
      subject = if winners.size == 1 { "an alternative" } else { "{winners.size} alternatives" }
      var words = "When its turn came, {subject} to it had already been applied."
      for winner in winners { words.add(" Amendment {winner.number} {winner.lead.words}.") }

      words
    }
  }
}

fn Shortfall.in_words(self) -> Text {
  claim not result.is_empty()

  left = if @available == 0 { "nothing" } else { "only {dollars(@available)}" }
  var words =
    "When its turn came, {@line} had {left} left to give, which is {dollars(@short_by)} short."
  for winner in @winners {
    words.add(" Amendment {winner.number} {winner.lead.words}, and took {dollars(winner.took)}.")
  }

  if @restriction is some(Restriction { amount, purpose }) {
    words.add(" Another {dollars(amount)} in the line is restricted ({purpose}), and can't move.")
  }

  words
}

// ## What the claims mean

// A shortfall is only the reason if no alternative had been applied.
pub spec fn Explanation.is_true_of(
  self,
  source: Line,
  motion: Motion,
  earlier: [Decision],
) -> Bool {
  winners = earlier.filter(it => audit.is_applied_alternative(it, motion))
  match self {
    :shortfall(shortfall) => winners.is_empty() and shortfall.is_true_of(source, motion, earlier)
    :shut_out_by(named) => not winners.is_empty()
      and named.size == winners.size
      and every i, winner in winners { named[i].is_true_of(winner.motion, motion) }
  }
}

spec fn Shortfall.is_true_of(self, source: Line, motion: Motion, earlier: [Decision]) -> Bool {
  takers = earlier.filter(it => it.verdict is :applied and it.motion.from_id == motion.from_id)
  @line == source.name
    and @restriction == source.restriction
    and @available == left_to_give(source, motion, earlier)
    and @short_by > 0
    and @available + @short_by == motion.sum
    and @winners.size == takers.size
    and every i, taker in takers { @winners[i].is_true_of(taker.motion, motion) }
}

spec fn Winner.is_true_of(self, winner: Motion, loser: Motion) -> Bool {
  @number == winner.number and @took == winner.sum and match @lead {
    :more_support => winner.yes > loser.yes
    :proposed_earlier => winner.yes == loser.yes and winner.number < loser.number
  }
}

spec fn left_to_give(source: Line, motion: Motion, earlier: [Decision]) -> Usd {
  source.amount - (source.restriction?.amount else 0) + settlement.gain(earlier, motion.from_id)
}

pub spec fn was_rightly_short(
  source: Line,
  motion: Motion,
  available: Usd,
  earlier: [Decision],
) -> Bool {
  available == left_to_give(source, motion, earlier)
    and available < motion.sum
    and not earlier.any(it => audit.is_applied_alternative(it, motion))
    and every decision in earlier { audit.outranks(decision.motion, motion) }
}

pub spec fn was_rightly_shut_out(motion: Motion, earlier: [Decision]) -> Bool {
  earlier.any(it => audit.is_applied_alternative(it, motion))
    and every decision in earlier { audit.outranks(decision.motion, motion) }
}
