// Says why an amendment that passed was left out. The facts are proved, and then put into words.
import ../share/money { Usd, dollars }
import ./audit
import ./rows { Line, Restriction }
import ./settlement { Decision, Motion }

// `line` is the name of the one that it takes from, and `available` is what that had left to give.
pub data Explanation {
  line: Text,
  available: Usd,
  short_by: Usd,
  rivals: List<Rival>,
  restriction: Restriction?,
}

// An amendment that had already taken from the same line.
pub data Rival { number: Int, took: Usd, lead: Lead }

pub table Lead     | words: Str {
  more_support     | "had more support"
  proposed_earlier | "tied but was proposed earlier"
}

// `source` is the line that the motion takes from, and `earlier` are the decisions before its turn.
pub fn why_left_out(
  source: Line,
  motion: Motion,
  available: Usd,
  earlier: [Decision],
) -> Explanation {
  claim if was_rightly_left_out(source, motion, available, earlier) {
    result.is_true_of(source, motion, earlier)
  }

  takers = earlier.filter(it => it.verdict is :applied and it.motion.from_id == motion.from_id)
  Explanation {
    line: source.name,
    available,
    short_by: motion.sum - available,
    rivals: takers.map(taker => Rival {
      number: taker.motion.number,
      took: taker.motion.sum,
      lead: if taker.motion.yes > motion.yes { :more_support } else { :proposed_earlier },
    }),
    restriction: source.restriction,
  }
}

pub fn Explanation.in_words(self) -> Text {
  claim not result.is_empty()

  left = if @available == 0 { "nothing" } else { "only {dollars(@available)}" }
  var words =
    "When its turn came, {@line} had {left} left to give, which is {dollars(@short_by)} short."
  for rival in @rivals {
    words.add(" Amendment {rival.number} {rival.lead.words}, and took {dollars(rival.took)}.")
  }

  if @restriction is some(Restriction { amount, purpose }) {
    words.add(" Another {dollars(amount)} in the line is restricted ({purpose}), and can't move.")
  }

  words
}

// ## What the claims mean

pub spec fn Explanation.is_true_of(
  self,
  source: Line,
  motion: Motion,
  earlier: [Decision],
) -> Bool {
  takers = earlier.filter(it => it.verdict is :applied and it.motion.from_id == motion.from_id)
  @line == source.name
    and @restriction == source.restriction
    and @available == left_to_give(source, motion, earlier)
    and @short_by > 0
    and @available + @short_by == motion.sum
    and @rivals.size == takers.size
    and every i, taker in takers { @rivals[i].is_true_of(taker.motion, motion) }
}

spec fn Rival.is_true_of(self, winner: Motion, loser: Motion) -> Bool {
  @number == winner.number and @took == winner.sum and match @lead {
    :more_support => winner.yes > loser.yes
    :proposed_earlier => winner.yes == loser.yes and winner.number < loser.number
  }
}

spec fn left_to_give(source: Line, motion: Motion, earlier: [Decision]) -> Usd {
  source.amount - (source.restriction?.amount else 0) + settlement.gain(earlier, motion.from_id)
}

pub spec fn was_rightly_left_out(
  source: Line,
  motion: Motion,
  available: Usd,
  earlier: [Decision],
) -> Bool {
  available == left_to_give(source, motion, earlier)
    and available < motion.sum
    and every decision in earlier { audit.outranks(decision.motion, motion) }
}
