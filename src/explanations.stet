// Says in words why an amendment that passed was left out.
import ../share/money { Usd, dollars }
import ./rows { Line }
import ./settlement { Decision, Motion }

// `source` is the line that the motion takes from, `available` is what that had left to give, and
// `earlier` are the decisions that had been made by then.
pub fn why_left_out(source: Line, motion: Motion, available: Usd, earlier: [Decision]) -> Text {
  shortfall(source, available, motion.sum) + rivals(motion, earlier) + restricted_part(source)
}

fn shortfall(source: Line, available: Usd, sum: Usd) -> Text {
  left = if available == 0 { "nothing" } else { "only {dollars(available)}" }
  "When its turn came, {source.name} had {left} left to give, which is {dollars(sum - available)} short."
}

// A sentence for each motion that had already taken from the same line.
fn rivals(motion: Motion, earlier: [Decision]) -> Text {
  var sentences = ""
  for decision in earlier {
    rival = decision.motion
    if decision.verdict is not :applied or rival.from_id != motion.from_id { continue }
    lead = if rival.yes > motion.yes { "had more support" } else { "tied but was proposed earlier" }
    sentences.add(" Amendment {rival.number} {lead}, and took {dollars(rival.sum)}.")
  }

  sentences
}

fn restricted_part(source: Line) -> Text {
  restriction = source.restriction else return ""
  " Another {dollars(restriction.amount)} in the line is restricted ({restriction.purpose}), and can't move."
}
