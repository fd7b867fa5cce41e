// An amendment as it's shown in the list, on the ballot and in the result.
import icons { Icon }
import locale
import ../../share/money { dollars }
import ../../src/amendments { Listed }

// `children` go below the proposer's reason, and `side` beside it.
pub view AmendmentCard(amendment: Listed, side: view(), children: view(), ...li) {
  <li class="card amendment" id="amendment-{amendment.number}" tabindex="-1" ...>
    <span class="medallion"><span class="sr-only">"Amendment "</span>"{amendment.number}"</span>
    <div class="words">
      <h3>
        "Move "
        <b>{dollars(amendment.proposal.sum)}</b>
        " from "
        <b>{amendment.from_name}</b>
        " to "
        <b>{amendment.to_name}</b>
      </h3>
      <p class="prose">{amendment.proposal.reason}</p>
      <small class="muted">"Proposed by {amendment.proposer}"</small>
      children()
    </div>
    <div class="beside">side()</div>
  </li>
}

// Warns that the line which `amendment` takes from can't pay for all of `others` as well.
pub view Contest(amendment: Listed, others: List<Listed>) {
  if contest(amendment, others) is some(warning) {
    <p class="contest warning"><Icon name={icons.scale}/>{warning}</p>
  }
}

fn contest(amendment: Listed, others: [Listed]) -> Text? {
  (line, movable) = (amendment.from_name, amendment.movable)

  // The treasurer has corrected the line since this was proposed.
  if amendment.proposal.sum > movable {
    return "{line} now has only {dollars(movable)} to give, so this can be applied only if other amendments add to it first."
  }

  rivals = others.filter(other => {
    other.number != amendment.number and other.proposal.from_id == amendment.proposal.from_id
  })

  asked = amendment.proposal.sum + rivals.sum(rival => rival.proposal.sum)
  if asked <= movable { return none }

  noun = if rivals.size == 1 { "amendment" } else { "amendments" }
  numbers = locale.list(rivals.map(rival => "{rival.number}"))
  "Competes with {noun} {numbers}. Together they ask for {dollars(asked)}, and {line} has {dollars(movable)} to give."
}
