// An amendment as it's shown in the list, on the ballot and in the result.
import icons { Icon }
import locale
import ../../share/money { dollars }
import ../../src/amendments { Listed }

// `children` go below the proposer's reason, and `side` beside it.
pub view AmendmentCard(amendment: Listed, side: view(), children: view(), ...li) {
  <li class="card amendment" id="amendment-{amendment.number}" tabindex="-1" ...>
    <span class="medallion"><span class="sr-only">"Amendment "</span>"{amendment.number}"</span>
    <div class="words">
      <h3>
        "Move "
        <b>{dollars(amendment.proposal.sum)}</b>
        " from "
        <b>{amendment.from_name}</b>
        " to "
        <b>{amendment.to_name}</b>
      </h3>
      <p class="prose">{amendment.proposal.reason}</p>
      <small class="muted">"Proposed by {amendment.proposer}"</small>
      if not amendment.alternatives.is_empty() {
        <p class="relation alternatives">
          <Icon name={icons.split}/>
          "An alternative to {amendments_called(amendment.alternatives)}."
        </p>
      }
      children()
    </div>
    <div class="beside">side()</div>
  </li>
}

// Says which of `others` would move money between the same lines as well as this one.
pub view AddsTo(amendment: Listed, others: List<Listed>) {
  live twins =
    rivals_of(amendment, others).filter(it => it.proposal.to_id == amendment.proposal.to_id)

  if not @twins.is_empty() {
    <p class="relation adds-to">
      <Icon name={icons.plus}/>
      "Adds to {amendments_called(@twins.map(it => it.number))}, between the same lines. Each that's applied moves its own sum."
    </p>
  }
}

// Warns that the line which `amendment` takes from can't pay for all of `others` as well.
pub view Contest(amendment: Listed, others: List<Listed>) {
  if contest(amendment, others) is some(warning) {
    <p class="contest warning"><Icon name={icons.scale}/>{warning}</p>
  }
}

fn contest(amendment: Listed, others: [Listed]) -> Text? {
  (line, movable) = (amendment.from_name, amendment.movable)

  // The treasurer has corrected the line since this was proposed.
  if amendment.proposal.sum > movable {
    return "{line} now has only {dollars(movable)} to give, so this can be applied only if other amendments add to it first."
  }

  rivals = counted(rivals_of(amendment, others))
  asked = amendment.proposal.sum + rivals.sum(rival => rival.proposal.sum)
  if asked <= movable { return none }

  "Competes with {amendments_called(rivals.map(rival => rival.number))}. Together they ask for {dollars(asked)}, and {line} has {dollars(movable)} to give."
}

// The rivals that a warning adds up, by number. Of two alternatives only one can move its sum, so
// the larger is counted. That can miss a shortfall, if it shuts out several that come to more.
fn counted(rivals: [Listed]) -> List<Listed> {
  claim every it in result { rivals.has(it) }
  claim if are_mutual(rivals) { are_compatible(result) }

  var found = List<Listed>(), shut_out = Set<Int>()
  for rival in rivals.sorted_by(it => (-it.proposal.sum, it.number)) {
    invariant every it in found { rivals.has(it) }
    invariant every it in found {
      every number in it.alternatives { shut_out.has(number) }
    }

    invariant if are_mutual(rivals) { are_compatible(found) }

    if shut_out.has(rival.number) { continue }
    for number in rival.alternatives { _ = shut_out.add(number) }
    found.push(rival)
  }

  found.sorted_by(it => it.number)
}

spec fn are_compatible(listed: [Listed]) -> Bool {
  every a in listed {
    every b in listed { not a.alternatives.has(b.number) }
  }
}

// The server lists alternatives from both sides (src/amendments.stet).
spec fn are_mutual(listed: [Listed]) -> Bool {
  every a in listed {
    every b in listed {
      if a.alternatives.has(b.number) { a.number != b.number and b.alternatives.has(a.number) }
    }
  }
}

// Those that take from the same line, and could be applied as well as `amendment`.
fn rivals_of(amendment: Listed, others: [Listed]) -> List<Listed> {
  others.filter(other => {
    other.number != amendment.number
      and other.proposal.from_id == amendment.proposal.from_id
      and not amendment.alternatives.has(other.number)
  })
}

// As in "amendments 1, 2, and 3".
fn amendments_called(numbers: [Int]) -> Text {
  noun = if numbers.size == 1 { "amendment" } else { "amendments" }
  "{noun} {locale.list(numbers.map(number => "{number}"))}"
}
