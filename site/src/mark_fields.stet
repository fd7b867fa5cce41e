// The part of an amendment's form where its proposer marks its alternatives.
import editing { Draft }
import ../../share/marking { max_marks }
import ../../share/money { dollars }
import ../../src/amendments { Listed, Proposal }

// `saved` is the amendment that's being changed, or none for a new one.
pub view MarkFields(edit draft: Draft<Proposal>, listed: List<Listed>, saved: read Listed?) {
  live from_id = Text(@draft.from_id.text())
  live to_id = Text(@draft.to_id.text())
  live offered = listed.filter(other => {
    other.number != saved?.number
      and (other.proposal.from_id == @from_id or other.proposal.to_id == @to_id)
  })

  live numbers = @offered.map(other => other.number)
  live twins = @offered
    .filter(other => other.proposal.from_id == @from_id and other.proposal.to_id == @to_id)
    .map(other => other.number)

  live suggested: List<Int> = @twins[..min(@twins.size, max_marks)]

  // A new tick goes when its box does, or it would be refused and couldn't be unticked.
  task follow_the_offer {
    restart on @numbers

    ticked = @draft.marks.value() else return
    marks = ticked.filter(number => {
      @numbers.has(number) or (saved is some(own) and own.proposal.marks.has(number))
    })

    if marks != ticked { @draft.marks.set(marks) }
  }

  if not @offered.is_empty() {
    <fieldset class="marks">
      <legend>"Is it an alternative to any of these?"</legend>
      <small class="muted">
        "Tick up to {max_marks}. Two alternatives are never both applied, even if both pass."
      </small>
      for other in @offered {
        <label>
          <MarkBox
            draft={edit @draft}
            number={other.number}
            suggestion={if saved is none { @suggested.has(other.number) } else { none }}
          />
          <span>
            <span class="move">
              "Amendment {other.number}: Move {dollars(other.proposal.sum)} from {other.from_name} to {other.to_name}"
            </span>
            <small class="muted prose">{other.proposal.reason}</small>
            if saved is some(own) and other.proposal.marks.has(own.number) {
              <small class="their-mark">
                "Its proposer has marked yours, so they're alternatives either way."
              </small>
            }
          </span>
        </label>
      }
    </fieldset>
  }
}

// The tick follows `suggestion`, if there is one, until the proposer sets it. It's then theirs for
// as long as the box is listed.
view MarkBox(edit draft: Draft<Proposal>, number: Int, suggestion: Bool?) {
  var is_set_by_hand = false

  task follow_the_suggestion {
    restart on suggestion

    (some(is_wanted), some(ticked)) = (suggestion, @draft.marks.value()) else return
    if @is_set_by_hand or is_wanted == ticked.has(number) { return }
    @draft.marks.set(if is_wanted { ticked + [number] } else { ticked.filter(it => it != number) })
  }

  <input
    type="checkbox"
    value={number}
    checked={edit @draft.marks}
    on.change={@is_set_by_hand = true}
  />
}
