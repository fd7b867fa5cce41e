// The part of an amendment's form where its proposer marks its alternatives.
import editing { Draft }
import ../../share/marking { max_marks }
import ../../share/money { dollars }
import ../../src/amendments { Listed, Proposal }

// `saved` is the amendment that's being changed, or none for a new one.
pub view MarkFields(edit draft: Draft<Proposal>, listed: List<Listed>, saved: read Listed?) {
  live from_id = Text(@draft.from_id.text())
  live to_id = Text(@draft.to_id.text())
  live offered = listed.filter(other => {
    other.number != saved?.number
      and (other.proposal.from_id == @from_id or other.proposal.to_id == @to_id)
  })

  live numbers = @offered.map(other => other.number)
  live twins = @offered
    .filter(other => other.proposal.from_id == @from_id and other.proposal.to_id == @to_id)
    .map(other => other.number)

  live suggested: List<Int> = if saved is none { @twins[..min(@twins.size, max_marks)] } else { [] }
  var last_suggested = List<Int>()

  // A suggestion is ticked as it comes and unticked as it goes, so in between the choice is theirs.
  // A new tick also goes when its box does, or it would be refused and couldn't be unticked.
  task follow_the_offer {
    restart on @numbers, @suggested

    ticked = @draft.marks.value() else return
    var marks = ticked.filter(number => {
      if @last_suggested.has(number) { return @suggested.has(number) }
      @numbers.has(number) or (saved is some(own) and own.proposal.marks.has(number))
    })

    for number in @suggested {
      if not @last_suggested.has(number) and not marks.has(number) { marks.push(number) }
    }

    @last_suggested = @suggested
    if marks != ticked { @draft.marks.set(marks) }
  }

  if not @offered.is_empty() {
    <fieldset class="marks">
      <legend>"Is it an alternative to any of these?"</legend>
      <small class="muted">
        "Tick up to {max_marks}. Two alternatives are never both applied, even if both pass."
      </small>
      for other in @offered {
        <label>
          <input type="checkbox" value={other.number} checked={edit @draft.marks}/>
          <span>
            <span class="move">
              "Amendment {other.number}: Move {dollars(other.proposal.sum)} from {other.from_name} to {other.to_name}"
            </span>
            <small class="muted prose">{other.proposal.reason}</small>
            if saved is some(own) and other.proposal.marks.has(own.number) {
              <small class="their-mark">
                "Its proposer has marked yours, so they're alternatives either way."
              </small>
            }
          </span>
        </label>
      }
    </fieldset>
  }
}
