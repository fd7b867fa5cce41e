// The dialogs for proposing an amendment and for changing one.
import editing { Draft }
import widgets/dialog
import widgets/toasts
import ../../share/money { Usd, dollars }
import ../../src/amendments { Listed, Proposal }
import ../../src/lines { DraftLine }
import ./layout { MoneyField }
import ./line_parts { movable }
import ./mark_fields { MarkFields }

pub view ProposeDialog(budget_id: Text, lines: List<DraftLine>, listed: List<Listed>, on.close) {
  var draft = Draft<Proposal>.blank()

  <dialog.Dialog aria-label="New amendment" on.close={on.close()}>
    <form
      edits={edit @draft}
      key={budget_id}
      on.submit={
        number = await Server.amendments.propose(budget_id, form)
        toasts.show("That's amendment {number}.", kind: :success)
        await on.close()
      }
    >
      <h2>"Propose an amendment"</h2>
      <ProposalFields draft={edit @draft} lines={lines}/>
      <MarkFields draft={edit @draft} listed={listed} saved={none}/>
      <footer>
        <button type="button" on.click={on.close()}>"Cancel"</button>
        <button class="primary">"Propose"</button>
      </footer>
    </form>
  </dialog.Dialog>
}

pub view ChangeDialog(
  budget_id: Text,
  amendment: Listed,
  lines: List<DraftLine>,
  listed: List<Listed>,
  on.close,
) {
  var draft = Draft.of(amendment.proposal)

  <dialog.Dialog aria-label="Your amendment" on.close={on.close()}>
    <form
      edits={edit @draft}
      key={amendment.number}
      on.submit={
        await Server.amendments.update(budget_id, amendment.number, form)
        await on.close()
      }
    >
      <h2>"Change amendment {amendment.number}"</h2>
      <ProposalFields draft={edit @draft} lines={lines}/>
      <MarkFields draft={edit @draft} listed={listed} saved={amendment}/>
      <footer>
        <button type="button" on.click={on.close()}>"Cancel"</button>
        <button class="primary">"Save"</button>
      </footer>
    </form>
  </dialog.Dialog>
}

view ProposalFields(edit draft: Draft<Proposal>, lines: List<DraftLine>) {
  live source = lines.first_where(line => line.id == @draft.from_id.text())
  live target = lines.first_where(line => line.id == @draft.to_id.text())

  <label>
    "Take from"
    <select value={edit @draft.from_id} required autofocus>
      <option value="">"Choose a line"</option>
      for line in lines {
        <option value={line.id}>
          "{line.details.name} ({dollars(movable(line.details))} to give)"
        </option>
      }
    </select>
  </label>
  <label>
    "Give to"
    <select value={edit @draft.to_id} required>
      <option value="">"Choose a line"</option>
      for line in lines { <option value={line.id}>{line.details.name}</option> }
    </select>
  </label>
  <MoneyField label="Sum" value={edit @draft.sum} required/>
  if @source is some(from) and @target is some(to) and @draft.sum.value() is some(sum) {
    if from.id != to.id and sum <= movable(from.details) {
      <ul class="preview" aria-label="Its effect">
        <Effect line={from} change={-sum}/>
        <Effect line={to} change={sum}/>
      </ul>
    }
  }
  <label>
    "Why?"
    <textarea
      rows="3"
      placeholder="Members will read this, with your name, when they vote."
      value={edit @draft.reason}
      required
    ></textarea>
  </label>
}

view Effect(line: DraftLine, change: Usd) {
  live amount = line.details.amount

  <li>
    "{line.details.name} would go from {dollars(@amount)} to "
    <b>{dollars(@amount + change)}</b>
  </li>
}
