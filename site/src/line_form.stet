// The treasurer's dialogs for adding a line and for editing one.
import calls
import editing { Draft }
import widgets/dialog
import ../../src/lines { Details, DraftLine }
import ./layout { Field, MoneyField }

// This stays open after each line, since a treasurer usually has many to enter.
pub view NewLineDialog(budget_id: Text, on.close) {
  var draft = Draft<Details>.blank()
  var last_added = ""

  <dialog.Dialog aria-label="New line" on.close={on.close()}>
    <form
      edits={edit @draft}
      key={budget_id}
      on.submit={
        await Server.lines.add(budget_id, form)
        @last_added = @draft.name.text()
        form.reset()
        Window.focus("line-name")
      }
    >
      <h2>"Add a line"</h2>
      <LineFields draft={edit @draft}/>
      <p role="status" class="success">
        if not @last_added.is_empty() { "{@last_added} has been added." }
      </p>
      <footer>
        <button type="button" on.click={on.close()}>"Done"</button>
        <button class="primary">"Add"</button>
      </footer>
    </form>
  </dialog.Dialog>
}

pub view EditLineDialog(budget_id: Text, line: DraftLine, on.close) {
  var draft = Draft.of(line.details)
  live decision = calls.deciding_on(line)

  fn remove() {
    if await dialog.confirm("Remove {line.details.name}?", accept: "Remove", is_destructive: true) {
      await Server.lines.remove(budget_id, @decision.seen)
      await on.close()
    }
  }

  <dialog.Dialog aria-label="Edit line" on.close={on.close()}>
    <form
      edits={edit @draft}
      key={line.id}
      on.submit={
        await Server.lines.update(budget_id, line.id, form)
        await on.close()
      }
    >
      <h2>"Edit a line"</h2>
      <LineFields draft={edit @draft}/>
      <footer>
        <button type="button" class="ghost danger apart" on.click={await remove()}>
          "Remove line"
        </button>
        <button type="button" on.click={on.close()}>"Cancel"</button>
        <button class="primary">"Save"</button>
      </footer>
    </form>
  </dialog.Dialog>
}

view LineFields(edit draft: Draft<Details>) {
  <div class="pair">
    <Field label="Name" id="line-name" value={edit @draft.name} required autofocus/>
    <MoneyField label="Amount" value={edit @draft.amount} required/>
  </div>
  <Field label="What it pays for (optional)" value={edit @draft.note}/>
  <label>
    <input type="checkbox" checked={edit @draft.restriction}/>
    "Some of this was given for a restricted purpose"
  </label>
  if @draft.restriction.is_on() {
    <div class="pair">
      <Field label="Given for" value={edit @draft.restriction.purpose} required/>
      <MoneyField label="Restricted amount" value={edit @draft.restriction.amount} required/>
    </div>
    <p class="muted">"No amendment can move this part of the line."</p>
  }
}
