// The treasurer's dialog for adding many lines at once.
import widgets/dialog
import ../../share/money { dollars }
import ../../src/lines { Details }
import ./line_parts
import ./pasted_lines

pub view PasteDialog(budget_id: Text, on.close) {
  var text = ""
  live reading = reading_of(@text)

  <dialog.Dialog aria-label="Pasted lines" class="roomy" on.close={on.close()}>
    <form
      on.submit={
        await Server.lines.add_all(budget_id, @reading.found)
        await on.close()
      }
    >
      <h2>"Paste from a spreadsheet"</h2>
      <p>
        "Copy rows whose columns are the " <b>"name"</b> " and the " <b>"amount"</b>
        ", and then if you like the restricted amount, its purpose and a note."
      </p>
      <textarea aria-label="Rows" rows="8" wrap="off" value={edit @text} autofocus></textarea>
      <p role="status" class.danger={@reading.found.is_empty()}>{@reading.summary}</p>
      <footer>
        <button type="button" on.click={on.close()}>"Cancel"</button>
        <button class="primary" disabled={@reading.found.is_empty()}>"Add these lines"</button>
      </footer>
    </form>
  </dialog.Dialog>
}

data Reading { found: List<Details>, summary: Text }

fn reading_of(text: Str) -> Reading {
  found = pasted_lines.read(text) catch bad { return Reading { found: [], summary: bad.message } }
  if found.is_empty() { return Reading { found, summary: "" } }
  total = dollars(found.sum(line => line.amount))
  restricted = dollars(found.sum(line_parts.restricted))
  count = found.size.with_noun("line", "lines")
  Reading { found, summary: "That's {total} in {count}, of which {restricted} is restricted." }
}
