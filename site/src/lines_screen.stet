// A budget's first screen, with its totals and its lines.
import icons { Icon }
import ../../share/money { dollars }
import ../../src/budgets { Overview }
import ../../src/lines
import ./budget_frame { BudgetFrame }
import ./layout { Shell }
import ./line_form { EditLineDialog, NewLineDialog }
import ./lines_table { LinesTable }
import ./paste_dialog { PasteDialog }

view LinesScreen(id: Text) at "/budgets/{id}" in Shell {
  live overview = await Server.budgets.overview(id)
  live draft_lines = await Server.lines.list(id)
  live may_edit = @overview.allowed.has(:revise)
  var is_adding = false
  var is_pasting = false
  var editing_id: Text? = none

  <BudgetFrame overview={@overview}>
    if not @overview.heading.introduction.is_blank() {
      <p class="prose">{@overview.heading.introduction}</p>
    }
    <Totals overview={@overview}/>
    <LinesTable lines={@draft_lines} may_edit={@may_edit} on.edit={@editing_id = value}>
      if @may_edit {
        <button class="ghost" on.click={@is_pasting = true}>
          <Icon name={icons.clipboard_paste}/>"Paste lines"
        </button>
        <button class.primary={@draft_lines.size < 2} on.click={@is_adding = true}>
          <Icon name={icons.plus}/>"Add a line"
        </button>
      }
    </LinesTable>
  </BudgetFrame>
  if @is_adding {
    <NewLineDialog budget_id={id} on.close={@is_adding = false}/>
  }
  if @is_pasting {
    <PasteDialog budget_id={id} on.close={@is_pasting = false}/>
  }
  if @draft_lines.first_where(line => line.id == @editing_id) is some(line) {
    <EditLineDialog budget_id={id} line={line} on.close={@editing_id = none}/>
  }
}

view Totals(overview: Overview) {
  <dl class="stats">
    <div><dt>"Total"</dt><dd>{dollars(overview.total)}</dd></div>
    <div><dt>"Restricted"</dt><dd>{dollars(overview.restricted)}</dd></div>
    <div><dt>"Unrestricted"</dt><dd>{dollars(overview.total - overview.restricted)}</dd></div>
  </dl>
}
