// The table of a draft's lines.
import fields
import icons { Icon }
import extra/data_table
import ../../share/money { Usd, dollars, with_cents }
import ../../src/lines { DraftLine }
import ./line_parts

data Row {
  id: Text,
  name: Text,
  note: Text,
  purpose: Text,
  amount: Usd,
  restricted: Usd,
  movable: Usd,
}

Row is fields.Fields

fn row_of(line: DraftLine) -> Row {
  details = line.details
  Row {
    id: line.id,
    name: details.name,
    note: details.note,
    purpose: details.restriction?.purpose else "",
    amount: details.amount,
    restricted: line_parts.restricted(details),
    movable: line_parts.movable(details),
  }
}

fn columns(may_edit: Bool) -> List<data_table.Column> {
  var all: List<data_table.Column> = [
    data_table.column("name", "Line", cell_class: "wrap", also_shows: ["note", "purpose"]),
    data_table.column("share", "Size", cell_class: "wide-only", has_data: false),
    data_table.column("amount", "Amount"),
    data_table.column("movable", "Can be moved"),
  ]
  if may_edit { all.push(data_table.actions_column("Edit")) }
  all
}

// A budget is read and printed whole, so its tables aren't split into pages.
pub fn on_one_page(query: data_table.Query, row_count: Int) -> data_table.Query {
  query.with_page_size(max(row_count, 1))
}

// `children` are the buttons above the table, and `on.edit` is given a line's id.
pub view LinesTable(lines: List<DraftLine>, may_edit: Bool, children: view(), on.edit: Text) {
  var query = data_table.Query {}
  live rows = lines.map(row_of)
  live largest: Usd = @rows.map(row => row.amount).max() else 0
  live shown_columns = columns(may_edit)
  live table = data_table.table(
    @rows,
    row => row.id,
    @shown_columns,
    on_one_page(@query, lines.size),
    on.query: @query = value,
  )

  <div class="row toolbar">
    <data_table.Search table={@table} label="Search the lines"/>
    <div class="row end">children()</div>
  </div>
  <data_table.Table table={@table} label="Lines" empty="There are no lines yet.">
    view cell(row, field) {
      match field {
        "name" => <LineName row={row}/>
        "share" => <SizeBar row={row} largest={@largest}/>
        "amount" => <b>{with_cents(row.amount)}</b>
        "movable" => "{with_cents(row.movable)}"
        else => <button
          class="ghost icon small"
          aria-label="Edit {row.name}"
          on.click={on.edit(row.id)}
        >
          <Icon name={icons.pencil}/>
        </button>
      }
    }
  </data_table.Table>
}

view LineName(row: Row) {
  <div class="line-name">
    <b>{row.name}</b>
    if not row.note.is_blank() { <small class="muted">{row.note}</small> }
    if row.restricted > 0 {
      <small class="restricted">
        <Icon name={icons.lock}/>
        "{dollars(row.restricted)} restricted: {row.purpose}"
      </small>
    }
  </div>
}

// The figures beside it say the same, so a screen reader skips it.
view SizeBar(row: Row, largest: Usd) {
  <div class="bar size-bar" aria-hidden="true">
    <span class="locked" style.width="{percent(row.restricted, largest)}%"></span>
    <span class="free" style.width="{percent(row.movable, largest)}%"></span>
  </div>
}

fn percent(part: Usd, whole: Usd) -> F64 {
  if whole == 0 { 0.0 } else { F64(part.units * 1_000 / whole.units) / 10.0 }
}
