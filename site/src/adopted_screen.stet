// The budget as it stands after the vote, line by line.
import browser
import fields
import icons { Icon }
import extra/data_table
import ../../share/money { Usd, dollars, signed, with_cents }
import ../../src/budgets
import ../../src/results { AdoptedLine }
import ./budget_frame { BudgetFrame }
import ./budget_sheet
import ./layout { Shell }
import ./line_history { HistorySheet }
import ./lines_table { on_one_page }

// `history` is the id of the line whose history is open, so that it can be linked to.
view AdoptedScreen(id: Text, edit history: Text = "") at "/budgets/{id}/adopted" in Shell {
  live overview = await Server.budgets.overview(id)
  live adopted_lines = await Server.results.adopted(id)

  <BudgetFrame overview={@overview}>
    if @overview.phase is :closed {
      <Totals lines={@adopted_lines}/>
      <AdoptedTable
        title={@overview.heading.title}
        lines={@adopted_lines}
        on.open={@history = value}
      />
    } else {
      <p class="empty">"The final budget will be here once voting has closed."</p>
    }
  </BudgetFrame>
  if @adopted_lines.first_where(line => line.id == @history) is some(line) {
    <HistorySheet line={line} on.close={@history = ""}/>
  }
}

view Totals(lines: List<AdoptedLine>) {
  live gains = lines.filter(line => line.adopted > line.drafted)

  <dl class="stats">
    <div><dt>"Draft total"</dt><dd>{dollars(lines.sum(line => line.drafted))}</dd></div>
    <div><dt>"Final total"</dt><dd>{dollars(lines.sum(line => line.adopted))}</dd></div>
    <div>
      <dt>"Moved between lines"</dt>
      <dd>{dollars(@gains.sum(line => line.adopted - line.drafted))}</dd>
    </div>
  </dl>
}

data Row { id: Text, name: Text, drafted: Usd, change: Usd, adopted: Usd }

Row is fields.Fields

fn row_of(line: AdoptedLine) -> Row {
  AdoptedLine { id, name, drafted, adopted, .. } = line
  Row { id, name, drafted, change: adopted - drafted, adopted }
}

// `on.open` is given a line's id.
view AdoptedTable(title: Str, lines: List<AdoptedLine>, on.open: Text) {
  var query = data_table.Query {}
  live rows = lines.map(row_of)
  live columns = [
    data_table.column("name", "Line", cell_class: "wrap"),
    data_table.column("drafted", "Draft"),
    data_table.column("change", "Change"),
    data_table.column("adopted", "Final"),
    data_table.actions_column("History", width: 130),
  ]
  live table = data_table.table(
    @rows,
    row => row.id,
    @columns,
    on_one_page(@query, lines.size),
    on.query: @query = value,
  )

  <div class="row toolbar one-row">
    <data_table.Search table={@table} label="Search the lines"/>
    <button
      class="end"
      on.click={Files.download(File([budget_sheet.text_of(lines)], "{title}.csv"))}
    >
      <Icon name={icons.download}/>
      "Download"
    </button>
  </div>
  <data_table.Table table={@table} label="Final budget">
    view cell(row, field) {
      match field {
        "name" => <b>{row.name}</b>
        "drafted" => "{with_cents(row.drafted)}"
        "change" => <Change amount={row.change}/>
        "adopted" => <b>{with_cents(row.adopted)}</b>
        else => <button
          class="ghost small"
          aria-label="History of {row.name}"
          on.click={on.open(row.id)}
        >
          <Icon name={icons.history}/>
          "History"
        </button>
      }
    }
  </data_table.Table>
}

view Change(amount: Usd) {
  if amount == 0 {
    <span class="muted">"none"</span>
  } else {
    <span class={if amount > 0 { "success" } else { "danger" }}>
      {signed(amount)}
    </span>
  }
}
