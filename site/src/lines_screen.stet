// A budget's first screen, with its totals and its lines.
import ../../share/money { dollars }
import ../../src/budgets { Overview }
import ./budget_frame { BudgetFrame }
import ./layout { Shell }

view LinesScreen(id: Text) at "/budgets/{id}" in Shell {
  live overview = await Server.budgets.overview(id)

  <BudgetFrame overview={@overview}>
    if not @overview.heading.introduction.is_blank() {
      <p class="prose">{@overview.heading.introduction}</p>
    }
    <Totals overview={@overview}/>
  </BudgetFrame>
}

view Totals(overview: Overview) {
  <dl class="stats">
    <div><dt>"Total"</dt><dd>{dollars(overview.total)}</dd></div>
    <div><dt>"Restricted"</dt><dd>{dollars(overview.restricted)}</dd></div>
    <div><dt>"Unrestricted"</dt><dd>{dollars(overview.total - overview.restricted)}</dd></div>
  </dl>
}
