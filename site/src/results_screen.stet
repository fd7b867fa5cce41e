// How each amendment fared, in order of support.
import icons { Icon }
import ../../src/amendments { Listed }
import ../../src/budgets
import ../../src/remarks
import ../../src/results { Decided, Fate }
import ./amendment_card { AmendmentCard }
import ./budget_frame { BudgetFrame }
import ./discussion { Discussion }
import ./layout { Shell }

view ResultsScreen(id: Text) at "/budgets/{id}/results" in Shell {
  live overview = await Server.budgets.overview(id)
  live listed = await Server.amendments.list(id)
  live decisions = await Server.results.decisions(id)
  live all_remarks = await Server.remarks.list(id)

  <BudgetFrame overview={@overview}>
    if @overview.closed?.outcome is some(:counted(applied, left_out, defeated)) {
      <dl class="stats">
        <div><dt>"Applied"</dt><dd>"{applied}"</dd></div>
        <div><dt>"Passed, but left out"</dt><dd>"{left_out}"</dd></div>
        <div><dt>"Didn't pass"</dt><dd>"{defeated}"</dd></div>
      </dl>
      <p class="muted">"The amendments are in order of support, as they were taken."</p>
      <ol class="cards">
        for decided in @decisions {
          amendment = @listed.first_where(it => it.number == decided.number) else continue
          <ResultCard amendment={amendment} decided={decided}>
            <Discussion overview={@overview} amendment={amendment} remarks={@all_remarks}/>
          </ResultCard>
        }
      </ol>
    } else {
      <p class="empty">"No ballots have been counted."</p>
    }
  </BudgetFrame>
}

view ResultCard(amendment: Listed, decided: Decided, children: view()) {
  live yes_percent = 100 * decided.yes / max(decided.yes + decided.no, 1)

  <AmendmentCard amendment={amendment}>
    view side() {
      <div class="votes">
        <FateBadge fate={decided.fate} is_tie={decided.yes == decided.no}/>
        <div class="bar" class.defeated={decided.fate is :defeated} aria-hidden="true">
          <span style.width="{@yes_percent}%"></span>
        </div>
        <p class="tally"><b>"{decided.yes} yes"</b> ", {decided.no} no"</p>
      </div>
    }
    if decided.fate is :left_out(reason) { <p class="alert warning reason">{reason}</p> }
    children()
  </AmendmentCard>
}

pub view FateBadge(fate: Fate, is_tie: Bool = false) {
  match fate {
    :applied => <span class="badge success"><Icon name={icons.check}/>"Applied"</span>
    :left_out(_) => <span class="badge warning">"Passed, but left out"</span>
    :defeated => <span class="badge">
      if is_tie { "Tied, so didn't pass" } else { "Didn't pass" }
    </span>
  }
}
