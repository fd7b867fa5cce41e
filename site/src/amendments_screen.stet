// The list of a budget's amendments, where members propose their own.
import calls
import icons { Icon }
import widgets/dialog
import ../../src/amendments { Listed, Numbered }
import ../../src/budgets
import ../../src/lines
import ../../src/remarks
import ./amendment_card { AddsTo, AmendmentCard, Contest }
import ./amendment_form { ChangeDialog, ProposeDialog }
import ./budget_frame { BudgetFrame }
import ./discussion { Discussion }
import ./layout { Shell }

view AmendmentsScreen(
  id: Text,
  edit proposing: Bool = false,
) at "/budgets/{id}/amendments" in Shell {
  live overview = await Server.budgets.overview(id)
  live listed = await Server.amendments.list(id)
  live draft_lines = await Server.lines.list(id)
  live all_remarks = await Server.remarks.list(id)
  var changing: Int? = none

  <BudgetFrame overview={@overview}>
    <div class="row">
      <p class="muted">
        "Those that pass are applied in order of support, skipping any that would overdraw a line."
        if @listed.any(it => not it.alternatives.is_empty()) {
          " One that's applied shuts out its alternatives."
        }
      </p>
      if @overview.allowed.has(:propose) {
        <button class="primary end" on.click={@proposing = true}>
          <Icon name={icons.plus}/>
          "Propose an amendment"
        </button>
      }
    </div>
    if @listed.is_empty() { <p class="empty">"Nobody has proposed an amendment."</p> }
    <ol class="cards">
      for amendment in @listed {
        <AmendmentCard amendment={amendment}>
          view side() {
            if amendment.may_change {
              <OwnButtons
                budget_id={id}
                amendment={amendment}
                on.edit={@changing = amendment.number}
              />
            }
          }
          if @overview.phase is :proposing | :voting {
            <AddsTo amendment={amendment} others={@listed}/>
          }
          <Contest amendment={amendment} others={@listed}/>
          <Discussion overview={@overview} amendment={amendment} remarks={@all_remarks}/>
        </AmendmentCard>
      }
    </ol>
  </BudgetFrame>
  if @proposing {
    <ProposeDialog
      budget_id={id}
      lines={@draft_lines}
      listed={@listed}
      on.close={@proposing = false}
    />
  }
  if @listed.first_where(it => it.number == @changing) is some(own) {
    <ChangeDialog
      budget_id={id}
      amendment={own}
      lines={@draft_lines}
      listed={@listed}
      on.close={@changing = none}
    />
  }
}

view OwnButtons(budget_id: Text, amendment: Listed, on.edit) {
  live number = amendment.number
  live decision = calls.deciding_on(Numbered { number: @number, proposal: amendment.proposal })

  fn withdraw() {
    question = "Withdraw amendment {@number}?"
    if await dialog.confirm(question, accept: "Withdraw it", is_destructive: true) {
      await Server.amendments.withdraw(budget_id, @decision.seen)
    }
  }

  <div class="row">
    <button class="small" aria-label="Change amendment {@number}" on.click={on.edit()}>
      "Change"
    </button>
    <button
      class="ghost small"
      aria-label="Withdraw amendment {@number}"
      on.click={await withdraw()}
    >
      "Withdraw"
    </button>
  </div>
}
