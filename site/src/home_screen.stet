// The first screen, which lists the budgets.
import icons { Icon }
import router
import widgets/dialog
import ../../share/money { dollars }
import ../../src/access { Phase }
import ../../src/account
import ../../src/budgets { Overview }
import ./budget_frame { Progress }
import ./layout { Field, Shell }

view HomeScreen() at "/" in Shell {
  live overviews = await Server.budgets.list()
  live is_staff = await Server.account.is_staff()
  var is_starting = false

  <title>"Budgets"</title>
  <header>
    <h1>"Budgets"</h1>
    if @is_staff {
      <button class.primary={@overviews.is_empty()} on.click={@is_starting = true}>
        <Icon name={icons.plus}/>
        "Start a budget"
      </button>
    }
  </header>
  if @overviews.is_empty() {
    <p class="empty">
      if @is_staff {
        "Start a budget and enter its lines. Members won't see it until you publish it."
      } else {
        "The treasurer hasn't published a budget yet."
      }
    </p>
  }
  for overview in @overviews { <BudgetCard overview={overview}/> }
  if @is_starting { <StartDialog on.close={@is_starting = false}/> }
}

view BudgetCard(overview: Overview) {
  <article class="card stack budget-card">
    <div class="row">
      <hgroup>
        <h2><a href="/budgets/{overview.id}">{overview.heading.title}</a></h2>
        <p>"{dollars(overview.total)} in {overview.line_count.with_noun("line", "lines")}"</p>
      </hgroup>
      <a class="button end" href="/budgets/{overview.id}">
        {invitation(overview.phase)}
        <Icon name={icons.arrow_right}/>
      </a>
    </div>
    <Progress phase={overview.phase}/>
  </article>
}

table invitation(phase: Phase) -> Str {
  :drafting            => "Work on the draft"
  :proposing           => "Read the draft"
  :voting or :counting => "Read the draft"
}

view StartDialog(on.close) {
  <dialog.Dialog aria-label="New budget" on.close={on.close()}>
    <form
      on.submit={
        id = await Server.budgets.start(form)
        router.push("/budgets/{id}")
      }
    >
      <h2>"Start a budget"</h2>
      <Field label="Title" name="title" placeholder="Budget for 2028" required/>
      <footer>
        <button type="button" on.click={on.close()}>"Cancel"</button>
        <button class="primary">"Start"</button>
      </footer>
    </form>
  </dialog.Dialog>
}
