// The first screen, which lists the budgets.
import icons { Icon }
import router
import widgets/dialog
import ../../share/money { dollars }
import ../../src/account
import ../../src/budgets { Overview }
import ./budget_frame { Progress }
import ./how_it_works { HowItWorks }
import ./layout { Field, Shell }
import ./moments { moment_text }

view HomeScreen() at "/" in Shell {
  live overviews = await Server.budgets.list()
  live is_staff = await Server.account.is_staff()
  var is_starting = false

  <title>"Budgets"</title>
  <header>
    <h1>"Budgets"</h1>
    if @is_staff {
      <button class.primary={@overviews.is_empty()} on.click={@is_starting = true}>
        <Icon name={icons.plus}/>
        "Start a budget"
      </button>
    }
  </header>
  if @overviews.is_empty() {
    <p class="empty">
      if @is_staff {
        "Start a budget and enter its lines. Members won't see it until you publish it."
      } else {
        "The treasurer hasn't published a budget yet."
      }
    </p>
  }
  for overview in @overviews { <BudgetCard overview={overview}/> }
  <section class="guide" aria-label="How it works"><HowItWorks/></section>
  if @is_starting { <StartDialog on.close={@is_starting = false}/> }
}

view BudgetCard(overview: Overview) {
  live next = invitation(overview)

  <article class="card stack budget-card">
    <div class="row">
      <hgroup>
        <h2><a href="/budgets/{overview.id}">{overview.heading.title}</a></h2>
        <p>{summary(overview)}</p>
        if overview.poll is some(poll) {
          <p>"Voting closes on {moment_text(poll.closes_at)}."</p>
        }
      </hgroup>
      <a class="button end" class.primary={@next.is_urgent} href={@next.address}>
        {@next.label}
        <Icon name={icons.arrow_right}/>
      </a>
    </div>
    <Progress phase={overview.phase}/>
  </article>
}

fn summary(overview: Overview) -> Text {
  size = "{dollars(overview.total)} in {overview.line_count.with_noun("line", "lines")}"
  if overview.amendment_count == 0 { return size }
  "{size}, with {overview.amendment_count.with_noun("amendment", "amendments")} proposed"
}

// What the reader is likeliest to want to do next with a budget.
data Invitation { label: Text, address: Href, is_urgent: Bool = false }

fn invitation(overview: Overview) -> Invitation {
  id = overview.id
  match overview.phase {
    :drafting => Invitation { label: "Work on the draft", address: "/budgets/{id}" }
    :closed if overview.closed?.outcome is some(:counted(_, _, _)) => Invitation {
      label: "See the results",
      address: "/budgets/{id}/results",
    }
    :closed => Invitation { label: "Read the budget", address: "/budgets/{id}/adopted" }
    :proposing | :counting => Invitation { label: "Read the draft", address: "/budgets/{id}" }
    :voting if overview.has_voted => Invitation {
      label: "See your ballot",
      address: "/budgets/{id}/ballot",
    }
    :voting => Invitation { label: "Vote now", address: "/budgets/{id}/ballot", is_urgent: true }
  }
}

view StartDialog(on.close) {
  <dialog.Dialog aria-label="New budget" on.close={on.close()}>
    <form
      on.submit={
        id = await Server.budgets.start(form)
        router.push("/budgets/{id}")
      }
    >
      <h2>"Start a budget"</h2>
      <Field label="Title" name="title" placeholder="Budget for 2028" required/>
      <footer>
        <button type="button" on.click={on.close()}>"Cancel"</button>
        <button class="primary">"Start"</button>
      </footer>
    </form>
  </dialog.Dialog>
}
