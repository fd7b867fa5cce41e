// The first screen, which lists the budgets.
import ../../src/account
import ../../src/budgets
import ./layout { Field, Shell }

view HomeScreen() at "/" in Shell {
  live summaries = await Server.budgets.list()
  live is_staff = await Server.account.is_staff()

  <title>"Budgets"</title>
  <h1>"Budgets"</h1>
  for summary in @summaries { <h2>{summary.title}</h2> }
  if @is_staff {
    <form on.submit={_ = await Server.budgets.start(form)}>
      <Field label="Title" name="title" required/>
      <button class="primary">"Start a budget"</button>
    </form>
  }
}
