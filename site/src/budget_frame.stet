// What goes around each of a budget's screens: its title, how far it has come, and what's next.
import calls
import editing { Draft }
import icons { Icon }
import router
import widgets/dialog
import widgets/menus
import ../../src/access { Phase }
import ../../src/budgets { Overview }
import ./layout { Field }
import ./next_step { NextStep }

pub view BudgetFrame(overview: Overview, children: view()) {
  <title>{overview.heading.title}</title>
  <header class="budget-header">
    <div class="row">
      <h1>{overview.heading.title}</h1>
      if overview.allowed.has(:revise) { <BudgetMenu overview={overview}/> }
    </div>
    <Progress phase={overview.phase}/>
  </header>
  <NextStep overview={overview}/>
  if overview.phase is not :drafting { <Sections overview={overview}/> }
  children()
}

view Sections(overview: Overview) {
  live id = overview.id

  <nav class="sections" aria-label="This budget">
    <SectionLink href="/budgets/{@id}" screen="">"Draft"</SectionLink>
    if overview.closed?.outcome is some(:counted(_, _, _)) {
      <SectionLink href="/budgets/{@id}/results" screen="results">"Results"</SectionLink>
    } else {
      <SectionLink href="/budgets/{@id}/amendments" screen="amendments">
        "Amendments "
        <span class="badge">"{overview.amendment_count}"</span>
      </SectionLink>
    }
    if overview.phase is :closed {
      <SectionLink href="/budgets/{@id}/adopted" screen="adopted">"Final budget"</SectionLink>
    }
    if overview.phase is :voting or overview.has_voted {
      <SectionLink href="/budgets/{@id}/ballot" screen="ballot">"Your ballot"</SectionLink>
    }
  </nav>
}

view SectionLink(screen: Str, children: view(), ...a) {
  <a aria-current={if open_screen() == screen { "page" }} ...>
    children()
  </a>
}

// What follows the budget's id in the address.
pub fn open_screen() -> Text { router.segments().get(2) else "" }

const step_names: [Str] = ["Draft", "Amendments", "Vote", "Result"]

table step_of(phase: Phase) -> Int {
  :drafting            => 0
  :proposing           => 1
  :voting or :counting => 2
  :closed              => 3
}

pub view Progress(phase: Phase) {
  live current = step_of(phase)

  <ol class="steps" aria-label="Progress">
    for i, name in step_names key i {
      <li class.done={i < @current} aria-current={if i == @current { "step" }}>
        {name}
      </li>
    }
  </ol>
}

view BudgetMenu(overview: Overview) {
  live decision = calls.deciding_on(overview)
  var is_describing = false

  fn delete() {
    question = "Delete {overview.heading.title} and all its lines?"
    if await dialog.confirm(question, accept: "Delete", is_destructive: true) {
      await Server.budgets.delete(@decision.seen)
      router.push("/")
    }
  }

  <menus.Menu class="ghost icon" aria-label="Budget options">
    view label() { <Icon name={icons.ellipsis}/> }
    <menus.MenuItem on.click={@is_describing = true}>"Edit title and introduction"</menus.MenuItem>
    if overview.allowed.has(:delete) {
      <menus.MenuItem on.click={await delete()}>"Delete this budget"</menus.MenuItem>
    }
  </menus.Menu>
  if @is_describing {
    <HeadingDialog overview={overview} on.close={@is_describing = false}/>
  }
}

view HeadingDialog(overview: Overview, on.close) {
  var draft = Draft.of(overview.heading)

  <dialog.Dialog aria-label="Title and introduction" on.close={on.close()}>
    <form
      edits={edit @draft}
      key={overview.id}
      on.submit={
        await Server.budgets.describe(overview.id, form)
        await on.close()
      }
    >
      <h2>"Title and introduction"</h2>
      <Field label="Title" value={edit @draft.title} required/>
      <label>
        "Introduction"
        <textarea
          rows="5"
          placeholder="What should members know before they read the lines?"
          value={edit @draft.introduction}
        ></textarea>
      </label>
      <footer>
        <button type="button" on.click={on.close()}>"Cancel"</button>
        <button class="primary">"Save"</button>
      </footer>
    </form>
  </dialog.Dialog>
}
