// What the screens share.
import avatar { Avatar }
import icons { Icon }
import router
import widgets/dialog
import widgets/toasts
import ../../src/account
import ../../src/people
import ./people_screen { is_newcomer }
import ./sign_in { SignInAgain }

// Goes around every screen, including the sign-in form.
pub view Layout(children: view()) {
  <title>"Church Budget"</title>
  if Server.session_ended { <SignInAgain/> }

  // An invisible screen keeps its typing and its scroll position.
  <div class.signed-out={Server.session_ended}>children()</div>
  <dialog.ConfirmDialog/>
  <toasts.ToastList/>

  // The last title wins, and the screen's may be private.
  if Server.session_ended { <title>"Sign in again"</title> }
}

// Goes around the screens that need an account.
pub view Shell(children: view()) in Layout {
  live name = await Server.account.my_name()
  live is_staff = await Server.account.is_staff()

  task live { await Server.follow_changes() }

  <div class="shell">
    <header>
      <a class="brand" href="/"><Icon name={icons.church}/>"Church Budget"</a>
      if @is_staff { <TreasurersNav/> }
      <div class="row">
        <a class="me" href="/account" aria-label="Your account">
          <Avatar name={@name}/>
          <span class="wide-only">{@name}</span>
        </a>
        <button class="ghost small" on.click={Server.sign_out("/")}>"Sign out"</button>
      </div>
    </header>
    <main class="flow">children()</main>
  </div>
}

// A member has nowhere to go but the budgets, which the app's name leads to.
view TreasurersNav() {
  live area = router.segments().first() else "budgets"
  live everyone = Server.people.list()
  live waiting_count = @everyone?.count(is_newcomer) else 0

  <nav>
    <a href="/" aria-current={if @area == "budgets" { "page" }}>
      <Icon name={icons.book_open_text}/>
      "Budgets"
    </a>
    <a href="/people" aria-current={if @area == "people" { "page" }}>
      <Icon name={icons.users}/>
      "People"
      if @waiting_count > 0 {
        <span class="badge warning">"{@waiting_count} waiting"</span>
      }
    </a>
  </nav>
}

// Goes around the screens for someone who isn't signed in.
pub view Porch(children: view()) in Layout { <main class="flow narrow">children()</main> }

// An input and its label. If what's typed is refused, Stet puts the reason after the label, inside
// the div.
pub view Field(label: Str, ...input) {<div><label>{label} <input .../></label></div>}

pub view MoneyField(label: Str, ...input) {
  <div>
    <label>
      {label}
      <span class="input money"><input inputmode="decimal" autocomplete="off" .../></span>
    </label>
  </div>
}
