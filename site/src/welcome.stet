// What a visitor sees, beside the form to sign in.
import icons { Icon }
import ./how_it_works { HowItWorks }
import ./sign_in { SignInForm }

pub view Welcome() {
  <main class="welcome">
    <div class="stack">
      <Icon name={icons.church} class="emblem"/>
      <h1>"Our budget, decided together"</h1>
      <HowItWorks/>
    </div>
    <SignInForm/>
  </main>
}

// What someone sees between joining and being admitted.
pub view Waiting() {
  <div class="stack slim">
    <Icon name={icons.door_open} class="emblem"/>
    <h1>"You're nearly in"</h1>
    <p>
      "Only members of the congregation can read the budget and vote, so the treasurer checks everyone who joins. Let them know that you're waiting."
    </p>
  </div>
}
