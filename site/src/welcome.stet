// What a visitor sees, beside the form to sign in.
import icons { Icon }
import ./sign_in { SignInForm }

pub view Welcome() {
  <main class="welcome">
    <div class="stack">
      <Icon name={icons.church} class="emblem"/>
      <h1>"Our budget, decided together"</h1>
      <ol>
        <li><b>"Read the draft."</b> " The treasurer sets out every line."</li>
        <li><b>"Propose a change."</b> " Any member may ask to move a sum to another line."</li>
        <li><b>"Vote from home."</b> " Say yes or no to each amendment, in private."</li>
        <li><b>"See the result."</b> " Those that pass are applied in order of support."</li>
      </ol>
    </div>
    <SignInForm/>
  </main>
}

// What someone sees between joining and being admitted.
pub view Waiting() {
  <div class="stack slim">
    <Icon name={icons.door_open} class="emblem"/>
    <h1>"You're nearly in"</h1>
    <p>
      "Only members of the congregation can read the budget and vote, so the treasurer checks everyone who joins. Let them know that you're waiting."
    </p>
  </div>
}
