// The panel that says where a budget stands, with the treasurer's buttons for moving it on.
import widgets/dialog
import ../../src/budgets { Overview }

pub view NextStep(overview: Overview) {
  <div class="next-step">
    match overview.phase {
      :drafting => <Drafting overview={overview}/>
      :proposing => <Proposing/>
    }
  </div>
}

view Drafting(overview: Overview) {
  fn publish() {
    detail =
      "Members will see it and can propose amendments. You can correct it until voting opens."
    if await dialog.confirm("Publish this draft?", detail: detail, accept: "Publish") {
      await Server.budgets.publish(overview.id)
    }
  }

  <p><b>"Only treasurers can see this draft."</b> " Enter its lines, and then publish it."</p>
  <button class="primary" on.click={await publish()}>"Publish the draft"</button>
}

view Proposing() {
  <p>
    <b>"Amendments are open."</b>
    " Any member may propose moving a sum from one line to another, until voting opens."
  </p>
}
