// The panel that says where a budget stands, with the treasurer's buttons for moving it on.
import calls
import widgets/dialog
import ../../src/budgets { Closed, Overview }
import ../../src/closing
import ../../src/roll { Turnout }
import ../../src/rows { Poll }
import ./budget_frame { open_screen }
import ./moments { moment_text }
import ./reminder_dialog { ReminderDialog }
import ./voting_dialogs { ExtendDialog, OpenVotingDialog }

pub view NextStep(overview: Overview) {
  <div class="next-step">
    match overview.phase {
      :drafting => <Drafting overview={overview}/>
      :proposing => <Proposing overview={overview}/>
      :voting => if overview.poll is some(poll) { <Voting overview={overview} poll={poll}/> }
      :counting => <p><b>"Voting has closed."</b> " The ballots are being counted."</p>
      :closed => if overview.closed is some(closed) {
        <Settled closed={closed} ballot_count={overview.ballot_count}/>
      }
    }
  </div>
}

view Drafting(overview: Overview) {
  fn publish() {
    detail =
      "Members will be emailed, and can propose amendments. You can correct it until voting opens."
    if await dialog.confirm("Publish this draft?", detail: detail, accept: "Publish") {
      await Server.budgets.publish(overview.id)
    }
  }

  <p><b>"Only treasurers can see this draft."</b> " Enter its lines, and then publish it."</p>
  <button class.primary={overview.line_count >= 2} on.click={await publish()}>
    "Publish the draft"
  </button>
}

view Proposing(overview: Overview) {
  live decision = calls.deciding_on(overview)
  var is_opening = false

  fn close() {
    detail = "The draft will stand as it is, and nobody will be able to propose an amendment."
    if await dialog.confirm("Close with no amendments?", detail: detail, accept: "Close it") {
      await Server.closing.close_unamended(@decision.seen)
    }
  }

  <p>
    <b>"Amendments are open."</b>
    " Any member may propose moving a sum from one line to another, until voting opens."
  </p>
  if overview.allowed.has(:open_voting) and overview.amendment_count > 0 {
    <button on.click={@is_opening = true}>"Open voting"</button>
  }
  if overview.allowed.has(:close_unamended) and overview.amendment_count == 0 {
    <button on.click={await close()}>"Close with no amendments"</button>
  }
  if open_screen() != "amendments" {
    <a class="button primary" href="/budgets/{overview.id}/amendments?proposing=true">
      "Propose an amendment"
    </a>
  }
  if @is_opening {
    <OpenVotingDialog seen={@decision.seen} on.close={@is_opening = false}/>
  }
}

view Voting(overview: Overview, poll: Poll) {
  live turnout = Server.roll.turnout(overview.id)
  var is_extending = false
  var is_reminding = false

  fn close() {
    detail =
      "Everyone has voted, but nobody will be able to change their ballot. This can't be undone."
    if await dialog.confirm("Close voting now?", detail: detail, accept: "Close and count") {
      await Server.closing.close_early(overview.id)
    }
  }

  <div>
    <p><b>"Voting is open"</b> " until {moment_text(poll.closes_at)}."</p>
    <p class="muted turnout">
      if @turnout is some(some(turnout)) { {turnout_text(turnout, poll.quorum)} }
    </p>
  </div>
  if overview.allowed.has(:remind) {
    <button on.click={@is_reminding = true}>"Send a reminder"</button>
  }
  if overview.allowed.has(:extend) {
    <button on.click={@is_extending = true}>"Allow more time"</button>
  }
  if overview.allowed.has(:close_early)
      and @turnout is some(some(turnout))
      and turnout.is_complete {
    <button on.click={await close()}>"Close early"</button>
  }
  if not overview.has_voted and open_screen() != "ballot" {
    <a class="button primary" href="/budgets/{overview.id}/ballot">"Vote now"</a>
  }
  if @is_reminding {
    <ReminderDialog budget_id={overview.id} on.close={@is_reminding = false}/>
  }
  if @is_extending {
    <ExtendDialog
      budget_id={overview.id}
      closes_at={poll.closes_at}
      on.close={@is_extending = false}
    />
  }
}

fn turnout_text(turnout: Turnout, quorum: Int) -> Text {
  ballot_count = turnout.ballot_count
  so_far = "{ballot_count} of {turnout.roll.with_noun("ballot", "ballots")} so far"
  if ballot_count >= quorum { return "{so_far}. The quorum of {quorum} has been reached." }
  "{so_far}. The quorum of {quorum} needs {quorum - ballot_count} more."
}

view Settled(closed: Closed, ballot_count: Int) {
  live ballots = ballot_count.with_noun("ballot", "ballots")

  <div>
    <p>
      match closed.outcome {
        :no_amendments => {
          <b>"The draft stands."</b> " There were no amendments to vote on."
        }
        :no_quorum(quorum) => {
          <b>"The draft stands."</b>
          " With {@ballots}, the quorum of {quorum} wasn't reached, so nothing was counted."
        }
        :counted(applied, _, _) => {
          <b>"The budget is settled."</b>
          " {@ballots} were counted, and {applied.with_noun("amendment was", "amendments were")} applied."
        }
      }
    </p>
    <p class="muted">{closing_line(closed)}</p>
  </div>
}

fn closing_line(closed: Closed) -> Text {
  when = moment_text(closed.at)
  treasurer = closed.by else return "Voting closed at its deadline, on {when}."
  if closed.outcome is :no_amendments { return "{treasurer} closed it on {when}." }
  "{treasurer} closed voting early, on {when}."
}
