// The treasurer's dialogs for opening the vote, and for giving it more time.
import calls { Seen }
import locale
import widgets/dialog
import ../../src/budgets { Overview }
import ../../src/voting
import ./layout { Field }
import ./moments { moment_text }

pub view OpenVotingDialog(seen: Seen<Overview>, on.close) {
  var suggestion = a_week_on(Clock.now())

  <dialog.Dialog aria-label="Opening the vote" on.close={on.close()}>
    <form
      on.submit={
        await Server.voting.open(seen, form)
        await on.close()
      }
    >
      <h2>"Open voting"</h2>
      <p>
        "The ballot will have {seen.value.amendment_count.with_noun("amendment", "amendments")}. Members will be emailed, and from then on nobody can change the amendments or the lines."
      </p>
      <Field
        label="Voting closes"
        name="closes_at"
        type="datetime-local"
        value={@suggestion}
        required
      />
      <p class="muted">"That has to be at least 48 hours away, so that everyone can take part."</p>
      <Field label="Quorum" name="quorum" inputmode="numeric" value="3" required/>
      <p class="muted">
        "With fewer ballots than the quorum, nothing is counted and the draft stands. It's at least 3, so that the totals don't show how one person voted."
      </p>
      <footer>
        <button type="button" on.click={on.close()}>"Cancel"</button>
        <button class="primary">"Open the vote"</button>
      </footer>
    </form>
  </dialog.Dialog>
}

// Nine in the evening a week from now, as a datetime-local field has it.
fn a_week_on(now: Moment) -> Text {
  day = locale.local_date(now + 168h) else return ""
  "{day}T21:00"
}

pub view ExtendDialog(budget_id: Text, closes_at: Moment, on.close) {
  <dialog.Dialog aria-label="A later deadline" on.close={on.close()}>
    <form
      on.submit={
        await Server.voting.extend(budget_id, form)
        await on.close()
      }
    >
      <h2>"Allow more time"</h2>
      <p>"Voting now closes on {moment_text(closes_at)}."</p>
      <Field label="New deadline" name="closes_at" type="datetime-local" required/>
      <footer>
        <button type="button" on.click={on.close()}>"Cancel"</button>
        <button class="primary">"Move the deadline"</button>
      </footer>
    </form>
  </dialog.Dialog>
}
