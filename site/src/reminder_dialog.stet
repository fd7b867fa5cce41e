// The treasurer's dialog for reminding members to vote.
import extra/data_table
import widgets/dialog
import widgets/toasts
import ../../src/reminders { Voter }
import ./lines_table { on_one_page }
import ./moments { moment_text }

pub view ReminderDialog(budget_id: Text, on.close) {
  live voters = Server.reminders.list(budget_id)

  <dialog.Dialog class="roomy" aria-label="A reminder" on.close={on.close()}>
    <h2>"Remind members to vote"</h2>
    <p>
      "Each is emailed the time left and a link to their ballot, at most once in 24 hours. Anyone who has already voted gets no mail. Who has voted is private, so they're listed and counted like the rest."
    </p>
    if @voters is some(voters) {
      <ReminderForm budget_id={budget_id} voters={voters} on.close={on.close()}/>
    } else {
      <p class="muted" aria-busy="true">"Loading the members…"</p>
    }
  </dialog.Dialog>
}

fn ids_due(voters: [Voter]) -> List<Text> { voters.filter(it => it.is_due).map(it => it.id) }

view ReminderForm(budget_id: Text, voters: List<Voter>, on.close) {
  // The list follows other people's changes, but nobody is ticked behind the treasurer's back.
  var chosen = Set.of(ids_due(voters))
  live ticked = ids_due(voters).filter(id => @chosen.has(id))

  fn send() {
    count = await Server.reminders.send(budget_id, @ticked)
    toasts.show("{count.with_noun("member was", "members were")} reminded.")
    await on.close()
  }

  <form data-never-store="" on.submit={await send()}>
    <div class="row">
      <button type="button" class="small" on.click={@chosen = Set.of(ids_due(voters))}>
        "Tick all"
      </button>
      <button type="button" class="small" on.click={@chosen = Set()}>"Clear all"</button>
      <span class="muted end" role="status">"{@ticked.size} of {voters.size} ticked"</span>
    </div>
    <VoterTable voters={voters} chosen={edit @chosen}/>
    <footer>
      <button type="button" on.click={on.close()}>"Cancel"</button>
      <button class="primary">"Send"</button>
    </footer>
  </form>
}

view VoterTable(voters: List<Voter>, edit chosen: Set<Text>) {
  var query = data_table.Query {}
  live columns = [
    data_table.column("name", "Member", cell_class: "wrap"),
    data_table.column("reminded_at", "Last reminded", cell_class: "wrap"),
  ]
  live table = data_table.table(
    voters,
    voter => voter.id,
    @columns,
    on_one_page(@query, voters.size),
    default_sort: "name",
    on.query: @query = value,
  )

  <data_table.Table table={@table} class="voters" label="Members who may vote" cards={false}>
    view cell(voter, field) {
      match field {
        "name" => <label>
          <input
            type="checkbox"
            aria-label="Remind {voter.name}"
            disabled={not voter.is_due}
            checked={voter.is_due and @chosen.has(voter.id)}
            on.change={
              if checked { _ = @chosen.add(voter.id) } else { _ = @chosen.swap_remove(voter.id) }
            }
          />
          <span>
            <span class="name">{voter.name}</span><small class="muted">{voter.email}</small>
          </span>
        </label>
        else => <span class="last-reminded">{last_reminded_text(voter)}</span>
      }
    }
  </data_table.Table>
}

fn last_reminded_text(voter: Voter) -> Text {
  at = voter.reminded_at else return "Not yet"
  moment_text(at)
}
