// The treasurer's list of accounts. For anyone else the query is refused, and they get the error
// page.
import icons { Icon }
import extra/data_table
import widgets/dialog
import widgets/menus
import widgets/toasts
import ../../src/account
import ../../src/people { Person }
import ../../src/roles { Role }
import ./layout { Field, Shell }

view PeopleScreen() at "/people" in Shell {
  live everyone = await Server.people.list()
  live is_admin = await Server.account.is_admin()
  live newcomers = @everyone.filter(is_newcomer)
  live voter_count = @everyone.count(can_vote)
  var is_inviting = false

  <title>"People"</title>
  <header>
    <hgroup>
      <h1>"People"</h1>
      <p>"{@voter_count.with_noun("member", "members")} can vote."</p>
    </hgroup>
    <button class="primary" on.click={@is_inviting = true}>"Invite someone"</button>
  </header>
  if not @newcomers.is_empty() { <Newcomers people={@newcomers}/> }
  <AccountTable people={@everyone.filter(person => not is_newcomer(person))} is_admin={@is_admin}/>
  if @is_inviting {
    <InviteDialog is_admin={@is_admin} on.close={@is_inviting = false}/>
  }
}

pub fn is_newcomer(person: Person) -> Bool { person.role is :waiting and not person.is_disabled }

fn can_vote(person: Person) -> Bool { person.role is not :waiting and not person.is_disabled }

view Newcomers(people: List<Person>) {
  <div class="card stack">
    <hgroup>
      <h2>"Waiting to be admitted"</h2>
      <p>"Each account gets a vote, so admit only people you know, and only once each."</p>
    </hgroup>
    <ul class="list">
      for person in people {
        <li>
          <div>{person.name}<small>{person.email}</small></div>
          <button aria-label="Admit {person.email}" on.click={await Server.people.admit(person.id)}>
            "Admit"
          </button>
          <button
            class="ghost"
            aria-label="Turn away {person.email}"
            on.click={await Server.people.set_disabled(person.id, true)}
          >
            "Turn away"
          </button>
        </li>
      }
    </ul>
  </div>
}

// Everyone but the newcomers, including those who are disabled, and so aren't on the roll.
view AccountTable(people: List<Person>, is_admin: Bool) {
  live columns = [
    data_table.column("name", "Name"),
    data_table.column("email", "Email"),
    data_table.column("role", "Role"),
    data_table.actions_column("Actions"),
  ]
  live table = data_table.table(people, person => person.id, @columns, default_sort: "name")

  <data_table.DataTable table={@table} label="People">
    view cell(person, field) {
      match field {
        "role" => <RoleBadges person={person}/>
        "actions" => if person.may_change { <PersonMenu person={person} is_admin={is_admin}/> }
        else => "{@table.cell_text(person, field)}"
      }
    }
  </data_table.DataTable>
}

view RoleBadges(person: Person) {
  <span class="row">
    <span class="badge" class.primary={person.role is :treasurer | :admin}>{person.role.name}</span>
    if person.is_invited { <span class="badge warning">"invited"</span> }
    if person.is_disabled { <span class="badge danger">"disabled"</span> }
  </span>
}

view PersonMenu(person: Person, is_admin: Bool) {
  <menus.Menu class="ghost icon small" aria-label="Change {person.email}">
    view label() { <Icon name={icons.ellipsis}/> }
    for role in Role.all if is_admin and role != person.role and role is not :waiting {
      <menus.MenuItem on.click={await Server.people.set_role(person.id, role)}>
        "Make {role.name}"
      </menus.MenuItem>
    }
    <menus.MenuItem on.click={await Server.people.set_disabled(person.id, not person.is_disabled)}>
      if person.is_disabled { "Enable" } else { "Disable" }
    </menus.MenuItem>
    if person.is_invited {
      <menus.MenuItem on.click={await Server.people.withdraw(person.id)}>
        "Withdraw invitation"
      </menus.MenuItem>
    }
  </menus.Menu>
}

view InviteDialog(is_admin: Bool, on.close) {
  <dialog.Dialog aria-label="Invitation" on.close={on.close()}>
    <form
      on.submit={
        await Server.people.invite(form)
        toasts.show("The invitation is on its way.", kind: :success)
        await on.close()
      }
    >
      <h2>"Invite someone"</h2>
      <Field label="Their name" name="name" required autocomplete="off"/>
      <Field label="Their email" name="email" type="email" required autocomplete="off"/>
      <label>
        "Their role"
        <select name="role">
          for role in Role.all if role is :member or (is_admin and role is not :waiting) {
            <option value={role}>{role.name}</option>
          }
        </select>
      </label>
      if is_admin {
        <p class="muted">"An admin can demote or disable any other admin, including you."</p>
      }
      <footer>
        <button type="button" on.click={on.close()}>"Cancel"</button>
        <button class="primary">"Invite"</button>
      </footer>
    </form>
  </dialog.Dialog>
}
