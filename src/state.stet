// What the server saves, and the rules that it follows. Rows are held in memory, and each change is
// synced to a log on disk before the reply is sent.
import server/members
import server/saved_state
import server/store
import ./roles { Role }
import ./rows { Budget, Line, UserName }

pub type State {
  // By user id. Show these to others, and not email addresses.
  pub names: store.Table<Text, UserName> = store.Table(),
  pub budgets: store.Table<Text, Budget> = store.Table(),      // by id
  pub lines: store.Table<(Text, Text), Line> = store.Table(),  // by budget and id
}

pub State is store.Tables

// A budget's lines by id, in the order that they were entered.
pub fn State.lines_of(self, budget_id: Str) -> Map<Text, Line> {
  Map.of(@lines.all().under(budget_id).to_list(), ((key, line)) => (key.1, line))
}

pub const database = saved_state.Database<State>.new()

// Users sign in with an email address that they've shown is theirs. Their session is in a cookie.
pub const store_options: saved_state.Options = saved_state.Options {
  members: members.Options {
    token_transport: :cookie,
    names: :confirmed_emails,
    // So that an admin who leaves can be removed by another. Any admin can then demote or disable
    // the rest, so say that in your README.
    top_role: Role.admin.rank(),
  },
}

pub State is saved_state.Stored {
  keeps_members = true
  keeps_jobs = true
  staff_role = Role.treasurer.rank()  // The lowest rank for an export that takes `Staff`.

  // This runs after every change, whichever mutation, job or sign-up made it. If a rule is broken,
  // nothing is saved.
  fn rules(before: State, after: State, edit tx: saved_state.Tx) {
    State { names, budgets, lines } = after
    is_treasurer = tx.role >= Role.treasurer.rank()

    only_own_name = names.all_changes(before.names, (member_id, _, _) => member_id == tx.user_id)
    tx.guard_rule("only a treasurer can set someone else's name", only_own_name or is_treasurer)

    by_treasurer = budgets.all_changes(before.budgets, (_, _, _) => is_treasurer)
      and lines.all_changes(before.lines, (_, _, _) => is_treasurer)
    tx.guard_rule("only a treasurer can change a budget or its lines", by_treasurer)
  }
}
