// What the server saves, and the rules that it follows. Rows are held in memory, and each change is
// synced to a log on disk before the reply is sent.
import server/members
import server/private_rows { Private }
import server/saved_state
import server/store
import ./roles { Role }
import ./rows { Amendment, Ballot, Budget, Line, Remark, UserName }
import ./rules

pub type State {
  // By user id. Show these to others, and not email addresses.
  pub names: store.Table<Text, UserName> = store.Table(),

  // By id.
  pub budgets: store.Table<Text, Budget, store.InMemory, BudgetIndexes> = store.Table(),

  // By budget and id.
  pub lines: store.Table<(Text, Text), Line> = store.Table(),

  // By budget and number.
  pub amendments: store.Table<(Text, Int), Amendment> = store.Table(),

  // By budget, amendment and author.
  pub remarks: store.Table<(Text, Int, Text), Remark> = store.Table(),

  // By budget and voter.
  pub ballots: store.Table<(Text, Text), Private<Ballot>> = store.Table(),
}

pub State is store.Tables

pub data BudgetIndexes { deadlines: store.Due }

pub BudgetIndexes is store.Indexes<Text, Budget> {
  fn add_keys(edit self, _id: Text, budget: Budget) {
    if budget.stage is :voting(poll) { @deadlines.add(poll.closes_at) }
  }
}

// A budget's lines by id, in the order that they were entered.
pub fn State.lines_of(self, budget_id: Str) -> Map<Text, Line> {
  Map.of(@lines.all().under(budget_id).to_list(), ((key, line)) => (key.1, line))
}

// A budget's amendments by number, in order, without those that were withdrawn.
pub fn State.amendments_to(self, budget_id: Str) -> Map<Int, Amendment> {
  all = Map.of(@amendments.all().under(budget_id).to_list(), ((key, row)) => (key.1, row))
  all.filter((_, amendment) => not amendment.is_withdrawn)
}

// The number of an amendment that moves money to or from a line, if there is one.
pub fn State.amendment_naming(self, budget_id: Str, line_id: Str) -> Int? {
  for number, amendment in @amendments_to(budget_id) {
    if amendment.from_id == line_id or amendment.to_id == line_id { return number }
  }

  none
}

pub const database = saved_state.Database<State>.new()

// Users sign in with an email address that they've shown is theirs. Their session is in a cookie.
pub const store_options: saved_state.Options = saved_state.Options {
  members: members.Options {
    token_transport: :cookie,
    names: :confirmed_emails,
    // So that an admin who leaves can be removed by another. Any admin can then demote or disable
    // the rest, so say that in your README.
    top_role: Role.admin.rank(),
  },
}

pub State is saved_state.Stored {
  keeps_members = true
  keeps_jobs = true
  staff_role = Role.treasurer.rank()  // The lowest rank for an export that takes `Staff`.

  // This runs after every change, whichever mutation, job or sign-up made it. If a rule is broken,
  // nothing is saved.
  fn rules(before: State, after: State, edit tx: saved_state.Tx) {
    State { names, budgets, lines, amendments, remarks, ballots } = after
    is_member = tx.role >= Role.member.rank()
    is_treasurer = tx.role >= Role.treasurer.rank()

    only_own_name = names.all_changes(before.names, (member_id, _, _) => member_id == tx.user_id)
    tx.guard_rule("only a treasurer can set someone else's name", only_own_name or is_treasurer)

    by_treasurer = budgets.all_changes(before.budgets, (_, old_row, new_row) => {
      is_treasurer or rules.closes_at_deadline(old_row, new_row, tx.now)
    }) and lines.all_changes(before.lines, (_, _, _) => is_treasurer)

    tx.guard_rule("only a treasurer can change a budget or its lines", by_treasurer)

    by_proposer = amendments.all_changes(before.amendments, (_, old_row, new_row) => {
      is_member
        and new_row?.proposer_id == tx.user_id
        and (old_row is none or old_row?.proposer_id == tx.user_id)
    })

    tx.guard_rule("only a member proposes, and only they can change their amendment", by_proposer)

    by_author =
      remarks.all_changes(before.remarks, (key, _, _) => is_member and key.2 == tx.user_id)
    tx.guard_rule("only its author can add or take back a remark", by_author)

    in_order = budgets.all_changes(before.budgets, (_, old_row, new_row) => {
      rules.goes_forward(old_row, new_row, tx.now)
    })

    tx.guard_rule("a budget only goes forward", in_order)

    is_fixed = lines.all_changes(before.lines, (key, _, _) => {
      not rules.has_voting_begun(before, key.0)
    })
      and amendments.all_changes(before.amendments, (key, _, _) => {
        not rules.has_voting_begun(before, key.0)
      })

    tx.guard_rule("no line or amendment changes once voting opens", is_fixed)

    by_voter = ballots.all_changes(before.ballots, (key, _, new_row) => {
      is_member and key.1 == tx.user_id and new_row?.owner == tx.user_id
    })

    tx.guard_rule("a member has one ballot, which nobody else can touch", by_voter)

    in_time = ballots.all_changes(before.ballots, (key, _, _) => {
      rules.is_voting_open(before, key.0, tx.now)
    })

    tx.guard_rule("a ballot is only cast or changed while voting is open", in_time)

    is_complete = ballots.all_changes(before.ballots, (key, _, new_row) => {
      stored = new_row else return true
      ballot = stored.read(private_rows.read_as(stored.owner)) else return false
      ballot.answers.map(answer => answer.number) == after.amendments_to(key.0).keys()
    })

    tx.guard_rule("a ballot answers every amendment", is_complete)
  }

  // These are true of all the rows, and a release tests them on the rows that it starts with.
  fn invariants(before: State, after: State, edit checks: saved_state.Checks) {
    State { budgets, lines, amendments, .. } = after

    names_real_lines = amendments.all_changes(before.amendments, (key, _, new_row) => {
      amendment = new_row else return true
      amendment.is_withdrawn
        or (lines.has((key.0, amendment.from_id)) and lines.has((key.0, amendment.to_id)))
    })

    keeps_named_lines = lines.all_changes(before.lines, (key, _, new_line) => {
      new_line is not none or after.amendment_naming(key.0, key.1) is none
    })

    checks.guard_rule(
      "an amendment's lines are in its budget",
      names_real_lines and keeps_named_lines,
    )

    is_sound = budgets.all_changes(before.budgets, (id, _, new_row) => {
      new_row?.stage is not some(:closed(closing)) or rules.is_sound(after, id, closing.ending)
    })

    checks.guard_rule("a result keeps the total and the restrictions, and omits nothing", is_sound)
  }
}
