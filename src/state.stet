// What the server saves, and the rules that it follows. Rows are held in memory, and each change is
// synced to a log on disk before the reply is sent.
import server/members
import server/private_rows { Private }
import server/saved_state
import server/store
import ./invariants
import ./lookups
import ./roles { Role }
import ./rows { Amendment, Ballot, Budget, Line, Remark, UserName }
import ./rules

pub type State {
  // By user id. Show these to others, and not email addresses.
  pub names: store.Table<Text, UserName> = store.Table(),

  // By id.
  pub budgets: store.Table<Text, Budget, store.InMemory, BudgetIndexes> = store.Table(),

  // By budget and id.
  pub lines: store.Table<(Text, Text), Line> = store.Table(),

  // By budget and number.
  pub amendments: Amendments = store.Table(),

  // By budget, amendment and author.
  pub remarks: store.Table<(Text, Int, Text), Remark> = store.Table(),

  // By budget and voter.
  pub ballots: store.Table<(Text, Text), Private<Ballot>> = store.Table(),

  // When each member was last reminded to vote, by budget and member.
  pub reminders: Reminders = store.Table(),
}

pub State is store.Tables

pub data BudgetIndexes { deadlines: store.Due }

pub BudgetIndexes is store.Indexes<Text, Budget> {
  fn add_keys(edit self, _id: Text, budget: Budget) {
    if budget.stage is :voting(poll) { @deadlines.add(poll.closes_at) }
  }
}

pub type Amendments = store.Table<(Text, Int), Amendment, store.InMemory, AmendmentIndexes>

// `proposers` is by budget and proposer, and includes those that were withdrawn.
pub data AmendmentIndexes { proposers: store.Index<(Text, Text)> }

pub AmendmentIndexes is store.Indexes<(Text, Int), Amendment> {
  fn add_keys(edit self, key: (Text, Int), amendment: Amendment) {
    @proposers.add((key.0, amendment.proposer_id))
  }
}

pub type Reminders = store.Table<(Text, Text), Moment>

// A budget's lines by id, in the order that they were entered.
pub fn State.lines_of(self, budget_id: Str) -> Map<Text, Line> { lookups.lines(@lines, budget_id) }

// A budget's amendments by number, in order, without those that were withdrawn.
pub fn State.amendments_to(self, budget_id: Str) -> Map<Int, Amendment> {
  lookups.standing_amendments(@amendments, budget_id)
}

// The proposer of each amendment that hasn't been withdrawn.
pub fn State.proposer_ids(self, budget_id: Str) -> List<Text> {
  claim every _, amendment in @amendments_to(budget_id) { result.has(amendment.proposer_id) }

  @amendments_to(budget_id).map((_, amendment) => amendment.proposer_id)
}

// Everyone whom a closed budget names, some of them more than once.
pub fn State.ids_on_record(self, budget_id: Str, closer_id: Text?) -> List<Text> {
  claim every _, amendment in @amendments_to(budget_id) { result.has(amendment.proposer_id) }
  claim every key: (Text, Int, Text) {
    if key.0 == budget_id and @remarks.row(key) is not none { result.has(key.2) }
  }

  claim if closer_id is some(id) { result.has(id) }

  var ids = @proposer_ids(budget_id) + lookups.author_ids(@remarks, budget_id)
  if closer_id is some(id) { ids.push(id) }
  ids
}

pub fn State.ballots_on(self, budget_id: Str) -> List<Private<Ballot>> {
  lookups.ballots(@ballots, budget_id)
}

// The number of an amendment that moves money to or from a line, if there is one.
pub fn State.amendment_naming(self, budget_id: Str, line_id: Str) -> Int? {
  claim (result is none) == every _, amendment in @amendments_to(budget_id) {
    amendment.from_id != line_id and amendment.to_id != line_id
  }

  for number, amendment in @amendments_to(budget_id) {
    if amendment.from_id == line_id or amendment.to_id == line_id { return number }
  }

  none
}

pub const database = saved_state.Database<State>.new()

// Users sign in with an email address that they've shown is theirs. Their session is in a cookie.
pub const store_options: saved_state.Options = saved_state.Options {
  members: members.Options {
    token_transport: :cookie,
    names: :confirmed_emails,
    // Any admin can demote or disable the rest, so that one who leaves can be removed.
    top_role: Role.admin.rank(),
  },
}

pub State is saved_state.Stored {
  keeps_members = true
  keeps_jobs = true
  staff_role = Role.treasurer.rank()  // The lowest rank for an export that takes `Staff`.

  // This runs after every change, whichever mutation, job or sign-up made it. If a rule is broken,
  // nothing is saved. Each `proved require` also has `stet prove` show that no change can break it.
  fn rules(before: State, after: State, edit tx: saved_state.Tx) {
    // A new table won't compile until it's listed here.
    State { names: _, budgets: _, lines: _, amendments: _, remarks: _, ballots, reminders: _ } =
      after
    change = rules.Change { before, after, user_id: copy tx.user_id, rank: tx.role, now: tx.now }

    by_bearer =
      tx.keeps_rule("only a treasurer can set someone else's name", change.names_are_own())
    proved require by_bearer

    is_undisguised = tx.keeps_rule(
      "a name that's entered or changed has no disguise",
      change.new_names_are_undisguised(),
    )
    proved require is_undisguised

    by_treasurer = tx.keeps_rule(
      "only a treasurer can change a budget or its lines",
      change.drafts_are_treasurers(),
    )
    proved require by_treasurer

    by_proposer =
      tx.keeps_rule("a member changes only their own amendments", change.amendments_are_own())
    proved require by_proposer

    marks_qualify = tx.keeps_rule(
      "a new mark names another standing amendment that shares a line",
      change.new_marks_qualify(),
    )
    proved require marks_qualify

    keeps_wording = tx.keeps_rule(
      "a line keeps its name while an amendment names it",
      change.keeps_amended_names(),
    )
    proved require keeps_wording

    is_rationed = tx.keeps_rule(
      "a member proposes at most 50 amendments to a budget",
      change.amendments_are_rationed(),
    )
    proved require is_rationed

    by_author = tx.keeps_rule("a member changes only their own remarks", change.remarks_are_own())
    proved require by_author

    by_voter = tx.keeps_rule(
      "a member has one ballot, which nobody else can touch",
      change.ballots_are_own(),
    )
    proved require by_voter

    in_order = tx.keeps_rule("a budget only goes forward", change.budgets_go_forward())
    proved require in_order

    is_kept =
      tx.keeps_rule("a budget that has an amendment isn't deleted", change.keeps_amended_budgets())
    proved require is_kept

    leaves_time = tx.keeps_rule("a vote opens with 48 hours to run", change.openings_leave_time())
    proved require leaves_time

    keeps_roll = tx.keeps_rule(
      "a vote keeps the roll that it opened with",
      change.votes_keep_their_roll(tx.members),
    )
    proved require keeps_roll

    has_waited = tx.keeps_rule(
      "no vote ends early while a member who may vote hasn't",
      change.closings_wait_for_everyone(tx.members),
    )
    proved require has_waited

    heeds_quorum = tx.keeps_rule(
      "ballots are counted just if they reach the quorum",
      change.closings_heed_the_quorum(),
    )
    proved require heeds_quorum

    is_signed = tx.keeps_rule(
      "a result says who closed the budget, and when",
      change.closings_say_who_and_when(),
    )
    proved require is_signed

    keeps_proposers = tx.keeps_rule(
      "a budget keeps its proposers' names from the opening of its vote",
      change.openings_keep_names(),
    )
    proved require keeps_proposers

    keeps_names =
      tx.keeps_rule("a closed budget keeps the names of its day", change.closings_keep_names())
    proved require keeps_names

    is_fixed = tx.keeps_rule(
      "no line or amendment changes once voting opens",
      change.leaves_the_question_alone(),
    )
    proved require is_fixed

    keeps_heading = tx.keeps_rule(
      "no title or introduction changes once voting opens",
      change.leaves_the_heading_alone(),
    )
    proved require keeps_heading

    in_time = tx.keeps_rule(
      "a ballot is only cast or changed while voting is open",
      change.ballots_are_in_time(),
    )
    proved require in_time

    in_debate = tx.keeps_rule("no remark changes once voting ends", change.remarks_are_in_time())
    proved require in_debate

    may_remind = tx.keeps_rule(
      "only a treasurer reminds, and only a voter in an open vote",
      change.reminders_are_permitted(tx.members),
    )
    proved require may_remind

    is_spaced = tx.keeps_rule(
      "nobody is reminded of one vote twice within 24 hours",
      change.reminders_are_a_day_apart(),
    )
    proved require is_spaced

    // This one is written here because it has to look inside the ballots (main.stet).
    is_complete = ballots.all_changes(before.ballots, (key, _, new_row) => {
      stored = new_row else return true
      ballot = stored.read(private_rows.read_as(stored.owner)) else return false
      ballot.answers.map(answer => answer.number) == after.amendments_to(key.0).keys()
    })

    answers_all = tx.keeps_rule("a ballot answers every amendment", is_complete)
    proved require answers_all
  }

  // These are true of all the rows, and a release tests them on the rows that it starts with.
  fn invariants(before: State, after: State, edit checks: saved_state.Checks) {
    has_lines = checks.keeps_rule(
      "an amendment's lines are in its budget",
      invariants.lines_exist(before, after),
    )
    proved require has_lines

    is_sound = checks.keeps_rule(
      "a result follows from its budget's lines, amendments and ballots",
      invariants.results_are_sound(before, after),
    )
    proved require is_sound

    checks.guard_rule(
      "a count has three ballots or more, and omits none",
      invariants.counts_are_whole(before, after),
    )
  }
}
