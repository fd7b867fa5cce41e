// How the saved rows may change, for `State.rules`. The mutations don't call any of this, so that a
// slip in one isn't repeated in the other.
import server/members { Member, Members }
import ../share/disguises
import ./roles { Role }
import ./rows { Budget, Names }
import ./state { State }

// A job's change has "" for its user, and a rank of 0.
pub data Change { before: read State, after: read State, user_id: Text, rank: Int, now: Moment }

fn Change.is_by(self, role: Role) -> Bool { @rank >= role.rank() }

// ## Names

pub fn Change.names_are_own(self) -> Bool {
  @is_by(:treasurer) or @after.names.all_changes(@before.names, (id, _, _) => id == @user_id)
}

// A name that an earlier release saved may stay.
pub fn Change.new_names_are_undisguised(self) -> Bool {
  people = @after.names.all_changes(@before.names, (_, old_name, new_name) => {
    name = new_name else return true
    old_name == name or disguises.in_name(name) is none
  })

  people and @after.lines.all_changes(@before.lines, (_, old_row, new_row) => {
    line = new_row else return true
    old_row?.name == line.name or disguises.in_name(line.name) is none
  })
}

// An amendment is worded with its lines' names, so renaming one would change it for its proposer.
pub fn Change.keeps_amended_names(self) -> Bool {
  @after.lines.all_changes(@before.lines, (key, old_row, new_row) => {
    (some(was), some(line)) = (old_row, new_row) else return true
    line.name == was.name or @after.amendment_naming(key.0, key.1) is none
  })
}

pub fn Change.openings_keep_names(self) -> Bool {
  @after.budgets.all_changes(@before.budgets, (id, old_row, new_row) => {
    budget = new_row else return true
    was = old_row else return budget.proposer_names.is_empty()
    if was.stage is :proposing and budget.stage is :voting(_) {
      are_names_of(@before, budget.proposer_names, @before.proposer_ids(id))
    } else {
      budget.proposer_names == was.proposer_names
    }
  })
}

pub fn Change.closings_keep_names(self) -> Bool {
  @after.budgets.all_changes(@before.budgets, (id, _, new_row) => {
    some(:closed(closing)) = new_row?.stage else return true
    are_names_of(@before, closing.names, @before.ids_on_record(id, closing.by))
  })
}

// It has each of these people's present names, and nobody else's.
fn are_names_of(db: State, kept: Names, user_ids: [Text]) -> Bool {
  wanted = Set.of(user_ids)
  user_ids.all(id => kept.get(id) == db.names.get(id)) and kept.all((id, _) => wanted.has(id))
}

// ## A budget and its stages

pub fn Change.drafts_are_treasurers(self) -> Bool {
  budgets = @after.budgets.all_changes(@before.budgets, (_, old_row, new_row) => {
    @is_by(:treasurer) or closes_at_deadline(old_row, new_row, @now)
  })

  budgets and @after.lines.all_changes(@before.lines, (_, _, _) => @is_by(:treasurer))
}

fn closes_at_deadline(old_budget: Budget?, new_budget: Budget?, now: Moment) -> Bool {
  old_budget?.stage is some(:voting(poll))
    and new_budget?.stage is some(:closed(_))
    and now >= poll.closes_at
}

pub fn Change.budgets_go_forward(self) -> Bool {
  @after.budgets.all_changes(
    @before.budgets,
    (_, old_row, new_row) => goes_forward(old_row, new_row, @now),
  )
}

// A budget is none before it's started, and after it's deleted.
fn goes_forward(old_budget: Budget?, new_budget: Budget?, now: Moment) -> Bool {
  match (old_budget?.stage, new_budget?.stage) {
    (none, some(:drafting)) => true
    (some(:drafting), none | some(:drafting | :proposing)) => true
    (some(:proposing), none | some(:proposing | :voting(_))) => true
    (some(:voting(was)), some(:voting(poll))) =>
      now < was.closes_at and poll.closes_at >= was.closes_at and poll.quorum == was.quorum
    (some(:proposing), some(:closed(closing))) => closing.ending is :no_amendments
    (some(:voting(was)), some(:closed(closing))) =>
      closing.ending is :counted(_) or now >= was.closes_at
    else => false
  }
}

// Otherwise a treasurer could be rid of the members' amendments by starting over.
pub fn Change.keeps_amended_budgets(self) -> Bool {
  @after.budgets.all_changes(@before.budgets, (id, _, new_row) => {
    new_row is not none or @before.amendments.count_under(id) == 0
  })
}

// ## Amendments and their marks

pub fn Change.amendments_are_own(self) -> Bool {
  @after.amendments.all_changes(@before.amendments, (_, old_row, new_row) => {
    @is_by(:member)
      and new_row?.proposer_id == @user_id
      and (old_row is none or old_row?.proposer_id == @user_id)
  })
}

// An old mark may stay, whatever has become of the amendment that it names.
pub fn Change.new_marks_qualify(self) -> Bool {
  @after.amendments.all_changes(@before.amendments, (key, old_row, new_row) => {
    amendment = new_row else return true
    amendment.marks.all(mark => {
      if old_row is some(was) and was.marks.has(mark) { return true }
      other = @before.amendments.get((key.0, mark)) else return false
      mark != key.1
        and not other.is_withdrawn
        and (other.from_id == amendment.from_id or other.to_id == amendment.to_id)
    })
  })
}

// An amendment's row is never removed, so without this one member could slow every screen for good.
pub fn Change.amendments_are_rationed(self) -> Bool {
  @after.amendments.all_changes(@before.amendments, (key, old_row, _) => {
    old_row is not none or @after.amendments.count_by(it => it.proposers, (key.0, @user_id)) <= 50
  })
}

// ## Remarks

pub fn Change.remarks_are_own(self) -> Bool {
  @after.remarks.all_changes(@before.remarks, (key, _, _) => @is_by(:member) and key.2 == @user_id)
}

pub fn Change.remarks_are_in_time(self) -> Bool {
  @after.remarks.all_changes(@before.remarks, (key, _, _) => {
    is_debate_open(@before, key.0, @now) and is_debate_open(@after, key.0, @now)
  })
}

fn is_debate_open(db: State, budget_id: Str, now: Moment) -> Bool {
  db.budgets.get(budget_id)?.stage is some(:proposing) or is_voting_open(db, budget_id, now)
}

// ## Opening the vote, and what that fixes

// A deadline is chosen to the minute, so the hours run from the start of the opening's minute.
pub fn Change.openings_leave_time(self) -> Bool {
  @after.budgets.all_changes(@before.budgets, (_, old_row, new_row) => {
    some(:voting(poll)) = new_row?.stage else return true
    old_row?.stage is some(:voting(_)) or poll.closes_at >= @now.round_down(1m) + 48h
  })
}

// `people` are the accounts as the change leaves them.
pub fn Change.votes_keep_their_roll(self, people: Members) -> Bool {
  @after.budgets.all_changes(@before.budgets, (_, old_row, new_row) => {
    some(:voting(poll)) = new_row?.stage else return true
    if old_row?.stage is some(:voting(was)) { return poll.opening_roll == was.opening_roll }
    poll.opening_roll == people.list().items.count(may_vote)
  })
}

fn may_vote(person: Member) -> Bool { person.role >= Role.member.rank() and not person.disabled }

pub fn Change.leaves_the_question_alone(self) -> Bool {
  lines = @after.lines.all_changes(@before.lines, (key, _, _) => @precedes_the_vote(key.0))
  amendments =
    @after.amendments.all_changes(@before.amendments, (key, _, _) => @precedes_the_vote(key.0))

  lines and amendments
}

pub fn Change.leaves_the_heading_alone(self) -> Bool {
  @after.budgets.all_changes(@before.budgets, (id, old_row, new_row) => {
    @precedes_the_vote(id)
      or (old_row?.title == new_row?.title and old_row?.introduction == new_row?.introduction)
  })
}

// The change that opens voting doesn't precede it, so that can't slip in an edit.
fn Change.precedes_the_vote(self, budget_id: Str) -> Bool {
  not has_voting_begun(@before, budget_id) and not has_voting_begun(@after, budget_id)
}

fn has_voting_begun(db: State, budget_id: Str) -> Bool {
  db.budgets.get(budget_id) is some(budget) and budget.stage is not (:drafting | :proposing)
}

// ## Ballots

pub fn Change.ballots_are_own(self) -> Bool {
  @after.ballots.all_changes(@before.ballots, (key, _, new_row) => {
    @is_by(:member) and key.1 == @user_id and new_row?.owner == @user_id
  })
}

pub fn Change.ballots_are_in_time(self) -> Bool {
  @after.ballots.all_changes(@before.ballots, (key, _, _) => {
    is_voting_open(@before, key.0, @now) and is_voting_open(@after, key.0, @now)
  })
}

fn is_voting_open(db: State, budget_id: Str, now: Moment) -> Bool {
  db.budgets.get(budget_id)?.stage is some(:voting(poll)) and now < poll.closes_at
}

// ## Reminders

// `people` are the accounts as the change leaves them.
pub fn Change.reminders_are_permitted(self, people: Members) -> Bool {
  @after.reminders.all_changes(@before.reminders, (key, _, _) => {
    @is_by(:treasurer)
      and is_voting_open(@before, key.0, @now)
      and people.get(key.1) is some(person)
      and may_vote(person)
  })
}

// A reminder can't be backdated or forgotten either, since that would let the next come sooner.
pub fn Change.reminders_are_a_day_apart(self) -> Bool {
  @after.reminders.all_changes(@before.reminders, (_, old_row, new_row) => {
    new_row == @now and (old_row is not some(last) or @now - last >= 24h)
  })
}

// ## Closing

pub fn Change.closings_wait_for_everyone(self, people: Members) -> Bool {
  @after.budgets.all_changes(@before.budgets, (id, old_row, new_row) => {
    some(:voting(poll)) = old_row?.stage else return true
    if new_row?.stage is some(:voting(_)) or @now >= poll.closes_at { return true }
    @before.ballots.count_under(id) >= poll.opening_roll
      and people.list().items.all(it => not may_vote(it) or @before.ballots.has((id, it.id)))
  })
}

// The ballots are counted just if they reach the quorum that was set for this vote.
pub fn Change.closings_heed_the_quorum(self) -> Bool {
  @after.budgets.all_changes(@before.budgets, (id, old_row, new_row) => {
    (some(:voting(poll)), some(:closed(closing))) =
      (old_row?.stage, new_row?.stage) else return true
    if @before.ballots.count_under(id) >= poll.quorum {
      closing.ending is :counted(_)
    } else {
      closing.ending is :no_quorum(quorum) and quorum == poll.quorum
    }
  })
}

pub fn Change.closings_say_who_and_when(self) -> Bool {
  @after.budgets.all_changes(@before.budgets, (_, old_row, new_row) => {
    some(:closed(closing)) = new_row?.stage else return true
    if old_row?.stage is some(:voting(poll)) and @now >= poll.closes_at {
      closing.by is none and closing.at == poll.closes_at
    } else {
      closing.by == @user_id and closing.at == @now
    }
  })
}
