// A budget as a whole: starting it, describing it and publishing it.
import calls { Edit, Seen }
import codec
import sha256
import server/backend { Now, Staff, Tx, User }
import ../share/money { Usd }
import ./access { Action, Phase }
import ./letters
import ./names
import ./rows { Budget, Closing, Poll, Prose, Title }
import ./state { State }

pub data Heading { title: Title, introduction: Prose }

pub data Overview {
  key id: Text,
  heading: Heading,
  phase: Phase,
  allowed: List<Action>,
  poll: Poll?,  // while the vote is on
  closed: Closed?,
  line_count: Int,
  amendment_count: Int,
  ballot_count: Int,
  has_voted: Bool,
  total: Usd,
  restricted: Usd,
  fingerprint: Text?,  // for a treasurer, until voting opens
}

// `by` is the name of the treasurer who closed it, or none if the deadline did.
pub data Closed { at: Moment, by: Text?, outcome: Outcome }

pub type Outcome =
  | no_amendments
  | no_quorum(quorum: Int)
  | counted(applied: Int, left_out: Int, defeated: Int)

fn closed_of(db: State, budget: Budget, closing: Closing) -> Closed {
  outcome: Outcome = match closing.ending {
    :no_amendments => :no_amendments
    :no_quorum(quorum) => :no_quorum(quorum)
    :counted(settled) => :counted(
      applied: settled.decisions.count(it => it.verdict is :applied),
      left_out: settled.decisions.count(it => it.verdict is :would_overdraw(_) | :shut_out),
      defeated: settled.decisions.count(it => it.verdict is :defeated),
    )
  }

  Closed { at: closing.at, by: closing.by.map(id => names.in_budget(db, budget, id)), outcome }
}

fn heading_of(budget: Budget) -> Heading {
  Heading { title: budget.title, introduction: budget.introduction }
}

// An amendment that has been withdrawn counts too.
fn was_amended(db: State, id: Str) -> Bool { db.amendments.count_under(id) > 0 }

// This changes whenever a line or an amendment does, even if the totals don't.
fn fingerprint_of(db: State, id: Str) -> Text {
  codec.hex(sha256.sha256("{db.lines_of(id)} {db.amendments_to(id)}"))
}

fn overview_of(db: State, user: User, now: Moment, id: Str, budget: Budget) -> Overview {
  (phase, lines) = (access.phase_of(budget, now), db.lines_of(id).values())
  var allowed = access.allowed(user.role, phase)
  if was_amended(db, id) { allowed.retain(action => action is not :delete) }
  Overview {
    id,
    heading: heading_of(budget),
    phase,
    allowed,
    poll: if budget.stage is :voting(poll) { poll } else { none },
    closed: if budget.stage is :closed(closing) { closed_of(db, budget, closing) } else { none },
    line_count: lines.size,
    amendment_count: db.amendments_to(id).size,
    ballot_count: db.ballots.count_under(id),
    has_voted: db.ballots.has((id, user.id)),
    total: lines.sum(line => line.amount),
    restricted: lines.sum(line => line.restricted()),
    fingerprint: if allowed.has(:revise) { fingerprint_of(db, id) } else { none },
  }
}

// For an action that fixes or destroys the draft for good. Returns the budget if the caller may
// take it, and the heading, the lines and the amendments are still as they saw them.
pub fn permit_as_seen(
  db: State,
  user: User,
  tx: Tx,
  seen: Seen<Overview>,
  action: Action,
) -> Budget {
  budget = access.permit(db, tx, seen.value.id, action)
  seen.check_unchanged(overview_of(db, user, tx.now, seen.value.id, budget))
  budget
}

export query list(user: User, db: State, now: Now) -> List<Overview> {
  access.budgets(db, user).map(((id, budget)) => overview_of(db, user, now, id, budget))
}

export query overview(user: User, db: State, now: Now, id: Text) -> Overview {
  overview_of(db, user, now, id, access.budget(db, user, id))
}

// Returns the new budget's id.
export mutation start(_: Staff, edit db: State, edit tx: Tx, title: Title) -> Text {
  id = tx.new_id()
  db.budgets.insert(id, Budget { title, introduction: "", stage: :drafting })
  id
}

export mutation describe(edit db: State, edit tx: Tx, id: Text, change: Edit<Heading>) -> Heading {
  budget = access.permit(db, tx, id, :revise)
  heading = change.over(heading_of(budget))
  db.budgets.put(id, Budget { ..budget, title: heading.title, introduction: heading.introduction })
  heading
}

// Shows the draft to the members, who can then propose amendments.
export mutation publish(edit db: State, edit tx: Tx, id: Text) {
  budget = access.permit(db, tx, id, :publish)
  if db.lines.count_under(id) < 2 {
    fail calls.invalid("Enter at least two lines first, so that money has somewhere to move.")
  }

  db.budgets.put(id, Budget { ..budget, stage: :proposing })
  letters.announce(edit tx, id, :published)
}

export mutation delete(user: User, edit db: State, edit tx: Tx, seen: Seen<Overview>) {
  id = seen.value.id
  _ = permit_as_seen(db, user, tx, seen, :delete)
  if was_amended(db, id) {
    fail calls.invalid("Members have proposed amendments to this budget, so it can't be deleted.")
  }

  for line_id in db.lines_of(id).keys() {
    invariant every key: (Text, Text) {
      (key.0 == id and db.lines.row(key) is none)
        or identical(db.lines.row(key), (old db).lines.row(key))
    }

    db.lines.remove((id, line_id))
  }

  db.budgets.remove(id)
}
