// Reminding members to vote. Nothing here looks at the ballots: someone who has voted is listed,
// dated and counted like anyone else, or a treasurer could tick one name and learn whether they
// had. Their mail is dropped on its way out (letters.stet).
import calls
import fields
import server/backend { Now, Request, Staff, Tx, User }
import server/members { Members }
import ./access
import ./account { name_of }
import ./letters
import ./roles { Role }
import ./state { database, Reminders, State }

const time_between = 24h

fn is_due(reminded_at: Moment?, now: Moment) -> Bool {
  reminded_at is not some(last) or now - last >= time_between
}

// `is_due` says that they can be reminded now. Two members can have one name, hence the address.
pub data Voter { key id: Text, name: Text, email: Text, reminded_at: Moment?, is_due: Bool }

pub Voter is fields.Fields

// Everyone who may vote, or nobody unless the vote is open.
export query list(staff: Staff, request: Request, now: Now, budget_id: Text) -> List<Voter> {
  people = database.members()
  database.read(request, db => voters_of(User.of_staff(staff), db, people.value, now, budget_id))
}

pub fn voters_of(
  user: User,
  db: State,
  people: Members,
  now: Moment,
  budget_id: Str,
) -> List<Voter> {
  phase = access.phase_of(access.budget(db, user, budget_id), now)
  if not access.allowed(user.role, phase).has(:remind) { return [] }

  people.list().items.filter(roles.is_on_roll).map(person => {
    reminded_at = db.reminders.get((budget_id, person.id))
    Voter {
      id: person.id,
      name: name_of(db, person.id),
      email: person.name,
      reminded_at,
      is_due: is_due(reminded_at, now),
    }
  })
}

// Returns how many were reminded. A list may be out of date, so this skips anyone who can't be.
export mutation send(edit db: State, edit tx: Tx, budget_id: Text, member_ids: List<Text>) -> Int {
  spec is_open =
    (old db).budgets.row(budget_id)?.stage is some(:voting(poll)) and old tx.now < poll.closes_at
  claim succeeds == (old tx.role >= Role.treasurer.rank() and is_open and not member_ids.is_empty())

  // It changes no ballot, deadline, quorum or result, and no account.
  claim identical(db, State { ..old db, reminders: db.reminders })
  claim identical(tx.members, (old tx).members)

  // Just those who are named and may be reminded get a letter, one each, and that's the number.
  claim before letters.remind(_, about, id) {
    about == budget_id
      and member_ids.has(id)
      and may_be_reminded((old tx).members, id, (old db).reminders.row((about, id)), old tx.now)
      and not letters.remind(member_id: id) called
  }

  claim if succeeds {
    letters.remind.calls.size == result and every id: Text {
      last = (old db).reminders.row((budget_id, id))
      is_reminded = member_ids.has(id) and may_be_reminded((old tx).members, id, last, old tx.now)
      db.reminders.row((budget_id, id)) == if is_reminded { some(old tx.now) } else { last }
    }
  }

  claim if succeeds {
    every id in member_ids {
      if may_be_reminded(
        (old tx).members,
        id,
        (old db).reminders.row((budget_id, id)),
        old tx.now,
      ) {
        letters.remind(member_id: id) called
      }
    }
  }

  _ = access.permit(db, tx, budget_id, :remind)
  if member_ids.is_empty() { fail calls.invalid("Tick at least one member.") }

  reminded = record(edit db.reminders, tx.members, tx.now, budget_id, member_ids)
  for id in reminded { letters.remind(edit tx, budget_id, id) }
  reminded.size
}

// Returns those whom it didn't skip.
fn record(
  edit saved: Reminders,
  people: Members,
  now: Moment,
  budget_id: Str,
  member_ids: [Text],
) -> List<Text> {
  claim result.all_distinct(id => id)
  claim every id: Text {
    result.has(id)
      == (member_ids.has(id) and may_be_reminded(people, id, (old saved).row((budget_id, id)), now))
  }

  claim every key: (Text, Text) {
    saved.row(key)
      == if key.0 == budget_id and result.has(key.1) { some(now) } else { (old saved).row(key) }
  }

  var reminded = List<Text>()
  for id in member_ids {
    person = people.get(id) else continue
    if roles.is_on_roll(person) and is_due(saved.get((budget_id, id)), now) {
      saved.put((budget_id, id), now)
      reminded.push(id)
    }
  }

  reminded
}

spec fn may_be_reminded(people: Members, id: Str, reminded_at: Moment?, now: Moment) -> Bool {
  people.get(id) is some(person)
    and person.role >= Role.member.rank()
    and not person.disabled
    and (reminded_at is not some(last) or now - last >= 24h)
}
