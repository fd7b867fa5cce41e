// The lines of a budget's draft.
import calls { Edit, Seen }
import server/backend { Tx, User }
import ../share/disguises
import ../share/money { Amount, dollars }
import ./access
import ./names { as_seen, check_undisguised }
import ./rows { Line, Prose, Restriction, Title }
import ./state { State }

// Every screen shows a budget whole, so pasting a ledger by mistake mustn't swamp it.
const max_lines = 500

// What the treasurer enters for a line.
pub data Details { name: Title, note: Prose, amount: Amount, restriction: Restriction? }

pub data DraftLine { key id: Text, details: Details }

fn details_of(line: Line) -> Details {
  Details { name: line.name, note: line.note, amount: line.amount, restriction: line.restriction }
}

export query list(user: User, db: State, budget_id: Text) -> List<DraftLine> {
  _ = access.budget(db, user, budget_id)
  db.lines_of(budget_id).map((id, line) => DraftLine { id, details: details_of(line) })
}

export mutation add(edit db: State, edit tx: Tx, budget_id: Text, details: Details) {
  _ = access.permit(db, tx, budget_id, :revise)
  insert(edit db, budget_id, tx.new_id(), details)
}

// If one of them is refused, none is added.
export mutation add_all(edit db: State, edit tx: Tx, budget_id: Text, many: List<Details>) {
  _ = access.permit(db, tx, budget_id, :revise)
  for details in many {
    invariant every key: (Text, Text) {
      if (old db).lines.row(key) is not none { db.lines.row(key) is not none }
    }

    invariant every key: (Text, Text) {
      if db.lines.row(key) is some(line) {
        (old db).lines.row(key)?.name == line.name or disguises.in_name(line.name) is none
      }
    }

    insert(edit db, budget_id, tx.new_id(), details)
  }
}

export mutation update(
  edit db: State,
  edit tx: Tx,
  budget_id: Text,
  id: Text,
  change: Edit<Details>,
) -> Details {
  _ = access.permit(db, tx, budget_id, :revise)
  saved = db.lines.get((budget_id, id)) else fail calls.not_found("That line has been removed.")
  details = change.over(details_of(saved))
  if details.name != saved.name and db.amendment_naming(budget_id, id) is some(number) {
    fail calls.invalid(
      "Amendment {number} names this line, so its name can't change.",
      field: "name",
    )
  }

  db.lines.put((budget_id, id), checked(db, budget_id, id, details))
  details
}

export mutation remove(edit db: State, edit tx: Tx, budget_id: Text, seen: Seen<DraftLine>) {
  _ = access.permit(db, tx, budget_id, :revise)
  id = seen.value.id
  saved = db.lines.get((budget_id, id)) else return
  seen.check_unchanged(DraftLine { id, details: details_of(saved) })
  if db.amendment_naming(budget_id, id) is some(number) {
    fail calls.invalid("Amendment {number} names this line, so it can't be removed.")
  }

  db.lines.remove((budget_id, id))
}

fn insert(edit db: State, budget_id: Str, id: Str, details: Details) {
  db.lines.insert((budget_id, id), checked(db, budget_id, id, details))
}

// Returns the row to save, or says the first thing that's wrong with it.
fn checked(db: State, budget_id: Str, id: Str, details: Details) -> Line {
  Details { name, note, amount, restriction } = details
  if restriction is some(restricted) and restricted.amount > amount {
    fail calls.invalid("The restricted part can't be more than the line's {dollars(amount)}.")
  }

  draft = db.lines_of(budget_id)
  if draft.size >= max_lines and not draft.has(id) {
    fail calls.invalid("A budget can have up to {max_lines} lines.")
  }

  check_name(draft, id, name)
  Line { name, note, amount, restriction }
}

// A ballot calls each line by its name, so a voter has to be able to tell it from the others.
fn check_name(draft: Map<Text, Line>, id: Str, name: Str) {
  check_undisguised(name, draft.get(id)?.name)

  wanted = as_seen(name)
  if wanted.is_empty() {
    fail calls.invalid("Enter a name that can be seen.", field: "name")
  }

  for other_id, other in draft {
    if other_id != id and as_seen(other.name) == wanted {
      fail calls.invalid("There's already a line called {other.name}.", field: "name")
    }
  }
}
