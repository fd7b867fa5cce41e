// Members' proposals to move a sum from one line to another.
import calls { Edit, Seen }
import server/backend { Now, Tx, User }
import ../share/money { Sum, Usd, dollars }
import ./access
import ./alternatives
import ./names
import ./rows { Amendment, Line, Move, Reason }
import ./state { State }

// Everyone has to answer every amendment, so one person mustn't be able to flood the ballot.
const max_per_member = 10

// Those that are withdrawn keep their rows, so they need a limit too.
const max_with_withdrawn = 50

// What a member enters. `from_id` and `to_id` are lines, and `marks` are other amendments' numbers.
pub data Proposal { from_id: Text, to_id: Text, sum: Sum, reason: Reason, marks: List<Int> = [] }

pub data Numbered { key number: Int, proposal: Proposal }

pub data Listed {
  key number: Int,
  proposal: Proposal,
  proposer: Text,
  from_name: Text,
  to_name: Text,
  movable: Usd,             // what the line that it takes from has to give in the draft
  alternatives: List<Int>,  // by the marks that count, whichever side made them
  may_change: Bool,
}

fn proposal_of(amendment: Amendment) -> Proposal {
  Amendment { from_id, to_id, sum, reason, marks, .. } = amendment
  Proposal { from_id, to_id, sum, reason, marks }
}

pub fn numbered(number: Int, amendment: Amendment) -> Numbered {
  Numbered { number, proposal: proposal_of(amendment) }
}

export query list(user: User, db: State, now: Now, budget_id: Text) -> List<Listed> {
  claim if succeeds {
    every it in result {
      every other: Int {
        it.alternatives.has(other)
          == alternatives.are_alternatives(db.amendments_to(budget_id), it.number, other)
      }
    }
  }

  budget = access.budget(db, user, budget_id)
  phase = access.phase_of(budget, now)
  (lines, standing) = (db.lines_of(budget_id), db.amendments_to(budget_id))
  alternatives_by_number = alternatives.by_number(standing)
  standing.map((number, amendment) => Listed {
    number,
    proposal: proposal_of(amendment),
    proposer: names.of_proposer(db, budget, amendment.proposer_id),
    from_name: lines[amendment.from_id].name,
    to_name: lines[amendment.to_id].name,
    movable: lines[amendment.from_id].movable(),
    alternatives: alternatives.of(alternatives_by_number, number),
    may_change: access.may_change(user, phase, amendment),
  })
}

// Returns the amendment's number.
export mutation propose(edit db: State, edit tx: Tx, budget_id: Text, proposal: Proposal) -> Int {
  _ = access.permit(db, tx, budget_id, :propose)
  if db.amendments.count_by(it => it.proposers, (budget_id, tx.user_id)) >= max_with_withdrawn {
    fail calls.invalid(
      "You've proposed {max_with_withdrawn} amendments to this budget, counting those withdrawn, and can't add more."
    )
  }

  own_count = db.amendments_to(budget_id).count((_, other) => other.proposer_id == tx.user_id)
  if own_count >= max_per_member {
    fail calls.invalid("You can have {max_per_member} amendments at a time. Withdraw one first.")
  }

  number = db.amendments.count_under(budget_id) + 1
  db.amendments.insert((budget_id, number), checked(db, tx, budget_id, number, proposal))
  number
}

export mutation update(
  edit db: State,
  edit tx: Tx,
  budget_id: Text,
  number: Int,
  change: Edit<Proposal>,
) -> Proposal {
  proposal = change.over(proposal_of(access.own_amendment(db, tx, budget_id, number)))
  amendment = checked(db, tx, budget_id, number, proposal)
  db.amendments.put((budget_id, number), amendment)
  proposal_of(amendment)
}

export mutation withdraw(edit db: State, edit tx: Tx, budget_id: Text, seen: Seen<Numbered>) {
  number = seen.value.number
  saved = access.own_amendment(db, tx, budget_id, number)
  seen.check_unchanged(numbered(number, saved))
  db.amendments.put((budget_id, number), Amendment { ..saved, is_withdrawn: true })
}

// Returns the row to save, or says what's wrong with the proposal.
fn checked(db: State, tx: Tx, budget_id: Str, number: Int, proposal: Proposal) -> Amendment {
  Proposal { from_id, to_id, sum, reason, .. } = proposal
  source = db.lines.get((budget_id, from_id))
    else fail calls.invalid("That line isn't in the draft.", field: "from_id")
  if not db.lines.has((budget_id, to_id)) {
    fail calls.invalid("That line isn't in the draft.", field: "to_id")
  }

  if from_id == to_id {
    fail calls.invalid("Choose two different lines.", field: "to_id")
  }

  if sum > source.movable() { fail calls.invalid(why_too_much(source), field: "sum") }

  // If two members proposed the same move and both passed, the sum would move twice.
  (standing, move) = (db.amendments_to(budget_id), Move { from_id, to_id, sum })
  for other_number, other in standing {
    if other_number != number and other.move() == move {
      fail calls.invalid("Amendment {other_number} already proposes exactly that.")
    }
  }

  had: List<Int> = standing.get(number)?.marks else []
  marks = alternatives.checked_marks(standing, number, move, had, proposal.marks)
  Amendment { proposer_id: tx.user_id, from_id, to_id, sum, reason, marks }
}

fn why_too_much(line: Line) -> Text {
  limit = "{line.name} has only {dollars(line.movable())} to give."
  restriction = line.restriction else return limit
  "{limit} Its other {dollars(restriction.amount)} is restricted: {restriction.purpose}."
}
