// Ending the vote, at its deadline or by the treasurer's hand, and saving the result.
import calls
import server/backend { Tx }
import ./access
import ./announcements
import ./rows { Budget, Closing, Ending, Poll }
import ./settlement { Fund, Motion, Settlement }
import ./state { State }

// The server runs this when a deadline comes, or when it next starts if it was down then.
pub fn at_deadline(edit db: State, edit tx: Tx, id: Str) {
  budget = db.budgets.get(id) else panic("a row that's due is there")
  if budget.stage is :voting(poll) and poll.closes_at <= tx.now {
    closing = Closing { at: poll.closes_at, by: none, ending: ending_of(db, id, poll) }
    close(edit db, edit tx, id, budget, closing)
  }
}

// Nobody knows the totals yet, so a treasurer can't pick a moment that suits them.
export mutation close_early(edit db: State, edit tx: Tx, id: Text) {
  budget = access.permit(db, tx, id, :close_early)
  :voting(poll) = budget.stage else panic("only an open vote can be closed")
  if db.ballots.count_under(id) < poll.quorum {
    fail calls.invalid("Voting can't close early until {poll.quorum} ballots have been cast.")
  }

  closing = Closing { at: tx.now, by: tx.user_id, ending: ending_of(db, id, poll) }
  close(edit db, edit tx, id, budget, closing)
}

// Closes a budget that nobody wants to amend, which leaves nothing to vote on.
export mutation close_unamended(edit db: State, edit tx: Tx, id: Text) {
  budget = access.permit(db, tx, id, :close_unamended)
  if not db.amendments_to(id).is_empty() {
    fail calls.invalid("An amendment has been proposed, so there has to be a vote.")
  }

  closing = Closing { at: tx.now, by: tx.user_id, ending: :no_amendments }
  close(edit db, edit tx, id, budget, closing)
}

fn close(edit db: State, edit tx: Tx, id: Str, budget: Budget, closing: Closing) {
  db.budgets.put(id, Budget { ..budget, stage: :closed(closing) })
  announcements.announce(edit tx, id, :closed)
}

fn ending_of(db: State, id: Str, poll: Poll) -> Ending {
  // Too few ballots are never counted, since their totals would give them away.
  claim (result is :counted(_)) == (db.ballots.count_under(id) >= poll.quorum)

  if db.ballots.count_under(id) < poll.quorum { return :no_quorum(poll.quorum) }
  :counted(count(db, id))
}

fn count(db: State, id: Str) -> Settlement {
  ballots = db.ballots.all().under(id).values()
  motions = db.amendments_to(id).map((number, amendment) => Motion {
    number,
    from_id: amendment.from_id,
    to_id: amendment.to_id,
    sum: amendment.sum,
    yes: access.tally(ballots, number, is_yes: true),
    no: access.tally(ballots, number, is_yes: false),
  })

  var funds = Map<Text, Fund>()
  for line_id, line in db.lines_of(id) {
    funds[line_id] = Fund { amount: line.amount, restricted: line.restricted() }
  }

  settlement.settle(funds, motions)
}
