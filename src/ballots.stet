// A member's own ballot.
import calls { Seen }
import server/backend { Tx, User }
import server/private_rows { Private }
import ./access
import ./roles { Role }
import ./rows { Answer, Ballot }
import ./state { State }

// This is empty if the user hasn't voted.
export query mine(user: User, db: State, budget_id: Text) -> List<Answer> {
  claim if succeeds {
    match db.ballots.row((budget_id, user.id)) {
      some(stored) => access.own_ballot(user, stored)?.answers == result
      none => result.is_empty()
    }
  }

  _ = access.budget(db, user, budget_id)
  own_answers(db, user, budget_id)
}

// Casts a ballot, or replaces the earlier one. `previous` is the one that the voter had on their
// screen, so that a call which arrives late can't undo a newer ballot.
export mutation cast(
  user: User,
  edit db: State,
  edit tx: Tx,
  budget_id: Text,
  previous: Seen<List<Answer>>,
  answers: List<Answer>,
) {
  // A member's first ballot is accepted if it's complete and in time.
  spec is_open =
    (old db).budgets.row(budget_id)?.stage is some(:voting(poll)) and old tx.now < poll.closes_at
  spec is_complete =
    answers.map(answer => answer.number) == (old db).amendments_to(budget_id).keys()
  spec is_first = (old db).ballots.row((budget_id, user.id)) is none and previous.value.is_empty()
  claim if old tx.role >= Role.member.rank() and is_open and is_complete and is_first { succeeds }

  // What's saved is what the voter said.
  claim if succeeds {
    db.ballots.row((budget_id, user.id)) == Private(user.id, Ballot { answers })
  }

  _ = access.permit(db, tx, budget_id, :vote)
  previous.check_unchanged(
    own_answers(db, user, budget_id),
    message: "You've voted from somewhere else meanwhile. Check your answers, and press again.",
  )
  if answers.map(answer => answer.number) != db.amendments_to(budget_id).keys() {
    fail calls.invalid("Say yes or no to every amendment, once each.")
  }

  db.ballots.put((budget_id, user.id), Private(user.id, Ballot { answers }))
}

fn own_answers(db: State, user: User, budget_id: Str) -> List<Answer> {
  stored = db.ballots.get((budget_id, user.id)) else return []
  access.own_ballot(user, stored)?.answers else panic("a ballot is saved under its voter's id")
}
