// Opening the vote, and giving it more time.
import calls { Seen }
import server/backend { Tx, User }
import ./access
import ./budgets { Overview }
import ./letters
import ./names
import ./roll
import ./rows { Budget, Poll, Quorum }
import ./state { State }

const shortest_wait_hours = 48

// A vote can seldom be closed early, so a mistyped year would leave it open for good.
const longest_wait_days = 90

export mutation open(
  user: User,
  edit db: State,
  edit tx: Tx,
  seen: Seen<Overview>,
  closes_at: Moment,
  quorum: Quorum,
) {
  id = seen.value.id
  budget = budgets.permit_as_seen(db, user, tx, seen, :open_voting)
  if db.amendments_to(id).is_empty() { fail calls.invalid("There are no amendments to vote on.") }

  check_deadline(tx.now, closes_at)

  // The form has no seconds, so while the clock shows noon, noon in two days will do.
  if closes_at < tx.now.round_down(1m) + 1h * shortest_wait_hours {
    fail calls.invalid(
      "Choose a time at least {shortest_wait_hours} hours from now.",
      field: "closes_at",
    )
  }

  voter_count = roll.voter_count(tx.members)
  if quorum > voter_count {
    fail calls.invalid(
      "Only {voter_count.with_noun("member", "members")} can vote. Admit or invite more first.",
      field: "quorum",
    )
  }

  poll = Poll { closes_at, quorum, opening_roll: voter_count }
  proposer_names = names.of(db, db.proposer_ids(id))
  db.budgets.put(id, Budget { ..budget, stage: :voting(poll), proposer_names })
  letters.announce(edit tx, id, :voting_opened)
}

export mutation extend(edit db: State, edit tx: Tx, id: Text, closes_at: Moment) {
  budget = access.permit(db, tx, id, :extend)
  :voting(poll) = budget.stage else panic("only an open vote can be extended")
  if closes_at <= poll.closes_at {
    fail calls.invalid("Choose a time after the present deadline.", field: "closes_at")
  }

  check_deadline(tx.now, closes_at)
  db.budgets.put(id, Budget { ..budget, stage: :voting(Poll { ..poll, closes_at }) })
}

fn check_deadline(now: Moment, closes_at: Moment) {
  if closes_at <= now {
    fail calls.invalid("That time has already passed.", field: "closes_at")
  }

  if closes_at > now + 24h * longest_wait_days {
    fail calls.invalid("Choose a time in the next {longest_wait_days} days.", field: "closes_at")
  }
}
