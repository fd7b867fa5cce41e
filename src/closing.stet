// Ending the vote, at its deadline or by the treasurer's hand, and saving the result.
import calls { Seen }
import server/backend { Staff, Tx, User }
import server/jobs
import server/private_rows { Private }
import ./access
import ./audit
import ./budgets { Overview }
import ./letters
import ./names
import ./roles { Role }
import ./roll
import ./rows { Amendment, Ballot, Budget, Closing, Ending, Line, Poll }
import ./settlement { Fund, Motion, Settlement }
import ./state { State }

// The server runs this when a deadline comes, or when it next starts if it was down then.
pub fn at_deadline(edit db: State, edit tx: Tx, id: Str) {
  spec is_due = poll_of(old db, id) is some(poll) and poll.closes_at <= old tx.now
  claim if is_due { succeeds and has_closed(db, id) and letters.announce called }

  // A tally gets into no other row, and no mail.
  claim changes_only_budget(old db, db, id)
  claim letters.announce.calls.size <= 1
  claim before letters.announce(_, about, news) { about == id and news is :closed }
  claim never uses jobs.Queue.add except [letters.announce]

  budget = db.budgets.get(id) else panic("a row that's due is there")
  if budget.stage is :voting(poll) and poll.closes_at <= tx.now {
    closing = Closing { at: poll.closes_at, by: none, ending: ending_of(db, id, poll) }
    close(edit db, edit tx, id, budget, closing)
  }
}

export mutation close_early(_: Staff, edit db: State, edit tx: Tx, id: Text) {
  spec voters =
    (old tx).members.list().items.filter(it => it.role >= Role.member.rank() and not it.disabled)
  spec may_close = old tx.role >= Role.treasurer.rank()
    and poll_of(old db, id) is some(poll)
    and old tx.now < poll.closes_at
    and (old db).ballots.count_under(id) >= poll.quorum
    and (old db).ballots.count_under(id) >= max(voters.size, poll.opening_roll)
    and every voter in voters { (old db).ballots.row((id, voter.id)) is not none }
  claim if may_close { succeeds and has_closed(db, id) and letters.announce called } else { fails }

  // A tally gets into no other row, and no mail.
  claim changes_only_budget(old db, db, id)
  claim letters.announce.calls.size <= 1
  claim before letters.announce(_, about, news) { about == id and news is :closed }
  claim never uses jobs.Queue.add except [letters.announce]

  budget = access.permit(db, tx, id, :close_early)
  :voting(poll) = budget.stage else panic("only an open vote can be closed")
  if roll.reason_to_wait(db, tx.members, id, poll) is some(reason) { fail calls.invalid(reason) }

  closing = Closing { at: tx.now, by: tx.user_id, ending: ending_of(db, id, poll) }
  close(edit db, edit tx, id, budget, closing)
}

// Closes a budget that nobody wants to amend, which leaves nothing to vote on.
export mutation close_unamended(user: User, edit db: State, edit tx: Tx, seen: Seen<Overview>) {
  id = seen.value.id
  budget = budgets.permit_as_seen(db, user, tx, seen, :close_unamended)
  if not db.amendments_to(id).is_empty() {
    fail calls.invalid("An amendment has been proposed, so there has to be a vote.")
  }

  closing = Closing { at: tx.now, by: tx.user_id, ending: :no_amendments }
  close(edit db, edit tx, id, budget, closing)
}

fn close(edit db: State, edit tx: Tx, id: Str, budget: Budget, closing: Closing) {
  with_names = Closing { ..closing, names: names.of(db, db.ids_on_record(id, closing.by)) }
  db.budgets.put(id, Budget { ..budget, stage: :closed(with_names) })
  letters.announce(edit tx, id, :closed)
}

fn ending_of(db: State, id: Str, poll: Poll) -> Ending fails nothing {
  // Too few ballots are never counted, since their totals would give them away.
  claim (result is :counted(_)) == (db.ballots.count_under(id) >= poll.quorum)
  claim before count(_, _, _) { db.ballots.count_under(id) >= poll.quorum }
  claim audit.is_sound(db, id, result)

  if db.ballots.count_under(id) < poll.quorum { return :no_quorum(poll.quorum) }
  :counted(count(db.lines_of(id), db.amendments_to(id), db.ballots_on(id)))
}

fn count(
  lines: Map<Text, Line>,
  amendments: Map<Int, Amendment>,
  ballots: [Private<Ballot>],
) -> Settlement {
  claim audit.is_settlement_of(lines, amendments, ballots, result)

  motions = amendments.map((number, amendment) => motion_of(number, amendment, ballots))
  funds = funds_of(lines)
  settled = settlement.settle(funds, motions)

  // The decisions are these motions in another order, so they keep their totals.
  prove every motion in motions { audit.has_right_totals(ballots, motion) }
  prove every decision in settled.decisions { motions.has(decision.motion) }
  prove every decision in settled.decisions { audit.has_right_totals(ballots, decision.motion) }

  // No two have the same number, so that order is strict.
  prove motions.all_distinct(motion => motion.number)
  proof permutation_distinct(
    settled.decisions.map(decision => decision.motion),
    motions,
    motion => motion.number,
  )
  prove audit.goes_by_support(settled.decisions)
  prove audit.has_fair_verdicts(lines, settled.decisions)

  // Each has its amendment's lines and marks, so no two alternatives were applied.
  prove every decision in settled.decisions {
    amendments.get(decision.motion.number) is some(amendment)
      and audit.is_about(decision.motion, decision.motion.number, amendment)
  }

  prove audit.keeps_alternatives_apart(amendments, settled.decisions)
  settled
}

fn motion_of(number: Int, amendment: Amendment, ballots: [Private<Ballot>]) -> Motion {
  claim audit.is_about(result, number, amendment) and audit.has_right_totals(ballots, result)

  Motion {
    number,
    from_id: amendment.from_id,
    to_id: amendment.to_id,
    sum: amendment.sum,
    yes: access.tally(ballots, number, is_yes: true),
    no: access.tally(ballots, number, is_yes: false),
    marks: amendment.marks,
  }
}

fn funds_of(lines: Map<Text, Line>) -> Map<Text, Fund> {
  claim result.values().sum(fund => fund.amount) == lines.values().sum(line => line.amount)
  claim every id, line in lines {
    result.get(id) is some(fund)
      and fund.amount == line.amount
      and fund.restricted == line.restricted()
  }

  claim every id, _ in result { lines.has(id) }

  var funds = Map<Text, Fund>()
  for id, line in lines {
    invariant every done, fund in funds {
      not _rest.has(done)
        and lines.get(done) is some(source)
        and fund.amount == source.amount
        and fund.restricted == source.restricted()
    }

    invariant every other, _ in lines { _rest.has(other) or funds.has(other) }

    funds[id] = Fund { amount: line.amount, restricted: line.restricted() }
  }

  funds
}

// ## What the claims mean

spec fn poll_of(db: State, id: Str) -> Poll? {
  if db.budgets.row(id)?.stage is some(:voting(poll)) { poll } else { none }
}

spec fn has_closed(db: State, id: Str) -> Bool { db.budgets.row(id)?.stage is some(:closed(_)) }

// `State.rules` says what that row becomes, so there's nowhere else to put a tally.
spec fn changes_only_budget(before: State, after: State, id: Str) -> Bool {
  identical(after, State { ..before, budgets: after.budgets }) and every other: Text {
    other == id or identical(after.budgets.row(other), before.budgets.row(other))
  }
}
