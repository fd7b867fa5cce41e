import tasks
import server/scenarios { kill, start, wait }
import ./account { joined, signed_in }
import ./budgets { Outcome }
import ./congregation {
  Church, answers, voting_time, with_ballots, with_open_vote, with_published_draft,
}
import ./main { play }
import ./people
import ./voting
import ./ballots

with scenarios

// This is what `with_ballots` comes to.
const expected = Outcome.counted(applied: 2, left_out: 1, defeated: 1)

fn outcome_of(church: Church) -> Outcome? { church.overview(church.ann).closed?.outcome }

test "the ballots are counted at the deadline, and not before" {
  play(() => {
    church = with_ballots()
    wait(voting_time - 1m)
    expect outcome_of(church) is none
    wait(2m)
    expect outcome_of(church) == expected
    expect church.overview(church.ann).closed is some(closed) and closed.by is none
  })
}

test "a deadline that passes while the server is down is acted on when it starts" {
  play(() => {
    church = with_ballots()
    kill()
    wait(voting_time + 2h)
    start([])
    wait(5s)
    expect outcome_of(church) == expected
  })
}

test "a vote that has been extended stays open past its first deadline" {
  play(() => {
    church = with_ballots()
    church.tess.send(Server.voting.extend(church.id, Clock.now() + voting_time + 2h))
    wait(voting_time + 1h)
    church.vote(church.ann, "NNNN")
    expect outcome_of(church) is none
    wait(2h)
    expect outcome_of(church) is some(:counted(_, _, _))
  })
}

test "a treasurer can close early, but only once everyone has voted, and only once" {
  play(() => {
    church = with_open_vote()
    closing = Server.closing.close_early(church.id)
    for voter in [church.ann, church.bob] { church.vote(voter, "YNNN") }
    expect church.tess.send(closing) fails e
      and e.message == "Voting can't close early until 5 ballots have been cast. It needs 3 more."
    church.vote(church.cy, "YNNN")
    for voter in [church.tess, signed_in("admin")] { church.vote(voter, "NNNN") }
    expect church.ann.send(closing) fails e and e.kind is :forbidden
    church.tess.send(closing)
    expect outcome_of(church) == Outcome.counted(applied: 1, left_out: 0, defeated: 3)
    expect church.overview(church.ann).closed?.by == "Tess"
    expect church.tess.send(closing) fails e and e.message == "Voting has closed."
    expect church.vote(church.ann, "YYYY") fails e and e.message == "Voting has closed."
  })
}

test "with no quorum at the deadline, nothing is counted" {
  play(() => {
    church = with_open_vote()
    for voter in [church.ann, church.bob] { church.vote(voter, "YYYY") }
    wait(voting_time + 1h)
    expect outcome_of(church) == Outcome.no_quorum(3)
  })
}

test "a budget can be closed with no vote only if it has no amendments" {
  play(() => {
    church = with_published_draft()
    is_amended = each(true, false)
    if is_amended { _ = church.propose(church.ann, "Music", "Youth", 5) }
    closing = Server.closing.close_unamended(Seen.of(church.overview(church.tess)))
    expect church.ann.send(closing) fails e and e.kind is :forbidden
    if is_amended {
      expect church.tess.send(closing) fails e and e.message.contains("has to be a vote")
    } else {
      church.tess.send(closing)
      expect outcome_of(church) == Outcome.no_amendments
    }
  })
}

test "a ballot that races the closing is counted just if it's accepted" {
  play(() => {
    church = with_open_vote()
    for voter in [church.ann, church.bob, church.tess] { church.vote(voter, "YNNN") }
    for voter in [church.cy, signed_in("admin")] { church.vote(voter, "NNNN") }
    simulate(only: [], () => {
      replies = tasks.map_index(2, i => {
        call = if i == 0 {
          Server.ballots.cast(church.id, Seen.of(answers("YNNN")), answers("NNNN"))
        } else {
          Server.closing.close_early(church.id)
        }

        church.tess.post_call(call)
      })

      // Her change of mind defeats the first amendment.
      applied = if replies[0].status() == 200 { 0 } else { 1 }
      expect outcome_of(church) == Outcome.counted(applied, 0, 4 - applied)
    })
  })
}

test "a newcomer's admission that races the closing stops it, or comes too late for a vote" {
  play(() => {
    church = with_ballots()
    (admin, eve) = (signed_in("admin"), joined("eve"))
    church.vote(admin, "YYYN")
    racing = [
      Server.closing.close_early(church.id),
      Server.people.admit(people.id_of(admin, "eve")),
    ]
    simulate(only: [], () => {
      replies = tasks.map_index(2, i => admin.post_call(racing[i]))
      expect replies[1].status() == 200
      has_closed = replies[0].status() == 200
      expect has_closed or replies[0].contains("It needs 1 more.")
      expect (eve.post_call(church.first_ballot("NNNN")).status() == 200) == not has_closed
    })
  })
}

test "the result is saved whole, even if the server crashes or its disk fails" {
  set_time_limit(3m)
  play(() => {
    church = with_ballots()
    church.vote(signed_in("admin"), "YYYN")
    same_call = church.tess.with_header("idempotency-key", "k1")
    _ = simulate(() => same_call.post_call(Server.closing.close_early(church.id)))
    same_call.send(Server.closing.close_early(church.id))
    expect outcome_of(church) == expected
  })
}
