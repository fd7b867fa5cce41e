// The proofs cover only the exports that they name, and not a mail's words. These scenes cover
// every route, and the mail.
import server/scenarios { checkpoint, wait }
import server/two_worlds
import ./account { signed_in }
import ./congregation { Church, voting_time, with_amendments, with_open_vote }
import ./mailbox { Mail, mails_to }
import ./main { play }
import ./people
import ./reminders

with scenarios

// Bob and Cy have voted, and the quorum is 4, so a third ballot is still one short.
fn with_two_of_four() -> Church {
  church = with_amendments()
  church.tess.send(church.opening(quorum: 4))
  for voter in [church.bob, church.cy] { church.vote(voter, "YNYN") }
  church
}

test "a vote that's one short of its quorum gives nothing away, however it's closed" {
  set_time_limit(5m)
  two_worlds.run(play, worlds => {
    church = with_two_of_four()
    _ = worlds.secretly_either(
      owner: church.ann,
      outsiders: [church.tess, signed_in("admin")],
      () => church.ann.post_call(church.first_ballot("YYYY")),
      () => church.ann.post_call(church.first_ballot("NNNN")),
    )
    expect church.tess.post_call(Server.closing.close_early(church.id)).contains("until 5 ballots")
    wait(voting_time + 1h)
    expect church.overview(church.tess).closed?.outcome == budgets.Outcome.no_quorum(4)
  })
}

test "while voting is open, neither the turnout nor a refusal says who has voted" {
  set_time_limit(5m)
  two_worlds.run(play, worlds => {
    (church, admin) = (with_open_vote(), signed_in("admin"))
    _ = worlds.secretly_either(
      owner: church.ann,
      outsiders: [church.cy, church.tess, admin],
      () => church.ann.post_call(church.first_ballot("YYYY")),
      () => church.bob.post_call(church.first_ballot("YYYY")),
    )
    ann_id = people.id_of(admin, "ann")
    expect admin.send(Server.people.set_disabled(ann_id, true)) fails _
    expect admin.send(Server.people.set_role(ann_id, :waiting)) fails _
    expect admin.send(Server.closing.close_early(church.id)) fails _
  })
}

test "reminding one member doesn't tell a treasurer whether they have voted" {
  set_time_limit(5m)
  two_worlds.run(play, worlds => {
    (church, admin) = (with_open_vote(), signed_in("admin"))
    _ = worlds.secretly_either(
      owner: church.ann,
      outsiders: [church.tess, admin],
      () => church.ann.post_call(church.first_ballot("YYYY")),
      () => church.bob.post_call(church.first_ballot("YYYY")),
    )
    for count in [1, 0] {
      expect church.remind(["ann"]) == count
      _ = admin.send(Server.reminders.list(church.id))
      wait(1m)
    }

    // The test can't make up this call.
    closing = Server.closing.close_unamended(Seen.of(church.overview(admin)))
    for outsider in [church.tess, admin] { expect outsider.send(closing) fails _ }
  })
}

test "the closing mail is the same whatever the ballots say, however the vote ends" {
  (choices, ballot_count) = (each("YYYY", "NNNN"), each(3, 4, 5))
  play(() => {
    church = with_two_of_four()
    wait(1m)
    since = checkpoint()
    church.vote(church.ann, choices)
    if ballot_count >= 4 { church.vote(church.tess, choices) }
    if ballot_count == 5 { church.vote(signed_in("admin"), choices) }
    _ = church.tess.post_call(Server.closing.close_early(church.id))
    wait(voting_time + 1h)
    text = "2027 has closed. See what each line came to, and why.\n\nhttps://app.example{church.at("adopted")}"
    for name in ["Tess", "Admin", "Bob"] {
      expect mails_to(since, name) == [Mail { subject: "The budget is settled", text }]
    }
  })
}
