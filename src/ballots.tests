import calls { Seen }
import tasks
import test_tabs { BrowserTab, css }
import server/scenarios { anonymous, becomes_true, wait }
import server/two_worlds
import ./account { joined, signed_in }
import ./congregation { answers, voting_time, with_amendments, with_open_vote }
import ./main { play }

with scenarios

test "a member who changes their mind still has one ballot" {
  play(() => {
    church = with_open_vote()
    church.vote(church.ann, "YYNN")
    church.vote(church.ann, "NYYN")
    expect church.ann.send(Server.ballots.mine(church.id)) == answers("NYYN")
    expect church.bob.send(Server.ballots.mine(church.id)).is_empty()
    expect church.overview(church.ann).has_voted and not church.overview(church.bob).has_voted
    expect church.overview(church.bob).ballot_count == 1
  })
}

test "a ballot has to answer every amendment, once each" {
  play(() => {
    church = with_open_vote()
    twice = answers("YYY") + answers("Y")
    for given in [answers(""), answers("YYY"), answers("YYYYY"), twice] {
      expect church.ann.send(Server.ballots.cast(church.id, Seen.of(answers("")), given)) fails e
        and e.message == "Say yes or no to every amendment, once each."
    }
  })
}

test "only a member votes, and only while voting is open" {
  play(() => {
    church = with_amendments()
    casting = church.first_ballot("YYYY")
    expect church.ann.send(casting) fails e and e.message == "Voting hasn't opened yet."
    church.tess.send(church.opening())
    expect anonymous().send(casting) fails e and e.kind is :signed_out
    expect joined("mal").send(casting) fails e and e.code == "waiting"
    wait(voting_time - 1m)
    church.bob.send(casting)
    wait(1m)
    expect church.ann.send(casting) fails e and e.message == "Voting has closed."
  })
}

test "a ballot that arrives late doesn't replace a newer one" {
  play(() => {
    church = with_open_vote()
    church.vote(church.ann, "NNNN")
    expect church.ann.send(church.first_ballot("YYYY")) fails e and e.code == "changed_elsewhere"
    expect church.ann.send(Server.ballots.mine(church.id)) == answers("NNNN")
  })
}

test "members who vote at once, each from two devices, have one ballot each" {
  play(() => {
    church = with_open_vote()
    voters = [church.ann, church.bob, church.cy]
    calls_to_send = [church.first_ballot("YYYY"), church.first_ballot("NNNN")]
    simulate(only: [], () => {
      replies = tasks.map_index(6, i => voters[i / 2].post_call(calls_to_send[i % 2]))
      expect replies.count(reply => reply.status() == 200) == 3
      expect church.overview(church.tess).ballot_count == 3
    })
  })
}

test "a ballot is saved once, even if the server crashes or its disk fails" {
  set_time_limit(3m)
  play(() => {
    church = with_open_vote()
    same_call = church.ann.with_header("idempotency-key", "k1")
    _ = simulate(() => same_call.post_call(church.first_ballot("YNYN")))
    same_call.send(church.first_ballot("YNYN"))
    expect church.ann.send(Server.ballots.mine(church.id)) == answers("YNYN")
    expect church.overview(church.tess).ballot_count == 1
  })
}

// This plays the scene twice, and fails if any route sends an outsider something different.
test "while voting is open, nobody else can tell how a member voted" {
  set_time_limit(5m)
  two_worlds.run(play, worlds => {
    church = with_open_vote()
    _ = worlds.secretly_either(
      owner: church.ann,
      outsiders: [church.bob, church.tess, signed_in("admin")],
      () => church.ann.post_call(church.first_ballot("YYNN")),
      () => church.ann.post_call(church.first_ballot("NNNY")),
    )
    church.vote(church.bob, "YYYY")
  })
}

// ## Through the page

fn fill_in(tab: BrowserTab, choices: Str) {
  for answer in answers(choices) {
    tab.click("{if answer.is_yes { "Yes" } else { "No" }} to amendment {answer.number}")
  }
}

test "a member is led to the amendment that they missed, casts, and changes their mind"
    with test_tabs {
  play(() => {
    church = with_open_vote()
    tab = church.ann.open_tab("/")
    tab.click("Vote now")
    expect tab.is_visible("0 of 5 ballots so far. The quorum of 3 needs 3 more.")
    fill_in(tab, "YNY")
    tab.click("Cast my ballot")
    expect tab.is_visible("You've answered 3 of 4. Your ballot isn't cast yet.")
    expect tab.is_focused(css("#amendment-4")) and tab.count(css(".missed")) == 1

    tab.click("Draft")
    tab.click("Your ballot")
    tab.click("No to amendment 4")
    tab.click("Cast my ballot")
    expect church.ann.send(Server.ballots.mine(church.id)) == answers("YNYN")
    expect tab.is_visible("1 of 5 ballots so far. The quorum of 3 needs 2 more.")

    tab.reload()
    expect tab.is_checked("No to amendment 2") and tab.is_checked("Yes to amendment 3")
    expect tab.is_visible("Your ballot is in. You can change it until voting closes.")
    tab.click("Yes to amendment 2")
    expect tab.is_visible("Your changes aren't cast yet.")
    tab.click("Cast my changes")
    expect church.ann.send(Server.ballots.mine(church.id)) == answers("YYYN")
    expect church.ann.open_tab("/").is_visible("See your ballot")

    // The answers that were cast here mustn't hide a later ballot from another device.
    church.vote(church.ann, "NNNN")
    expect becomes_true(15s, () => tab.is_checked("No to amendment 2"))
  })
}

test "a ballot is cast once, whatever the network does" with test_tabs {
  play(() => {
    church = with_open_vote()
    tab = church.ann.open_tab(church.at("ballot"))
    fill_in(tab, "YNYN")
    tab.set_network(each(:lost_request(1), :lost_reply(1), :repeat(5s)))
    tab.click("Cast my ballot")
    wait(45s)
    expect tab.is_visible("Your ballot is in. You can change it until voting closes.")
    expect church.ann.send(Server.ballots.mine(church.id)) == answers("YNYN")
    expect not tab.has_text(css("body"), "somewhere else")
  })
}

test "a member's answers don't stay on the device" with test_tabs {
  play(() => {
    church = with_open_vote()
    tab = church.ann.open_tab(church.at("ballot"))
    fill_in(tab, "YYYY")
    tab.reload()
    expect tab.is_visible("You've answered 0 of 4. Your ballot isn't cast yet.")
    expect not tab.is_checked("Yes to amendment 1")
  })
}

test "on a phone, nothing covers the button that casts a ballot" with test_tabs {
  play(() => {
    church = with_open_vote()
    tab = church.tess.open_tab(church.at("ballot"))
    tab.resize(390, 800)
    expect not tab.bounding_box("Cast my ballot")
      .overlaps(tab.bounding_box(css(".shell > header nav")))
  })
}

test "a member whose ballot arrives after the deadline is told so" with test_tabs {
  play(() => {
    church = with_open_vote()
    wait(voting_time - 10s)
    tab = church.ann.open_tab(church.at("ballot"))
    fill_in(tab, "YYYY")
    tab.set_network(:offline)
    tab.click("Cast my ballot")
    wait(12s)
    tab.set_network(:ok)
    expect becomes_true(20s, () => tab.has_text(css("#notices"), "Voting has closed."))
    expect not tab.has_text(css("body"), "Thank you")
    expect church.ann.send(Server.ballots.mine(church.id)).is_empty()
  })
}
