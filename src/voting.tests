import calls { Edit, Seen }
import tasks
import test_tabs { css }
import server/scenarios { anonymous, wait }
import ./account { signed_in }
import ./amendments { Numbered }
import ./congregation {
  line, amended_parish_of, voting_time, with_amendments, with_open_vote, with_published_draft,
}
import ./lines
import ./main { play }
import ./people { invited }

with scenarios

test "a treasurer opens the vote, and then allows more time" with test_tabs {
  play(() => {
    church = with_amendments()
    tab = church.tess.open_tab(church.at())
    tab.click("Open voting")
    expect tab.has_text(css("dialog"), "The ballot will have 4 amendments.")
    expect tab.value("Voting closes") == "2027-03-08T21:00"
    tab.type("Voting closes", "2027-02-28T12:00")
    tab.click("Open the vote")
    expect tab.is_visible("That time has already passed.")
    tab.type("Voting closes", "2207-03-07T12:00")
    tab.click("Open the vote")
    expect tab.is_visible("Choose a time in the next 90 days.")
    tab.type("Voting closes", "2027-03-07T12:00")
    tab.type("Quorum", "2")
    tab.click("Open the vote")
    expect tab.has_text(css(".field-error"), "at least 3")
    tab.type("Quorum", "6")
    tab.click("Open the vote")
    expect tab.has_text(css(".field-error"), "Only 5 members can vote.")
    tab.type("Quorum", "5")
    tab.click("Open the vote")
    expect tab.has_text(css(".next-step"), "Sunday, March 7, 2027 at 12:00")
    expect not tab.is_visible("Add a line") and not tab.is_visible("Budget options")

    tab.click("Allow more time")
    tab.type("New deadline", "2027-03-06T12:00")
    tab.click("Move the deadline")
    expect tab.is_visible("Choose a time after the present deadline.")
    tab.type("New deadline", "2027-03-14T12:00")
    tab.click("Move the deadline")
    expect tab.has_text(css(".next-step"), "Sunday, March 14, 2027 at 12:00")
  })
}

test "at noon on Monday, a vote can't be set to close before noon on Wednesday" with test_tabs {
  play(() => {
    church = amended_parish_of(10).church
    wait(3h)
    tab = church.tess.open_tab(church.at())
    tab.click("Open voting")
    tab.type("Voting closes", "2027-03-03T11:59")
    tab.click("Open the vote")
    expect church.overview(church.ann).phase is :proposing
    expect tab.is_visible("Choose a time at least 48 hours from now.")
    expect tab.is_visible("That has to be at least 48 hours away, so that everyone can take part.")

    tab.type("Voting closes", "2027-03-03T12:00")
    tab.click("Open the vote")
    expect church.overview(church.ann).phase is :voting
  })
}

test "once voting opens, no amendment, line or title can change" {
  play(() => {
    church = with_open_vote()
    (tess, ann, id, youth) = (church.tess, church.ann, church.id, church.line("Youth"))
    proposal = ann.send(Server.amendments.list(id))[0].proposal
    change = Edit.of(proposal, church.proposal("Music", "Youth", 1))
    heading = church.overview(tess).heading
    replies = [
      tess.post_call(Server.budgets.describe(id, Edit.of(heading, budgets.Heading {
        ..heading,
        title: "2028",
      }))),
      ann.post_call(Server.amendments.propose(id, church.proposal("Music", "Youth", 1))),
      ann.post_call(Server.amendments.update(id, 1, change)),
      ann.post_call(Server.amendments.withdraw(id, Seen.of(Numbered { number: 1, proposal }))),
      tess.post_call(Server.lines.add(id, line("Boat", 1, none))),
      tess.post_call(Server.lines.add_all(id, [line("Boat", 1, none)])),
      tess.post_call(Server.lines.update(id, youth.id, Edit.of(youth.details, line("Y", 1, none)))),
      tess.post_call(Server.lines.remove(id, Seen.of(youth))),
      tess.post_call(Server.budgets.delete(Seen.of(church.overview(tess)))),
      tess.post_call(Server.budgets.publish(id)),
      tess.post_call(church.opening()),
    ]
    for reply in replies {
      expect reply.status() == 403 and reply.contains("Voting has opened")
    }

    expect not ann.send(Server.amendments.list(id))[0].may_change
  })
}

test "a member can't open or extend a vote, and nobody can open one with no amendments" {
  play(() => {
    church = with_published_draft()
    expect church.tess.send(church.opening()) fails e
      and e.message == "There are no amendments to vote on."
    _ = church.propose(church.ann, "Music", "Youth", 5)
    expect church.ann.send(church.opening()) fails e and e.kind is :forbidden
    church.tess.send(church.opening())
    expect church.ann.send(Server.voting.extend(church.id, Clock.now() + voting_time + 48h)) fails e
      and e.kind is :forbidden
  })
}

// The access test can't try this, since nobody can be disabled while a vote is open.
test "a disabled treasurer can't put off a deadline" {
  play(() => {
    (church, admin) = (with_amendments(), signed_in("admin"))
    (leaver, leaver_id) = invited("lee", :treasurer)
    admin.send(Server.people.set_disabled(leaver_id, true))
    church.tess.send(church.opening())
    poll = church.overview(admin).poll
    extending = Server.voting.extend(church.id, Clock.now() + voting_time + 48h)
    expect leaver.send(extending) fails e and e.kind is :signed_out
    expect anonymous().send(Server.account.sign_in("lee@example.com", "a-password")) fails _
    expect church.overview(admin).poll == poll

    // Nothing else was wrong with the call.
    admin.send(Server.people.set_disabled(leaver_id, false))
    signed_in("lee").send(extending)
    expect church.overview(admin).poll != poll
  })
}

test "an amendment that races the opening is either refused, or stops the opening" {
  play(() => {
    church = with_amendments()
    late = Server.amendments.propose(church.id, church.proposal("Music", "Youth", 1))
    opening = church.opening()
    simulate(only: [], () => {
      replies = tasks.map_index(2, i => {
        if i == 0 { church.ann.post_call(late) } else { church.tess.post_call(opening) }
      })

      expect replies.count(reply => reply.status() == 200) == 1
    })
  })
}

test "a deadline that has passed can't be moved" {
  play(() => {
    church = with_open_vote()
    wait(voting_time + 1h)
    expect church.tess.send(Server.voting.extend(church.id, Clock.now() + 48h)) fails e
      and e.message == "Voting has closed."
  })
}

test "a member who is still writing when voting opens is told, and keeps their words"
    with test_tabs {
  play(() => {
    church = with_amendments()
    tab = church.ann.open_tab(church.at("amendments"))
    tab.click("Change amendment 1")
    tab.type("Why?", "Second thoughts.")
    church.tess.send(church.opening())
    wait(10s)
    tab.click("Save")
    expect tab.has_text(
      css("dialog"),
      "Voting has opened, so the draft and its amendments can't change.",
    )
    expect tab.value("Why?") == "Second thoughts."
  })
}
