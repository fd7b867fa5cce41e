import calls { Edit, Seen }
import tasks
import test_tabs { css }
import server/scenarios { becomes_true, kill, start }
import ./budgets
import ./congregation { with_draft, with_published_draft }
import ./lines
import ./main { play }

with scenarios

test "a proposal that can't work is refused, with the reason" {
  play(() => {
    church = with_published_draft()
    _ = church.propose(church.bob, "Youth", "Roof", 50)
    expect church.propose(church.ann, "Music", "Youth", 600.01) fails e
      and e.message == "Music has only $600 to give. Its other $400 is restricted: Organ."
    expect church.propose(church.ann, "Roof", "Youth", 0.01) fails e
      and e.message.starts_with("Roof has only $0 to give.")
    expect church.propose(church.ann, "Youth", "Youth", 5) fails e
      and e.message == "Choose two different lines."
    expect church.propose(church.ann, "Youth", "Roof", 50) fails e
      and e.message == "Amendment 1 already proposes exactly that."
    expect church.propose(church.ann, "Music", "Youth", 600) == 2
  })
}

test "an amendment can't name a line of another budget" {
  play(() => {
    church = with_published_draft()
    foreign = congregation.line_called(church.tess, congregation.draft_by(church.tess), "Youth").id
    own = church.proposal("Music", "Youth", 5)
    for proposal in [Proposal { ..own, to_id: foreign }, Proposal { ..own, from_id: foreign }] {
      expect church.ann.send(Server.amendments.propose(church.id, proposal)) fails e
        and e.message == "That line isn't in the draft."
    }
  })
}

test "nobody proposes before the draft is published" {
  play(() => {
    church = with_draft()
    expect church.propose(church.ann, "Music", "Youth", 5) fails e and e.kind is :not_found
    expect church.propose(church.tess, "Music", "Youth", 5) fails e and e.kind is :forbidden
  })
}

test "only its proposer changes or withdraws an amendment, and its number isn't used again" {
  play(() => {
    church = with_published_draft()
    _ = church.propose(church.ann, "Music", "Youth", 5)
    (first, second) = (church.proposal("Music", "Youth", 5), church.proposal("Music", "Youth", 6))
    update = Server.amendments.update(church.id, 1, Edit.of(first, second))
    withdraw =
      Server.amendments.withdraw(church.id, Seen.of(Numbered { number: 1, proposal: second }))
    for other in [church.bob, church.tess] {
      expect not other.send(Server.amendments.list(church.id))[0].may_change
      expect other.send(update) fails e
        and e.message == "Only its proposer can change an amendment."
      expect other.send(withdraw) fails e and e.kind is :forbidden
    }

    expect church.ann.send(withdraw) fails e and e.code == "changed_elsewhere"
    _ = church.ann.send(update)
    church.ann.send(withdraw)
    expect church.ann.send(update) fails e and e.message == "That amendment has been withdrawn."
    expect church.propose(church.bob, "Music", "Youth", 6) == 2
    expect church.bob.send(Server.amendments.list(church.id)).map(it => it.number) == [2]
  })
}

test "a member can have ten amendments at a time" {
  play(() => {
    church = with_published_draft()
    for sum in 1..=10 {
      _ = church.propose(church.ann, "Music", "Youth", Usd.units(sum))
    }

    expect church.propose(church.ann, "Music", "Youth", 11) fails e
      and e.message.contains("10 amendments at a time")
    expect church.propose(church.bob, "Music", "Youth", 11) == 11
  })
}

test "a member can't pile up withdrawn amendments without end" {
  set_time_limit(2m)
  play(() => {
    church = with_published_draft()
    proposing = Server.amendments.propose(church.id, church.proposal("Music", "Youth", 5))
    for _ in 0..50 { church.withdraw(church.ann, church.ann.send(proposing)) }

    expect church.ann.send(proposing) fails e and e.message.contains("50 amendments")

    // That takes nothing from another member, or from her on another budget.
    expect church.bob.send(proposing) == 51
    next_year = congregation.Church { ..church, id: congregation.draft_by(church.tess) }
    church.tess.send(Server.budgets.publish(next_year.id))
    expect next_year.propose(church.ann, "Music", "Youth", 5) == 1
  })
}

test "a line or a budget that an amendment depends on can't be removed" {
  play(() => {
    church = with_published_draft()
    _ = church.propose(church.ann, "Music", "Youth", 5)
    for name in ["Music", "Youth"] {
      expect church.tess.send(Server.lines.remove(church.id, Seen.of(church.line(name)))) fails e
        and e.message.starts_with("Amendment 1 names this line")
    }

    church.tess.send(Server.lines.remove(church.id, Seen.of(church.line("Roof"))))
    expect church.tess.send(Server.budgets.delete(Seen.of(church.overview(church.tess)))) fails e
      and e.message.contains("can't be deleted")
  })
}

test "of three members who propose the same move at once, one succeeds" {
  play(() => {
    church = with_published_draft()
    call = Server.amendments.propose(church.id, church.proposal("Music", "Youth", 5))
    members = [church.ann, church.bob, church.cy]
    simulate(only: [], () => {
      replies = tasks.map_index(members.size, i => members[i].post_call(call))
      expect replies.count(reply => reply.status() == 200) == 1
    })
  })
}

test "a proposal that's sent again after a restart is saved once" {
  play(() => {
    church = with_published_draft()
    same_call = church.ann.with_header("idempotency-key", "k1")
    expect church.propose(same_call, "Music", "Youth", 5) == 1
    kill()
    start([])
    expect church.propose(same_call, "Music", "Youth", 5) == 1
    expect church.ann.send(Server.amendments.list(church.id)).size == 1
  })
}

// ## Through the page

test "a member proposes an amendment, corrects it and withdraws it" with test_tabs {
  play(() => {
    church = with_published_draft()
    (tab, watcher) =
      (church.ann.open_tab(church.at()), church.bob.open_tab(church.at("amendments")))
    expect watcher.is_visible("Nobody has proposed an amendment.")
    tab.click("Propose an amendment")
    tab.type("Take from", "Music ($600 to give)")
    tab.type("Give to", "Youth")
    tab.type("Sum", "700")
    tab.type("Why?", "Summer camp.")
    tab.click("Propose")
    expect tab.has_text(css(".field-error"), "Music has only $600 to give.")
    tab.type("Sum", "150.25")
    expect tab.texts(css(".preview li"))
      == ["Music would go from $1,000 to $849.75", "Youth would go from $500 to $650.25"]
    tab.click("Propose")
    expect becomes_true(15s, () => watcher.is_visible("Move $150.25 from Music to Youth"))
    expect watcher.is_visible("Summer camp.") and watcher.is_visible("Proposed by Ann")
    expect watcher.is_visible("Amendments 1") and not watcher.is_visible("Change amendment 1")

    tab.click("Change amendment 1")
    tab.type("Sum", "200")
    tab.click("Save")
    expect tab.texts(css("h3")) == ["Move $200 from Music to Youth"]
    tab.click("Withdraw amendment 1")
    tab.click("Withdraw it")
    expect tab.is_visible("Nobody has proposed an amendment.") and tab.is_visible("Amendments 0")
  })
}

test "members are warned of amendments that their line can't all pay for" with test_tabs {
  play(() => {
    church = with_published_draft()
    _ = church.propose(church.ann, "Music", "Youth", 400)
    _ = church.propose(church.bob, "Youth", "Roof", 500)
    _ = church.propose(church.bob, "Music", "Roof", 200)
    tab = church.cy.open_tab(church.at("amendments"))
    expect tab.count(css(".contest")) == 0

    _ = church.propose(church.cy, "Music", "Roof", 0.01)
    church.revise("Youth", congregation.line("Youth", 450, none))
    tab.reload()
    together = "Together they ask for $600.01, and Music has $600 to give."
    expect tab.texts(css(".contest")) == [
      "Competes with amendments 3 and 4. {together}",
      "Youth now has only $450 to give, so this can be applied only if other amendments add to it first.",
      "Competes with amendments 1 and 4. {together}",
      "Competes with amendments 1 and 3. {together}",
    ]
  })
}
