import calls { Edit }
import tasks
import test_tabs { css }
import server/scenarios
import ../share/money { Usd }
import ./amendments { Proposal }
import ./congregation { Church, Parish, parish_of }
import ./main { play }
import ./results { Fate }
import ./budgets

with scenarios

// ## Marking

fn marks_of(church: Church, number: Int) -> List<Int> { church.listed(number).proposal.marks }

test "a mark that doesn't qualify is refused by its number, and nothing is saved" {
  play(() => {
    church = parish_of(9).church
    Church { ann, bob, id, .. } = church
    _ = church.propose(ann, "Music", "Youth", 1_000)
    unrelated = "Amendment 1 can't be an alternative, since it neither takes from the same line nor gives to the same line."
    expect church.propose(bob, "Youth", "Music", 100, marks: [1]) fails e and e.message == unrelated
    expect church.propose(bob, "Roof", "Outreach", 100, marks: [1]) fails e
      and e.message == unrelated
    for mark in [-1, 0, 2, 99] {
      expect church.propose(bob, "Music", "Youth", 100, marks: [1, mark]) fails e
        and e.message.starts_with("Amendment {mark} can't be an alternative")
    }

    expect church.propose(bob, "Music", "Youth", 1_000, marks: [1]) fails e
      and e.message == "Amendment 1 already proposes exactly that."

    first = church.listed(1).proposal
    expect church.change(ann, 1, Proposal { ..first, sum: 900, marks: [1] }) fails e
      and e.message == "Amendment 1 can't be an alternative to itself."
    expect bob.send(Server.amendments.list(id)).map(it => it.proposal) == [first]

    church.withdraw(ann, 1)
    expect church.propose(bob, "Music", "Youth", 100, marks: [1]) fails e
      and e.message
        == "Amendment 1 can't be an alternative, since it has been withdrawn or doesn't exist."
    expect church.propose(bob, "Music", "Youth", 100) == 2
  })
}

test "an amendment to another budget can't be marked" {
  play(() => {
    church = congregation.with_amendments()
    next_year = Church { ..church, id: congregation.draft_by(church.tess) }
    church.tess.send(Server.budgets.publish(next_year.id))
    expect next_year.propose(church.bob, "Music", "Youth", 5, marks: [3]) fails e
      and e.message.starts_with("Amendment 3 can't be an alternative")
  })
}

test "only its proposer changes an amendment's marks, and only until voting opens" {
  play(() => {
    church = congregation.with_amendments()
    church.mark(church.ann, 1, [3, 2, 3])
    for other in [church.cy, church.tess] {
      expect church.mark(other, 1, []) fails e
        and e.message == "Only its proposer can change an amendment."
    }

    church.tess.send(church.opening())
    expect church.mark(church.ann, 1, []) fails e and e.message.starts_with("Voting has opened")
    expect marks_of(church, 1) == [2, 3]
  })
}

test "a mark that no longer counts stops neither proposer from changing or withdrawing" {
  play(() => {
    church = parish_of(9).church
    Church { ann, bob, .. } = church
    _ = church.propose(ann, "Music", "Youth", 1_000)
    _ = church.propose(bob, "Roof", "Youth", 800, marks: [1])
    church.change(bob, 2, church.proposal("Roof", "Outreach", 800, marks: [1]))
    church.change(ann, 1, church.proposal("Music", "Roof", 1_000))
    church.change(bob, 2, church.proposal("Roof", "Outreach", 700, marks: [1]))
    expect marks_of(church, 2) == [1]

    church.withdraw(ann, 1)
    if each(true, false) {
      church.change(bob, 2, church.proposal("Roof", "Outreach", 600, marks: [1]))
      expect marks_of(church, 2).is_empty()
    }

    church.withdraw(bob, 2)
  })
}

test "up to 20 can be marked, and hidden marks give way to new ones" {
  set_time_limit(2m)
  play(() => {
    parish = parish_of(9)
    (church, admin) = (parish.church, parish.admin)
    parish.propose_many(21, "Music", "Youth")
    expect church.propose(church.cy, "Music", "Roof", 5, marks: numbers(21)) fails e
      and e.message == "You can mark up to 20 amendments as alternatives."
    expect church.propose(church.cy, "Music", "Roof", 5, marks: numbers(20)) == 22

    for number in [1, 2] {
      church.change(admin, number, church.proposal("Youth", "Music", Usd.units(number)))
    }

    church.mark(church.cy, 22, numbers(21))
    expect marks_of(church, 22).sorted() == numbers(21).filter(it => it != 2)
  })
}

fn numbers(count: Size) -> List<Int> { List.filled_by(count, i => i + 1) }

test "of a change of marks and the opening of the vote at once, just one goes through" {
  play(() => {
    church = congregation.with_amendments()
    first = church.listed(1).proposal
    marking =
      Server.amendments.update(church.id, 1, Edit.of(first, Proposal { ..first, marks: [3] }))
    opening = church.opening()
    simulate(only: [], () => {
      replies = tasks.map_index(2, i => {
        if i == 0 { church.ann.post_call(marking) } else { church.tess.post_call(opening) }
      })

      expect replies.count(reply => reply.status() == 200) == 1
      expect marks_of(church, 1).is_empty() == (church.overview(church.tess).phase is :voting)
    })
  })
}

// ## Counting

fn shut_out(because: Str) -> Fate {
  :left_out("When its turn came, an alternative to it had already been applied. {because}")
}

test "of two alternatives with equal support, the earlier is applied" {
  play(() => {
    parish = parish_of(9)
    church = parish.church
    _ = church.propose(church.ann, "Music", "Youth", 2_000)
    _ = church.propose(church.bob, "Music", "Youth", 2_500, marks: [1])
    _ = church.propose(church.cy, "Music", "Youth", 3_000, marks: [1, 2])
    expect parish.fates_with([6, 6, 4])
      == [:applied, shut_out("Amendment 1 tied but was proposed earlier."), :defeated]
    expect church.final_amounts() == [10_000, 7_000, 9_000, 4_000]
  })
}

// Amendment 1 takes most of what Music can give, and 2, 3 and 4 are alternatives.
fn with_three_versions_and_a_rival() -> Parish {
  parish = parish_of(9)
  church = parish.church
  _ = church.propose(church.tess, "Music", "Roof", 7_200)
  _ = church.propose(church.ann, "Music", "Youth", 3_000)
  _ = church.propose(church.bob, "Music", "Youth", 2_500, marks: [2])
  _ = church.propose(church.cy, "Music", "Youth", 2_000, marks: [2, 3])
  parish
}

test "a smaller version gets its turn, and then shuts out the next with no word of a shortfall" {
  play(() => {
    parish = with_three_versions_and_a_rival()
    expect parish.fates_with([8, 7, 6, 5]) == [
      :applied,
      :left_out(
        "When its turn came, Music had only $2,800 left to give, which is $200 short. Amendment 1 had more support, and took $7,200. Another $2,000 in the line is restricted (Organ), and can't move."
      ),
      :applied,
      shut_out("Amendment 3 had more support."),
    ]
    expect parish.church.final_amounts() == [2_300, 7_500, 16_200, 4_000]
  })
}

test "two alternatives of a third can both be applied, and its reason names both" {
  play(() => {
    parish = parish_of(9)
    church = parish.church
    _ = church.propose(church.ann, "Music", "Youth", 1_000)
    _ = church.propose(church.bob, "Roof", "Outreach", 500)
    _ = church.propose(church.cy, "Roof", "Youth", 800, marks: [1, 2])
    (support, second_lead) =
      each(([8, 7, 6], "had more support"), ([8, 7, 7], "tied but was proposed earlier"))
    reason = "When its turn came, 2 alternatives to it had already been applied. Amendment 1 had more support. Amendment 2 {second_lead}."
    expect parish.fates_with(support) == [:applied, :applied, :left_out(reason)]
    expect church.final_amounts() == [11_000, 6_000, 8_500, 4_500]
  })
}

test "one amendment can shut out two" {
  play(() => {
    parish = parish_of(9)
    church = parish.church
    _ = church.propose(church.ann, "Music", "Youth", 1_000)
    _ = church.propose(church.bob, "Roof", "Outreach", 500)
    _ = church.propose(church.cy, "Roof", "Youth", 800, marks: [1, 2])
    beaten = shut_out("Amendment 3 had more support.")
    expect parish.fates_with([6, 7, 8]) == [beaten, beaten, :applied]
    expect church.final_amounts() == [12_000, 5_800, 8_200, 4_000]
  })
}

test "a mark that didn't count as voting opened shuts nothing out" {
  play(() => {
    parish = parish_of(9)
    church = parish.church
    _ = church.propose(church.ann, "Music", "Youth", 1_000)
    _ = church.propose(church.bob, "Roof", "Youth", 800, marks: [1])
    church.change(church.ann, 1, church.proposal("Music", "Outreach", 1_000))
    expect parish.fates_with([7, 6]) == [:applied, :applied]
  })
}

// ## What members see

test "a mark counts for both sides, and only while both stand and share a line" {
  play(() => {
    church = parish_of(9).church
    Church { ann, bob, cy, .. } = church
    _ = church.propose(ann, "Music", "Youth", 1_000)
    _ = church.propose(bob, "Roof", "Youth", 800, marks: [1])
    _ = church.propose(cy, "Roof", "Outreach", 500, marks: [2])
    church.mark(bob, 2, [3, 1])
    expect church.alternatives() == [[2], [1, 3], [2]]

    church.change(ann, 1, church.proposal("Music", "Outreach", 1_000))
    expect church.alternatives() == [[], [3], [2]]
    church.change(ann, 1, church.proposal("Music", "Youth", 1_000))
    expect church.alternatives() == [[2], [1, 3], [2]]

    // Cy's mark is enough without Bob's.
    church.mark(bob, 2, [1])
    expect church.alternatives() == [[2], [1, 3], [2]]
    church.withdraw(bob, 2)
    expect church.alternatives() == [[], []]
  })
}

test "the ballot explains alternatives, and leaves them out of each other's warnings"
    with test_tabs {
  play(() => {
    church = with_three_versions_and_a_rival().church
    church.tess.send(church.opening())
    tab = church.ann.open_tab(church.at("ballot"))
    expect tab.has_text(css(".about-alternatives"), "You may say yes to several.")
    expect tab.has_text(
      css(".about-alternatives"),
      "the best supported one that can be paid for shuts out its alternatives.",
    )
    expect tab.count(css(".yes-or-no")) == 4
    for screen in ["ballot", "amendments"] {
      tab.visit(church.at(screen))
      expect tab.texts(css(".alternatives")) == [
        "An alternative to amendments 3 and 4.",
        "An alternative to amendments 2 and 4.",
        "An alternative to amendments 2 and 3.",
      ]
      expect tab.texts(css(".contest")) == [
        "Competes with amendment 2. Together they ask for $10,200, and Music has $10,000 to give.",
        "Competes with amendment 1. Together they ask for $10,200, and Music has $10,000 to give.",
      ]
      expect tab.count(css("#amendment-2 .contest")) == 1 and tab.count(css(".adds-to")) == 0
    }
  })
}

// Each amendment's warning, or "" if it has none. The list and the ballot have to agree.
fn warnings_once_open(church: Church) -> List<Text> {
  church.tess.send(church.opening())
  on_list = warnings(church, "amendments")
  expect warnings(church, "ballot") == on_list
  on_list
}

fn warnings(church: Church, screen: Str) -> List<Text> {
  tab = church.ann.open_tab(church.at(screen))
  List.filled_by(
    tab.count(css(".amendment")),
    i => tab.texts(css("#amendment-{i + 1} .contest")).join(""),
  )
}

const over_by_500 = "Together they ask for $10,500, and Music has $10,000 to give."

test "a warning counts only the largest of rivals that are alternatives" with test_tabs {
  play(() => {
    church = parish_of(9).church
    _ = church.propose(church.tess, "Music", "Roof", 1_000)
    _ = church.propose(church.ann, "Music", "Youth", 6_000)
    _ = church.propose(church.bob, "Music", "Youth", 5_000, marks: [2])
    _ = church.propose(church.cy, "Music", "Youth", 4_000, marks: [2, 3])
    expect warnings(church, "amendments") == ["", "", "", ""]

    church.change(church.tess, 1, church.proposal("Music", "Roof", 4_500))
    expect warnings_once_open(church) == [
      "Competes with amendment 2. {over_by_500}",
      "Competes with amendment 1. {over_by_500}",
      "",
      "",
    ]
  })
}

test "a warning can miss a shortfall, if the largest rival shuts out two others" with test_tabs {
  play(() => {
    church = parish_of(9).church
    _ = church.propose(church.tess, "Music", "Roof", 3_000)
    _ = church.propose(church.ann, "Music", "Youth", 5_000)
    _ = church.propose(church.bob, "Music", "Youth", 4_000, marks: [2])
    _ = church.propose(church.cy, "Music", "Youth", 3_500, marks: [2])
    expect warnings_once_open(church) == [
      "",
      "",
      "Competes with amendments 1 and 4. {over_by_500}",
      "Competes with amendments 1 and 3. {over_by_500}",
    ]
  })
}

test "until closing, amendments between the same lines say that they add up" with test_tabs {
  play(() => {
    parish = parish_of(9)
    church = parish.church
    _ = church.propose(church.ann, "Music", "Youth", 500)
    _ = church.propose(church.bob, "Music", "Youth", 300)
    for (from, to) in [("Music", "Roof"), ("Roof", "Youth"), ("Youth", "Music")] {
      _ = church.propose(church.cy, from, to, 1)
    }

    notes = [2, 1].map(other => {
      "Adds to amendment {other}, between the same lines. Each that's applied moves its own sum."
    })

    tab = church.cy.open_tab(church.at("amendments"))
    expect tab.texts(css(".adds-to")) == notes
    church.tess.send(church.opening())
    for screen in ["amendments", "ballot"] {
      tab.visit(church.at(screen))
      expect tab.texts(css(".adds-to")) == notes
      expect not tab.has_text(css("main"), "alternative")
    }

    parish.vote_and_close([6, 7, 0, 0, 0])
    expect church.final_amounts()[1] == 5_800
    for screen in ["results", "amendments", "ballot"] {
      tab.visit(church.at(screen))
      expect tab.count(css(".amendment")) == 5 and tab.count(css(".adds-to")) == 0
    }
  })
}
