// The ticks on the forms for proposing an amendment and for changing one.
import test_tabs { BrowserTab, css }
import server/scenarios { TestClient, becomes_true, kill, start, wait }
import ./congregation { Church, parish_of }
import ./main { play }

with scenarios, test_tabs

// Fills in the form for a new amendment, and leaves it open. It can take from Music or Roof.
fn writing(church: Church, member: TestClient, from: Str, to: Str, sum: Str) -> BrowserTab {
  tab = member.open_tab(church.at("amendments"))
  tab.click("Propose an amendment")
  movable = if from == "Music" { "$10,000" } else { "$9,000" }
  tab.type("Take from", "{from} ({movable} to give)")
  tab.type("Give to", to)
  tab.type("Sum", sum)
  tab.type("Why?", "For the young people.")
  tab
}

// The numbers that the form lists, each with whether it's ticked.
fn boxes(tab: BrowserTab) -> List<(Int, Bool)> {
  tab.texts(css(".marks .move")).map(wording => {
    number = wording.cut(':').0.cut(' ').1?.to_int() else panic("no number")
    (number, tab.is_checked(css(".marks input[value='{number}']")))
  })
}

fn toggle(tab: BrowserTab, number: Int) { tab.click(css(".marks input[value='{number}']")) }

test "three versions of one idea are alternatives as offered, and just one is applied" {
  play(() => {
    parish = parish_of(9)
    church = parish.church
    for (member, sum) in [(church.ann, "2000"), (church.bob, "2500"), (church.cy, "3000")] {
      writing(church, member, "Music", "Youth", sum).click("Propose")
    }

    expect church.alternatives() == [[2, 3], [1, 3], [1, 2]]
    church.tess.send(church.opening())
    parish.vote_and_close([6, 7, 5])
    if each(false, true) {
      kill()
      start([])
    }

    tab = church.ann.open_tab(church.at("results"))
    reason = "When its turn came, an alternative to it had already been applied. Amendment 2 had more support."
    fates: List<Text> = ["Applied", "Passed, but left out", "Passed, but left out"]
    expect tab.texts(css(".stats dd")) == ["1", "2", "0"]
    expect tab.texts(css(".votes .badge")) == fates
    expect tab.texts(css(".reason")) == [reason, reason]
    expect tab.texts(css(".alternatives"))
      == ["1 and 3", "2 and 3", "1 and 2"].map(them => "An alternative to amendments {them}.")

    tab.visit(church.at("adopted"))
    for (name, other_side, drafted, adopted) in [
      ("Music", "to Youth", "$12,000.00", "$9,500.00"),
      ("Youth", "from Music", "$5,000.00", "$7,500.00"),
    ] {
      tab.click("History of {name}")
      expect tab.texts(css(".history .event"))[1..4]
        == ["2: $2,500", "1: $2,000", "3: $3,000"].map(it => "Amendment {it} {other_side}")
      expect tab.texts(css(".history .badge")) == fates
      expect tab.texts(css(".history small.muted")) == [reason, reason]
      expect tab.texts(css(".history .balance")) == [drafted, adopted, adopted]
      tab.click("Close")
    }
  })
}

test "the form lists those that share a line, with their wording, and they can be ticked" {
  play(() => {
    church = parish_of(9).church
    _ = church.propose(church.ann, "Music", "Youth", 1_000)
    _ = church.propose(church.bob, "Roof", "Outreach", 500)
    _ = church.propose(church.bob, "Youth", "Roof", 5)
    church.withdraw(church.bob, church.propose(church.bob, "Roof", "Youth", 5))
    tab = writing(church, church.cy, "Roof", "Youth", "800")
    expect tab.texts(css(".marks .move")) == [
      "Amendment 1: Move $1,000 from Music to Youth",
      "Amendment 2: Move $500 from Roof to Outreach",
    ]
    expect tab.texts(css(".marks .prose")) == ["Youth needs it.", "Outreach needs it."]
    expect boxes(tab) == [(1, false), (2, false)]
    for number in [1, 2] { toggle(tab, number) }
    tab.click("Propose")
    expect church.alternatives() == [[5], [5], [], [1, 2]]
  })
}

test "a proposer can untick another's amendment, but can't undo its mark" {
  play(() => {
    parish = parish_of(9)
    church = parish.church
    _ = church.propose(church.ann, "Music", "Youth", 500)
    bobs = writing(church, church.bob, "Music", "Youth", "300")
    expect boxes(bobs) == [(1, true)]
    toggle(bobs, 1)
    bobs.click("Propose")
    expect bobs.count(css(".adds-to")) == 2 and bobs.count(css(".alternatives")) == 0

    anns = church.ann.open_tab(church.at("amendments"))
    anns.click("Change amendment 1")
    expect boxes(anns) == [(2, false)]
    toggle(anns, 2)
    anns.click("Save")
    expect anns.count(css(".adds-to")) == 0 and anns.count(css(".alternatives")) == 2

    bobs.reload()
    bobs.click("Change amendment 2")
    expect boxes(bobs) == [(1, false)]
    expect bobs.is_visible("Its proposer has marked yours, so they're alternatives either way.")
    bobs.type("Why?", "Books.")
    bobs.click("Save")
    expect parish.fates_with([6, 7])[1] == :applied
    expect church.final_amounts()[1] == 5_300
  })
}

test "a new amendment's ticks follow its lines, and one that was set by hand lasts as long as its box" {
  play(() => {
    church = parish_of(9).church
    for (from, to) in [("Music", "Youth"), ("Music", "Roof"), ("Roof", "Youth")] {
      _ = church.propose(church.ann, from, to, 5)
    }

    tab = writing(church, church.bob, "Music", "Youth", "7")
    expect boxes(tab) == [(1, true), (2, false), (3, false)]
    tab.type("Give to", "Roof")
    expect boxes(tab) == [(1, false), (2, true)]
    tab.type("Give to", "Youth")
    expect boxes(tab) == [(1, true), (2, false), (3, false)]
    for number in [2, 3] { toggle(tab, number) }
    tab.type("Give to", "Outreach")
    expect boxes(tab) == [(1, false), (2, true)]
    tab.click("Propose")
    expect church.listed(4).proposal.marks == [2]
  })
}

test "a tick that was set by hand stays while Give to passes through that amendment's line" {
  play(() => {
    church = parish_of(9).church
    _ = church.propose(church.ann, "Music", "Roof", 300)
    tab = writing(church, church.cy, "Music", "Youth", "7")
    toggle(tab, 1)
    for to in ["Roof", "Outreach"] {
      tab.type("Give to", to)
      expect boxes(tab) == [(1, true)]
    }

    tab.click("Propose")
    expect church.alternatives() == [[2], [1]]
  })
}

test "an untick stays when Give to leaves that line and comes back, and an untouched box follows" {
  is_touched = each(true, false)
  play(() => {
    church = parish_of(9).church
    _ = church.propose(church.ann, "Music", "Roof", 300)
    tab = writing(church, church.bob, "Music", "Roof", "7")
    expect boxes(tab) == [(1, true)]
    if is_touched { toggle(tab, 1) }
    tab.type("Give to", "Youth")
    expect boxes(tab) == [(1, false)]
    tab.type("Give to", "Roof")
    expect boxes(tab) == [(1, not is_touched)]
    tab.click("Propose")
    expect church.listed(2).proposal.marks.has(1) != is_touched
  })
}

type Source = music | roof
type Target = youth | outreach
type Number = Int where 1 <= it <= 4
type Step = take_from(Source) | give_to(Target) | toggle(Number)

// The lines of amendments 1 to 4.
const moves: [(Source, Target)] = [
  (:music, :youth), (:music, :outreach), (:roof, :youth), (:roof, :outreach),
]

table Source.option(self) -> Str {
  :music => "Music ($10,000 to give)"
  :roof  => "Roof ($9,000 to give)"
}

table Target.option(self) -> Str {
  :youth    => "Youth"
  :outreach => "Outreach"
}

test "after any steps, a box is as it was left by hand, or else follows the lines" (
  steps: [Step; 16],
) {
  set_time_limit(3m)
  play(() => {
    church = parish_of(9).church
    for (source, target) in moves {
      _ = church.propose(church.ann, source.option().cut(' ').0, target.option(), 5)
    }

    tab = writing(church, church.bob, "Music", "Youth", "7")
    var from = Source.music, to = Target.youth, by_hand = Map<Int, Bool>(), shown = boxes(tab)
    for step in steps {
      match step {
        :take_from(source) => {
          from = source
          tab.type("Take from", source.option())
        }
        :give_to(target) => {
          to = target
          tab.type("Give to", target.option())
        }
        :toggle(number) => {
          (_, was_ticked) = shown.first_where(it => it.0 == number) else continue
          by_hand[number] = not was_ticked
          toggle(tab, number)
        }
      }

      listed = [1, 2, 3, 4].filter(n => moves[n - 1].0 == from or moves[n - 1].1 == to)
      by_hand.retain((n, _) => listed.has(n))
      shown = boxes(tab)
      expect shown == listed.map(n => (n, by_hand.get(n) else (moves[n - 1] == (from, to))))
    }

    tab.click("Propose")
    expect church.listed(5).proposal.marks == shown.filter(it => it.1).map(it => it.0)
  })
}

test "an open form follows what others propose and withdraw, and keeps an untick" {
  play(() => {
    church = parish_of(9).church
    _ = church.propose(church.ann, "Music", "Youth", 1)
    _ = church.propose(church.ann, "Music", "Youth", 2)
    tab = writing(church, church.bob, "Music", "Youth", "7")
    toggle(tab, 1)
    church.withdraw(church.ann, 2)
    _ = church.propose(church.cy, "Music", "Youth", 3)
    expect becomes_true(15s, () => boxes(tab) == [(1, false), (3, true)])
    tab.click("Propose")
    expect church.listed(4).proposal.marks == [3]
  })
}

test "a proposal that crosses with a withdrawal is refused, and pressing again works" {
  play(() => {
    church = parish_of(9).church
    _ = church.propose(church.ann, "Music", "Youth", 1)
    tab = writing(church, church.bob, "Music", "Youth", "7")
    tab.set_network(:late_request(5s))
    tab.click("Propose")
    church.withdraw(church.ann, 1)
    wait(30s)
    expect church.alternatives().is_empty()
    expect tab.has_text(css("dialog"), "Amendment 1 can't be an alternative")
    tab.click("Propose")
    expect church.alternatives() == [[]]
  })
}

test "a reload keeps what was typed, and an untick" {
  play(() => {
    church = parish_of(9).church
    _ = church.propose(church.ann, "Music", "Youth", 1)
    _ = church.propose(church.ann, "Music", "Youth", 2)
    tab = writing(church, church.bob, "Music", "Youth", "7")
    toggle(tab, 1)
    tab.reload()
    expect tab.value("Why?") == "For the young people."
    expect boxes(tab) == [(1, false), (2, true)]
  })
}

test "after a reload, a box that was set by hand still doesn't follow the lines" {
  (first, is_ticked) = each(("Youth", true), ("Roof", false))
  at_reload = each("Youth", "Roof")
  play(() => {
    church = parish_of(9).church
    _ = church.propose(church.ann, "Music", "Roof", 300)
    tab = writing(church, church.bob, "Music", first, "7")
    toggle(tab, 1)
    tab.type("Give to", at_reload)
    tab.reload()
    for to in [at_reload, "Roof", "Outreach", "Roof"] {
      tab.type("Give to", to)
      expect boxes(tab) == [(1, is_ticked)]
    }
  })
}

test "if more than 20 have both lines the same, the first 20 start ticked" {
  set_time_limit(2m)
  play(() => {
    parish = parish_of(9)
    parish.propose_many(22, "Music", "Youth")
    tab = writing(parish.church, parish.church.cy, "Music", "Youth", "7")
    expect boxes(tab) == List.filled_by(22, i => (i + 1, i < 20))
    toggle(tab, 22)
    tab.click("Propose")
    expect tab.has_text(css("dialog"), "You can mark up to 20 amendments as alternatives.")
    toggle(tab, 1)
    tab.click("Propose")
    expect parish.church.listed(23).alternatives == List.filled_by(19, i => i + 2) + [22]
  })
}

test "changing an amendment keeps a hidden mark, and drops a new tick whose box has gone" {
  play(() => {
    church = parish_of(9).church
    _ = church.propose(church.ann, "Music", "Youth", 1_000)
    _ = church.propose(church.bob, "Roof", "Youth", 800, marks: [1])
    _ = church.propose(church.cy, "Outreach", "Youth", 5)
    tab = church.bob.open_tab(church.at("amendments"))
    tab.click("Change amendment 2")
    expect boxes(tab) == [(1, true), (3, false)]
    toggle(tab, 3)
    tab.type("Give to", "Outreach")
    expect boxes(tab).is_empty()
    tab.click("Save")
    expect tab.count(css("dialog")) == 0 and tab.count(css(".alternatives")) == 0

    tab.click("Change amendment 2")
    tab.type("Give to", "Youth")
    expect boxes(tab) == [(1, true), (3, false)]
    tab.click("Save")
    expect church.alternatives() == [[2], [1], []]
  })
}

test "a mark that's removed as the vote is being opened stops that, and can't be put back" {
  play(() => {
    church = parish_of(9).church
    _ = church.propose(church.ann, "Music", "Youth", 1_000)
    _ = church.propose(church.bob, "Roof", "Youth", 800, marks: [1])
    (office, bobs) =
      (church.tess.open_tab(church.at()), church.bob.open_tab(church.at("amendments")))
    office.click("Open voting")
    bobs.click("Change amendment 2")
    toggle(bobs, 1)
    bobs.click("Save")
    bobs.click("Change amendment 2")
    toggle(bobs, 1)

    office.click("Open the vote")
    expect church.overview(church.tess).phase is :proposing
    expect office.has_text(css("dialog"), "changed")
    office.click("Open the vote")
    expect church.overview(church.tess).phase is :voting

    bobs.click("Save")
    expect bobs.has_text(css("dialog"), "Voting has opened")
    expect church.alternatives() == [[], []]
  })
}
