import csv
import test_tabs { css }
import server/scenarios { becomes_true, wait }
import server/two_worlds
import ./account { signed_in }
import ./budgets
import ./closing
import ./congregation { Church, line, parish_of, voting_time, with_ballots, with_open_vote }
import ./main { play }
import ./settlement { Fund }

with scenarios

test "a treasurer closes early, and the results say so" with test_tabs {
  play(() => {
    church = with_ballots()
    office = church.tess.open_tab(church.at())
    expect office.is_visible("4 of 5 ballots so far. The quorum of 3 has been reached.")
    church.vote(signed_in("admin"), "YYYN")
    expect becomes_true(15s, () => office.is_visible("Close early"))
    office.click("Close early")
    office.click("Close and count")

    tab = church.ann.open_tab(church.at("results"))
    expect tab.has_text(css(".next-step"), "5 ballots were counted, and 2 amendments were applied.")
    expect tab.has_text(css(".next-step"), "Tess closed voting early, on Monday, March 1, 2027")
  })
}

test "the results show each amendment's votes and fate, in order of support" with test_tabs {
  play(() => {
    church = with_ballots()
    wait(voting_time + 1h)
    tab = church.ann.open_tab("/")
    tab.click("See the results")
    expect tab.has_text(css(".next-step"), "4 ballots were counted, and 2 amendments were applied.")
    expect tab.texts(css(".stats dd")) == ["2", "1", "1"]
    expect tab.texts(css("h3")) == [
      "Move $450.25 from Music to Roof",
      "Move $300 from Music to Youth",
      "Move $100 from Music to Youth",
      "Move $50 from Youth to Music",
    ]
    expect tab.texts(css(".tally")) == ["4 yes, 0 no", "3 yes, 1 no", "3 yes, 1 no", "2 yes, 2 no"]
    expect tab.attribute(css("#amendment-1 .bar span"), "style") == "width: 75%;"
    expect tab.texts(css(".votes .badge"))
      == ["Applied", "Passed, but left out", "Applied", "Tied, so didn't pass"]
    expect tab.texts(css("#amendment-1 .reason")) == [
      "When its turn came, Music had only $149.75 left to give, which is $150.25 short. Amendment 2 had more support, and took $450.25. Another $400 in the line is restricted (Organ), and can't move.",
    ]
  })
}

test "a reason says so if a tie in support decided it" with test_tabs {
  play(() => {
    church = congregation.with_published_draft()
    _ = church.propose(church.ann, "Music", "Roof", 1)
    _ = church.propose(church.ann, "Youth", "Roof", 500)
    _ = church.propose(church.bob, "Youth", "Music", 20)
    _ = church.propose(church.bob, "Youth", "Music", 30)
    church.tess.send(church.opening())
    for voter in [church.ann, church.bob, church.cy] { church.vote(voter, "YYYY") }
    wait(voting_time + 1h)
    expect church.cy.open_tab(church.at("results")).texts(css(".stats dd")) == ["2", "2", "0"]
    expect church.cy.send(Server.results.decisions(church.id))[3].fate == :left_out(
      "When its turn came, Youth had nothing left to give, which is $30 short. Amendment 2 tied but was proposed earlier, and took $500."
    )
  })
}

test "a line that was cut after an amendment named it can pay only if it's refilled first" {
  is_refilled_first = each(true, false)
  play(() => {
    parish = parish_of(10)
    church = parish.church
    _ = church.propose(church.ann, "Youth", "Roof", 4_000)
    _ = church.propose(church.bob, "Music", "Youth", 1_500)
    church.revise("Youth", line("Youth", 3_000, none))
    if is_refilled_first {
      expect parish.fates_with([7, 8]) == [:applied, :applied]
      expect church.final_amounts() == [10_500, 500, 13_000, 4_000]
    } else {
      reason = "When its turn came, Youth had only $3,000 left to give, which is $1,000 short."
      expect parish.fates_with([8, 7]) == [:left_out(reason), :applied]
      expect church.final_amounts() == [10_500, 4_500, 9_000, 4_000]
    }
  })
}

test "a ballot that's left open becomes a record of it, and leads to the results" with test_tabs {
  play(() => {
    church = with_ballots()
    wait(voting_time - 1m)
    tab = church.bob.open_tab(church.at("ballot"))
    wait(2m)
    expect tab.texts(css(".own-answer"))
      == ["You said no", "You said yes", "You said yes", "You said yes"]
    tab.click("Results")
    expect tab.has_text(
      css(".next-step"),
      "Voting closed at its deadline, on Thursday, March 4, 2027 at 9:00",
    )

    // The results may be shown on a big screen, so they leave out the reader's own answers.
    expect not tab.has_text(css("body"), "You said")
  })
}

test "once the ballots are counted, nobody can tell who cast which" {
  set_time_limit(5m)
  two_worlds.run(play, worlds => {
    church = with_open_vote()
    for voter in [church.cy, church.tess, signed_in("admin")] { church.vote(voter, "YYYY") }
    _ = worlds.secretly_either(
      owner: church.ann,
      outsiders: [church.cy, church.tess, signed_in("admin")],
      () => {
        church.vote(church.bob, "NNYY")
        church.ann.post_call(church.first_ballot("YYNN"))
      },
      () => {
        church.vote(church.bob, "YYNN")
        church.ann.post_call(church.first_ballot("NNYY"))
      },
    )
    church.tess.send(Server.closing.close_early(church.id))
  })
}

test "a lone ballot stays secret after the deadline, and so does who cast it" {
  set_time_limit(5m)
  two_worlds.run(play, worlds => {
    church = with_open_vote()
    _ = worlds.secretly_either(
      owner: church.ann,
      outsiders: [church.cy, church.tess, signed_in("admin")],
      () => church.ann.post_call(church.first_ballot("YYNN")),
      () => church.bob.post_call(church.first_ballot("NNNY")),
    )
    wait(voting_time + 1h)
    expect church.tess.send(Server.results.decisions(church.id)).is_empty()
  })
}

test "the final budget shows each line's change and history, and keeps its total" with test_tabs {
  play(() => {
    church = with_ballots()
    expect church.ann.send(Server.results.adopted(church.id)).is_empty()
    wait(voting_time + 1h)
    tab = church.ann.open_tab(church.at("adopted"))
    expect tab.texts(css(".stats dd")) == ["$3,500.50", "$3,500.50", "$550.25"]
    expect tab.texts(css("tbody td:nth-child(2)")) == ["$1,000.00", "$500.00", "$2,000.50"]
    expect tab.texts(css("tbody td:nth-child(3)")) == ["−$550.25", "+$100.00", "+$450.25"]
    expect tab.texts(css("tbody td:nth-child(4)")) == ["$449.75", "$600.00", "$2,450.75"]

    tab.click("History of Music")
    expect tab.texts(css(".history .event")) == [
      "In the draft",
      "Amendment 2: $450.25 to Roof",
      "Amendment 1: $300 to Youth",
      "Amendment 3: $100 to Youth",
      "Amendment 4: $50 from Youth",
      "Final amount",
    ]
    expect tab.texts(css(".history .balance")) == ["$1,000.00", "$549.75", "$449.75", "$449.75"]
    expect tab.texts(css(".history .badge"))
      == ["Applied", "Passed, but left out", "Applied", "Didn't pass"]
    expect tab.has_text(css(".history"), "Music had only $149.75 left to give")

    tab.click("Close")
    tab.click("History of Roof")
    expect tab.texts(css(".history .balance")) == ["$2,000.50", "$2,450.75", "$2,450.75"]
  })
}

test "the final budget can be downloaded, with its history" with test_tabs {
  play(() => {
    church = with_ballots()
    wait(voting_time + 1h)
    tab = church.ann.open_tab(church.at("adopted"))
    tab.click("Download")
    file = tab.downloads()[0]
    rows = csv.rows(file.text(), ',')
    expect file.name == "2027.csv" and rows.size == 4
    expect rows[1][..5] == ["Music", "1000.00", "-550.25", "449.75", "400.00"]
    expect rows[2][5].starts_with("Amendment 1 (+$300.00) passed, but was left out. When its turn")
    expect rows[2][5].ends_with("3 (+$100.00) was applied. Amendment 4 (−$50.00) didn't pass.")
  })
}

test "with no quorum, the final budget is the draft" with test_tabs {
  play(() => {
    church = with_open_vote()
    church.vote(church.ann, "YYYY")
    wait(voting_time + 1h)
    tab = church.bob.open_tab("/")
    tab.click("Read the budget")
    expect tab.has_text(css(".next-step"), "With 1 ballot, the quorum of 3 wasn't reached")
    expect tab.texts(css("tbody td:nth-child(4)")) == ["$1,000.00", "$500.00", "$2,000.50"]
  })
}

test "a line's history always ends at its final amount" (moves: List<(u8, u8, u8, Bool)>) {
  var lines = Map<Text, Line>(), funds = Map<Text, Fund>()
  for id in ["0", "1", "2"] {
    lines[id] = Line { name: "Line", note: "", amount: 2, restriction: none }
    funds[id] = Fund { amount: 2, restricted: 0 }
  }

  var motions = List<Motion>()
  for number, (from, step, cents, has_passed) in moves {
    (from_id, to_id) = ("{from % 3}", "{(from % 3 + 1 + step % 2) % 3}")
    yes = if has_passed { 3 } else { 0 }
    motions.push(Motion {
      number,
      from_id,
      to_id,
      sum: Usd.units(Int(cents) + 1),
      yes,
      no: 3 - yes,
    })
  }

  settled = settlement.settle(funds, motions)
  for id, amount in settled.amounts {
    expect (history_of(lines, settled, id).last()?.balance else 2) == amount
  }
}

test "two budgets that are voted on together are kept apart" {
  play(() => {
    first = with_ballots()
    second = Church { ..first, id: congregation.draft_by(first.tess) }
    second.tess.send(Server.budgets.publish(second.id))
    expect second.propose(second.ann, "Youth", "Roof", 20) == 1
    second.tess.send(second.opening())
    for voter in [second.ann, second.bob, second.cy] { second.vote(voter, "N") }
    wait(voting_time + 1h)
    expect first.ann.send(Server.results.decisions(second.id))
      == [Decided { number: 1, yes: 0, no: 3, fate: :defeated }]
    expect first.ann.send(Server.results.adopted(first.id))[0].adopted == 449.75
  })
}

test "on a phone, the final budget's search and Download share a row, above its sort"
    with test_tabs {
  play(() => {
    church = with_ballots()
    wait(voting_time + 1h)
    tab = church.ann.open_tab(church.at("adopted"))
    for width in [320, 390, 430] {
      tab.resize(width, 900)
      (search, download) = (tab.bounding_box("Search the lines"), tab.bounding_box("Download"))
      (bar, sort) = (tab.bounding_box(css(".toolbar")), tab.bounding_box(css("select")))
      expect search.y == download.y and search.height == download.height
      expect bar.height == search.height and sort.y > bar.y + bar.height

      // Together they fill the row.
      expect search.x == bar.x and download.x + download.width == bar.x + bar.width
      expect 0.0 < download.x - (search.x + search.width) <= 12.0
    }
  })
}
