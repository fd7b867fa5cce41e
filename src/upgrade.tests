// Starts on a data folder that the built server wrote before amendments had marks, with the nine
// members and the draft of `parish_of_nine`. The 2026 budget has closed. The vote on 2027 is open
// until March 8, and everyone but Tess has voted.
import calls
import test_tabs { css }
import server/scenarios { anonymous, checkpoint }
import ./alternatives { alternatives_of, final_amounts }
import ./budgets
import ./closing
import ./congregation { Church }
import ./main { play_on }
import ./reminders { mail_counts }
import ./reset
import ./people
import ./results

with scenarios, test_tabs

const first_log: [u8] = embed "../test/data_before_marks/state.0"
const second_log: [u8] = embed "../test/data_before_marks/state.1"
const end_of_log: [u8] = embed "../test/data_before_marks/state.end"

// Tess stands in for everyone. A scene can't check a real hash, so she resets her password.
fn play_on_old_data(title: Str, scene: fn(Church) fails calls.CallError) {
  files: [(Str, [u8])] = [
    ("data/state.0", first_log),
    ("data/state.1", second_log),
    ("data/state.end", end_of_log),
  ]
  play_on(files, () => {
    since = checkpoint()
    anonymous().send(Server.reset.send_link("tess@example.com"))
    tess = people.accepted("tess", since)
    everything = tess.send(Server.budgets.list())
    id = (everything.first_where(it => it.heading.title == title) else panic("no budget")).id
    scene(Church { tess, ann: tess, bo: tess, cy: tess, id })
  })
}

test "a budget that closed before there were marks reads as it did" {
  play_on_old_data("2026", church => {
    tab = church.tess.open_tab(church.at("results"))
    expect tab.texts(css(".stats dd")) == ["2", "1", "1"]
    expect tab.texts(css("h3")) == [
      "Move $6,000 from Music to Youth",
      "Move $4,500 from Music to Youth",
      "Move $1,000 from Music to Youth",
      "Move $500 from Roof to Outreach",
    ]
    expect tab.texts(css(".tally")) == ["8 yes, 1 no", "7 yes, 2 no", "6 yes, 3 no", "2 yes, 7 no"]
    expect tab.texts(css(".reason")) == [
      "When its turn came, Music had only $4,000 left to give, which is $500 short. Amendment 1 had more support, and took $6,000. Another $2,000 in the line is restricted (Organ), and can't move.",
    ]
    expect final_amounts(church) == [5_000, 12_000, 9_000, 4_000]
    for screen in ["results", "amendments", "ballot"] {
      tab.visit(church.at(screen))
      expect tab.count(css(".amendment")) == 4 and tab.count(css(".relation")) == 0
      expect not tab.has_text(css("main"), "alternative")
    }
  })
}

test "a vote that opened before there were marks has no alternatives" {
  play_on_old_data("2027", church => {
    expect alternatives_of(church) == [[], [], []]
    expect church.tess.open_tab(church.at("ballot")).count(css(".adds-to")) == 3
    church.vote(church.tess, "YYY")
    church.tess.send(Server.closing.close_early(church.id))
    expect church.tess.send(Server.results.decisions(church.id)).map(it => (it.yes, it.fate))
      == [(7, :applied), (6, :applied), (5, :applied)]
    expect final_amounts(church) == [4_500, 12_500, 9_000, 4_000]
  })
}

test "in a vote that opened before there were reminders, nobody has been reminded" {
  play_on_old_data("2027", church => {
    (voters, since) = (church.tess.send(Server.reminders.list(church.id)), checkpoint())
    expect voters.size == 9 and voters.all(it => it.reminded_at is none and it.is_due)
    expect church.tess.send(Server.reminders.send(church.id, voters.map(it => it.id))) == 9
    expect mail_counts(since, ["Tess", "Ann"]) == [1, 0]
  })
}
