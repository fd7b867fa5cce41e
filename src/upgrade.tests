// Starts on data folders that earlier releases of the built server wrote.
import calls
import test_tabs { css }
import server/scenarios { Checkpoint, TestClient, anonymous, checkpoint, wait }
import ./budgets
import ./closing
import ./congregation { Church, line, voting_time }
import ./mailbox { mails_to, reminder_counts }
import ./main { play_on }
import ./reset
import ./people
import ./results
import ./account
import ./reminders

with scenarios, test_tabs

// A scene can't check a real hash, so each person resets their password.
fn signed_in_afresh(name: Str) -> TestClient {
  since = checkpoint()
  anonymous().send(Server.reset.send_link("{name}@example.com"))
  people.accepted(name, since)
}

// Tess stands in for everyone.
fn play_on_old_data(files: [(Str, [u8])], title: Str, scene: fn(Church) fails calls.CallError) {
  play_on(files, () => {
    tess = signed_in_afresh("tess")
    everything = tess.send(Server.budgets.list())
    id = (everything.first_where(it => it.heading.title == title) else panic("no budget")).id
    scene(Church { tess, ann: tess, bob: tess, cy: tess, id })
  })
}

// ## Before amendments had marks

// This has the nine members and the draft of `parish_of`. The 2026 budget has closed. The vote
// on 2027 is open until March 8, and everyone but Tess has voted.
const before_marks: [(Str, [u8])] = [
  ("data/state.0", unmarked_0),
  ("data/state.1", unmarked_1),
  ("data/state.end", unmarked_end),
]

const unmarked_0: [u8] = embed "../test/data_before_marks/state.0"
const unmarked_1: [u8] = embed "../test/data_before_marks/state.1"
const unmarked_end: [u8] = embed "../test/data_before_marks/state.end"

test "a budget that closed before there were marks reads as it did" {
  play_on_old_data(before_marks, "2026", church => {
    tab = church.tess.open_tab(church.at("results"))
    expect tab.texts(css(".stats dd")) == ["2", "1", "1"]
    expect tab.texts(css("h3")) == [
      "Move $6,000 from Music to Youth",
      "Move $4,500 from Music to Youth",
      "Move $1,000 from Music to Youth",
      "Move $500 from Roof to Outreach",
    ]
    expect tab.texts(css(".tally")) == ["8 yes, 1 no", "7 yes, 2 no", "6 yes, 3 no", "2 yes, 7 no"]
    expect tab.texts(css(".reason")) == [
      "When its turn came, Music had only $4,000 left to give, which is $500 short. Amendment 1 had more support, and took $6,000. Another $2,000 in the line is restricted (Organ), and can't move.",
    ]
    expect church.final_amounts() == [5_000, 12_000, 9_000, 4_000]
    for screen in ["results", "amendments", "ballot"] {
      tab.visit(church.at(screen))
      expect tab.count(css(".amendment")) == 4 and tab.count(css(".relation")) == 0
      expect not tab.has_text(css("main"), "alternative")
    }
  })
}

test "a vote that opened before there were marks has no alternatives" {
  play_on_old_data(before_marks, "2027", church => {
    expect church.alternatives() == [[], [], []]
    expect church.tess.open_tab(church.at("ballot")).count(css(".adds-to")) == 3
    church.vote(church.tess, "YYY")
    church.tess.send(Server.closing.close_early(church.id))
    expect church.tess.send(Server.results.decisions(church.id)).map(it => (it.yes, it.fate))
      == [(7, :applied), (6, :applied), (5, :applied)]
    expect church.final_amounts() == [4_500, 12_500, 9_000, 4_000]
  })
}

test "in a vote that opened before there were reminders, nobody has been reminded" {
  play_on_old_data(before_marks, "2027", church => {
    (voters, since) = (church.tess.send(Server.reminders.list(church.id)), checkpoint())
    expect voters.size == 9 and voters.all(it => it.reminded_at is none and it.is_due)
    expect church.tess.send(Server.reminders.send(church.id, voters.map(it => it.id))) == 9
    expect reminder_counts(since, ["Tess", "Ann"]) == [1, 0]
  })
}

// ## Before names were checked for disguises

// The draft is that of `parish_of`, but its first line is `music`. Bob is called `ann`, and
// `eve` hasn't accepted her invitation.
const with_disguises: [(Str, [u8])] = [
  ("data/state.0", disguised_0),
  ("data/state.1", disguised_1),
  ("data/state.end", disguised_end),
]

const disguised_0: [u8] = embed "../test/data_with_disguised_names/state.0"
const disguised_1: [u8] = embed "../test/data_with_disguised_names/state.1"
const disguised_end: [u8] = embed "../test/data_with_disguised_names/state.end"

const ann = "Ann\u{2800}"
const eve = "\u{415}ve"
const music = "Musi\u{441}"

test "names that would now be refused stay, and stop nothing" {
  play_on_old_data(with_disguises, "2027", church => {
    (tess, bob) = (church.tess, signed_in_afresh("bob"))
    _ = church.propose(bob, music, "Youth", 300)
    expect church.listed(1).proposer == ann and church.listed(1).from_name == music
    tess.send(Server.people.invite(eve, "eve@example.com", :member))

    office = tess.open_tab(church.at())
    office.click("Edit {music}")
    office.type("Amount", "13,000")
    office.click("Save")
    expect church.line(music).details.amount == 13_000
    office.close()  // An open tab would keep asking for changes all through the three days.

    tess.send(church.opening())
    for voter in [tess, bob, signed_in_afresh("cy")] { church.vote(voter, "Y") }
    wait(voting_time + 1m)
    expect church.final_amounts() == [12_700, 5_300, 9_000, 4_000]

    tab = bob.open_tab("/account")
    tab.click("Change name")
    expect tab.is_visible("Your name has been changed.")
    tab.type("Your name", "Dee")
    tab.click("Change name")
    expect bob.send(Server.account.my_name()) == "Dee" and church.listed(1).proposer == ann
  })
}

// ## With mail that hadn't gone

// No mail could be sent while three budgets were published. Tess closed 2026, opened the vote on
// 2027 until March 8, and reminded Ann and Bob. Ann then voted.
const with_waiting_mail: [(Str, [u8])] = [
  ("data/state.0", waiting_0),
  ("data/state.1", waiting_1),
  ("data/state.end", waiting_end),
]

const waiting_0: [u8] = embed "../test/data_with_waiting_mail/state.0"
const waiting_1: [u8] = embed "../test/data_with_waiting_mail/state.1"
const waiting_end: [u8] = embed "../test/data_with_waiting_mail/state.end"

test "each kind of mail that an earlier release queued is sent, if it's still wanted" {
  play_on(with_waiting_mail, () => {
    wait(1m)
    news: List<Text> = [
      "The budget is settled",
      "The draft budget is ready to read",
      "Voting on the budget is open",
    ]
    since_start = Checkpoint {}
    expect mails_to(since_start, "Ann").map(it => it.subject).sorted() == news
    expect mails_to(since_start, "Bob").map(it => it.subject).sorted()
      == ["A reminder to vote on the budget"] + news
  })
}
