import tasks
import server/saved_state
import server/scenarios { anonymous, checkpoint, kill, set_peer, start, wait }
import ./account { joined }
import ./budgets
import ./congregation { Church, Parish, draft_by, amended_parish_of }
import ./lines
import ./mailbox { reminder_counts, reminders_to }
import ./main { play }
import ./people { add_person, id_of, invited }
import ./reminders
import ./roll
import ./voting
import ./voting_week { Day, in_voting, open_until_friday, ten, wait_until }

with scenarios

fn mail_about(church: Church, title: Str, time_left: Str) -> Text {
  "Please remember to vote on {title}. Your ballot is private. Voting closes in {time_left}.\n\nhttps://app.example{church.at("ballot")}"
}

fn listed(church: Church) -> List<Voter> { church.tess.send(Server.reminders.list(church.id)) }

fn names_due(church: Church) -> List<Text> {
  listed(church).filter(it => it.is_due).map(it => it.name)
}

// To the minute.
fn last_reminded(church: Church, name: Str) -> Moment? {
  voter = listed(church).first_where(it => it.name == name) else panic("not listed")
  voter.reminded_at.map(at => at.round_down(1m))
}

test "all ten are reminded, which outlasts a restart and leaves the vote as it was" {
  play(() => {
    church = in_voting(amended_parish_of(10)).church
    expect names_due(church) == ten.map(name => Text(name))
    (before, since) = (church.overview(church.ann), checkpoint())
    expect church.remind(ten) == 10

    wait(1m)
    kill()
    start([])
    wait(1m)
    for name in ten {
      expect reminders_to(since, name) == [mail_about(church, "2027", "3 days")]
      expect last_reminded(church, name) == Day.tuesday.at(9)
    }

    expect names_due(church).is_empty()
    expect church.overview(church.ann) == before
    expect church.ann.send(Server.roll.turnout(church.id))
      == roll.Turnout { ballot_count: 0, roll: 10, is_complete: false }
  })
}

test "sending to nobody is refused, and someone who is left out can still be reminded" {
  play(() => {
    (church, since) = (in_voting(amended_parish_of(10)).church, checkpoint())
    expect church.remind([]) fails e and e.message == "Tick at least one member."
    expect reminder_counts(since, ten).sum() == 0
    expect church.remind(ten.filter(name => name != "Bob")) == 9
    expect reminder_counts(since, ten) == [1, 1, 1, 0, 1, 1, 1, 1, 1, 1]
    expect last_reminded(church, "Bob") is none and names_due(church) == ["Bob"]
  })
}

test "Ann can be reminded again after 24 hours, even if the deadline is put off meanwhile" {
  play(() => {
    Parish { church, admin, .. } = in_voting(amended_parish_of(10))
    since = checkpoint()
    expect church.remind(["Ann"]) == 1
    church.tess.send(Server.voting.extend(church.id, Day.saturday.at(12)))

    wait_until(Day.wednesday.at(8, 59))
    for treasurer in [church.tess, admin] {
      voters = treasurer.send(Server.reminders.list(church.id))
      expect voters.filter(it => not it.is_due).map(it => it.name) == ["Ann"]
      expect treasurer.send(church.reminding(["Ann"])) == 0
    }

    expect last_reminded(church, "Ann") == Day.tuesday.at(9)
    expect reminder_counts(since, ["Ann"]) == [1]
    wait(1m)
    expect names_due(church).has("Ann") and church.remind(["Ann"]) == 1
    expect last_reminded(church, "Ann") == Day.wednesday.at(9)
    expect reminder_counts(since, ["Ann"]) == [2]
  })
}

test "exactly 24 hours is enough, and a clock that was set back isn't" {
  (passed, count) = each((24h, 1), (24h - 1ms, 0), (0s, 0), (-25h, 0))
  first = Day.tuesday.at(9)
  var db = State {}, tx = saved_state.fake_tx("tess", Moment.epoch())
  ids: List<Text> = [add_person(edit tx, "ann", :member)]
  expect record(edit db.reminders, tx.members, first, "b", ids + ids) == ids
  expect record(edit db.reminders, tx.members, first + passed, "b", ids).size == count
}

test "two treasurers who send at once remind each member once" {
  play(() => {
    Parish { church, admin, .. } = in_voting(amended_parish_of(10))
    (senders, since) = ([church.tess, admin], checkpoint())
    sending = [church.reminding(["Ann", "Bob"]), church.reminding(["Bob", "Cy"])]
    simulate(only: [], () => {
      replies = tasks.map_index(2, i => senders[i].post_call(sending[i]))
      expect replies.map(reply => reply.body).sorted() == ["1", "2"]
    })

    expect reminder_counts(since, ten) == [0, 0, 1, 1, 1, 0, 0, 0, 0, 0]
  })
}

test "someone who may not vote isn't listed, and is skipped until they're admitted" {
  play(() => {
    parish = amended_parish_of(10)
    parish.admin.send(Server.people.set_disabled(invited("Eve").1, true))
    church = in_voting(parish).church
    (_, since) = (joined("Dee"), checkpoint())
    expect listed(church).map(it => it.name) == ten.map(name => Text(name))
    expect church.remind(["Dee", "Eve", "Cy"]) == 1
    expect church.tess.send(Server.reminders.send(church.id, ["nobody"])) == 0
    expect reminder_counts(since, ["Dee", "Eve", "Cy"]) == [0, 0, 1]

    church.tess.send(Server.people.admit(id_of(church.tess, "Dee")))
    church.tess.send(Server.people.invite("Fay", "fay@example.com", :member))
    expect names_due(church).ends_with(["Dee", "Fay"]) and church.remind(["Dee", "Fay"]) == 2
    expect reminder_counts(since, ["Dee", "Fay"]) == [1, 1]
  })
}

test "only a treasurer can see the list or send a reminder" {
  play(() => {
    parish = amended_parish_of(10)
    ((disabled, eve_id), (demoted, tom_id)) =
      (invited("Eve", :treasurer), invited("Tom", :treasurer))
    parish.admin.send(Server.people.set_disabled(eve_id, true))
    church = in_voting(parish).church
    parish.admin.send(Server.people.set_role(tom_id, :member))
    for outsider in [church.ann, joined("Dee"), anonymous(), disabled, demoted] {
      expect outsider.send(Server.reminders.list(church.id)) fails e
        and e.kind is :forbidden | :signed_out
      expect outsider.send(church.reminding(["Bob"])) fails e and e.kind is :forbidden | :signed_out
    }

    expect last_reminded(church, "Bob") is none
  })
}

test "a reminder is refused before voting opens, and once it has ended" {
  play(() => {
    parish = amended_parish_of(10)
    church = parish.church
    expect church.remind(["Ann"]) fails e and e.message == "Voting hasn't opened yet."
    unpublished = Church { ..church, id: draft_by(church.tess) }
    expect unpublished.remind(["Ann"]) fails e
      and e.message == "This draft hasn't been published yet."
    expect listed(church).is_empty()

    _ = in_voting(parish)
    if each(true, false) {
      parish.vote_and_close([10])
    } else {
      wait_until(Day.friday.at(11, 59))
      expect church.remind(["Bob"]) == 1
      wait_until(Day.friday.at(12))
    }

    expect church.remind(["Ann"]) fails e and e.message == "Voting has closed."
    expect listed(church).is_empty()
  })
}

// Opens a vote on a second budget.
fn building_fund(church: Church) -> Church {
  fund = Church { ..church, id: church.tess.send(Server.budgets.start("Building fund")) }
  draft = [congregation.line("Roof", 900, none), congregation.line("Porch", 100, none)]
  church.tess.send(Server.lines.add_all(fund.id, draft))
  church.tess.send(Server.budgets.publish(fund.id))
  _ = fund.propose(fund.ann, "Roof", "Porch", 50)
  open_until_friday(fund)
  fund
}

test "each budget's vote is separate" {
  play(() => {
    church = in_voting(amended_parish_of(10)).church
    fund = building_fund(church)
    wait_until(Day.tuesday.at(10))
    since = checkpoint()
    expect church.remind(["Ann"]) == 1
    wait(1m)
    expect fund.remind(["Ann"]) == 1
    expect last_reminded(church, "Ann") == Day.tuesday.at(10)
    expect last_reminded(fund, "Ann") == Day.tuesday.at(10, 1)
    wait(1m)
    expect reminders_to(since, "Ann")
      == [mail_about(church, "2027", "3 days"), mail_about(fund, "Building fund", "3 days")]
  })
}

test "someone who has voted gets no mail about that vote, but is counted and dated like the rest" {
  play(() => {
    church = in_voting(amended_parish_of(10)).church
    (fund, since) = (building_fund(church), checkpoint())
    church.vote(church.ann, "Y")
    wait_until(Day.tuesday.at(10))
    expect names_due(church).size == 10 and church.remind(["Ann", "Bob"]) == 2
    expect last_reminded(church, "Ann") == Day.tuesday.at(10) and names_due(church).size == 8
    expect reminder_counts(since, ["Ann", "Bob"]) == [0, 1]
    expect fund.remind(["Ann"]) == 1 and reminder_counts(since, ["Ann"]) == [1]
  })
}

// ## When mail can't get through

test "a reminder that's still waiting when voting ends is dropped" {
  is_put_off = each(false, true)
  play(() => {
    (church, since) = (in_voting(amended_parish_of(10)).church, checkpoint())
    wait_until(Day.friday.at(11))
    set_peer("smtp", :down)
    wait_until(Day.friday.at(11, 30))
    expect church.remind(["Bob"]) == 1
    if is_put_off {
      church.tess.send(Server.voting.extend(church.id, Day.saturday.at(12, 30)))
    }

    wait_until(Day.friday.at(13))
    set_peer("smtp", :ok)
    wait(3h)
    expect reminders_to(since, "Bob")
      == if is_put_off { [mail_about(church, "2027", "23 hours")] } else { [] }
  })
}

test "a waiting reminder outlasts a crash, but not its member's ballot or a newer reminder" {
  play(() => {
    (church, since) = (in_voting(amended_parish_of(10)).church, checkpoint())
    set_peer("smtp", :down)
    expect church.remind(["Ann", "Bob", "Cy"]) == 3
    church.vote(church.ann, "Y")
    wait(25h)
    expect church.remind(["Bob"]) == 1
    kill()
    start([])
    set_peer("smtp", :ok)
    wait(1h)
    expect reminder_counts(since, ["Ann", "Bob", "Cy"]) == [0, 1, 1]
  })
}
