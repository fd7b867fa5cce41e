import server/saved_state
import server/scenarios { checkpoint, set_peer, wait }
import ./account { joined }
import ./budgets
import ./congregation { unpublished_parish_of, voting_time, with_draft }
import ./mailbox { last_mail, mailed_code, mails_to }
import ./main { play }
import ./people
import ./voting_week { ten }

test "members are mailed once at each step, and nobody else is" with scenarios {
  play(() => {
    church = with_draft()
    _ = joined("mal")
    church.tess.send(Server.people.set_disabled(people.invited("di").1, true))
    since = checkpoint()

    church.tess.send(Server.budgets.publish(church.id))
    wait(1m)
    expect last_mail(since, "Bob").text.starts_with("The treasurer has published 2027.")

    _ = church.propose(church.ann, "Music", "Youth", 5)
    church.tess.send(church.opening())
    wait(1m)
    expect last_mail(since, "Bob").text.contains("https://app.example{church.at("ballot")}")

    wait(voting_time)
    expect last_mail(since, "Bob").text.contains("https://app.example{church.at("adopted")}")
    expect ["Ann", "Bob", "Tess", "mal", "di"].map(name => mails_to(since, name).size)
      == [3, 3, 3, 0, 0]
  })
}

test "when the relay comes back, only the mail that's still wanted goes" with scenarios {
  play(() => {
    (church, at_first) = (unpublished_parish_of(9).church, checkpoint())
    church.tess.send(Server.people.invite("Dee", "dee@example.com", :member))
    _ = mailed_code(at_first, "Dee")
    since = checkpoint()
    set_peer("smtp", :down)
    church.tess.send(Server.budgets.publish(church.id))
    _ = church.propose(church.ann, "Music", "Youth", 300)
    wait(1h)
    church.tess.send(church.opening())
    expect church.remind(["Ann", "Bob", "Dee"]) == 3
    church.vote(church.ann, "Y")
    church.tess.send(Server.people.withdraw(people.id_of(church.tess, "Dee")))
    wait(1h)
    set_peer("smtp", :ok)
    wait(1h)

    for name in ten[..9] {
      var subjects: List<Text> = ["Voting on the budget is open"]
      if name == "Bob" { subjects.insert(0, "A reminder to vote on the budget") }
      expect mails_to(since, name).map(it => it.subject).sorted() == subjects
    }

    expect mails_to(since, "Dee").is_empty()
  })
}

test "a call to vote isn't sent once it's too late" {
  poll = rows.Poll { closes_at: Moment.epoch() + 1h, quorum: 3 }
  var db = State {}, tx = saved_state.fake_tx("tess", Moment.epoch())
  member_id = people.add_person(edit tx, "ann", :member)
  db.budgets.put("b", Budget { title: "2027", introduction: "", stage: :voting(poll) })
  db.reminders.put(("b", member_id), tx.now)
  letter = Letter { member_id, budget_id: "b", topic: each(Topic.voting_opened, :reminder(tx.now)) }
  expect delivery_of(db, tx.members, letter, tx.now) is not none
  expect delivery_of(db, tx.members, letter, poll.closes_at) is none
}
