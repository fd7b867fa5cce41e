import server/scenarios { checkpoint, wait }
import ./account { joined }
import ./budgets
import ./congregation { voting_time, with_draft }
import ./mailbox { last_mail, mails_to }
import ./main { play }
import ./people

test "members are mailed once at each step, and nobody else is" with scenarios {
  play(() => {
    church = with_draft()
    _ = joined("mal")
    church.tess.send(Server.people.set_disabled(people.invited("di").1, true))
    since = checkpoint()

    church.tess.send(Server.budgets.publish(church.id))
    wait(1m)
    expect last_mail(since, "Bob").text.starts_with("The treasurer has published 2027.")

    _ = church.propose(church.ann, "Music", "Youth", 5)
    church.tess.send(church.opening())
    wait(1m)
    expect last_mail(since, "Bob").text.contains("https://app.example{church.at("ballot")}")

    wait(voting_time)
    expect last_mail(since, "Bob").text.contains("https://app.example{church.at("adopted")}")
    expect ["Ann", "Bob", "Tess", "mal", "di"].map(name => mails_to(since, name).size)
      == [3, 3, 3, 0, 0]
  })
}

test "a call to vote isn't sent once it's too late" {
  poll = rows.Poll { closes_at: Moment.epoch() + 1h, quorum: 3 }
  budget = Budget { title: "2027", introduction: "", stage: :voting(poll) }
  news = each(News.voting_opened, :reminder(Moment.epoch()))
  expect words(news, budget, "/", Moment.epoch()) is not none
  expect words(news, budget, "/", poll.closes_at) is none
}
