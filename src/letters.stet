// The mail about a budget, for members who are at home and may not look. An announcement tells them
// all that it has moved on, and a reminder asks one of them to vote. Both wait in one queue.
import error
import json { Json }
import smtp
import server/backend { Tx }
import server/jobs
import server/mail
import server/members { Members }
import ./access
import ./mail_settings { Mailer }
import ./roles
import ./rows { Budget }
import ./state { database, State }

// ## Queueing

// A reminder has the time at which Send was pressed.
type Topic = published | voting_opened | closed | reminder(Moment)

Topic is Json

// The address and the words are looked up when it's sent, since either may change while it waits.
data Letter { member_id: Text, budget_id: Text, topic: Topic }

// Mail that's waiting was saved with the names "news" and "announcements", so they have to stay.
Letter is Json {
  is_saved = true
  topic as "news"
}

data Letters {}

Letters is jobs.Queue {
  name = "announcements"
  Value = Letter
}

// What can be announced.
pub table News  | topic: Topic {
  published     | :published
  voting_opened | :voting_opened
  closed        | :closed
}

pub fn announce(edit tx: Tx, budget_id: Str, news: News) {
  claim before post(_, letter) { letter.topic is not :reminder(_) }

  for person in tx.members.list().items.filter(roles.is_on_roll) {
    post(edit tx, Letter { member_id: person.id, budget_id, topic: news.topic })
  }
}

// This queues a letter even if they've voted, so that what's saved doesn't depend on that.
pub fn remind(edit tx: Tx, budget_id: Str, member_id: Str) {
  post(edit tx, Letter { member_id, budget_id, topic: :reminder(tx.now) })
}

fn post(edit tx: Tx, take letter: Letter) { Letters {}.add(edit tx, "congregation", letter) }

// ## Sending

// Runs until the server stops. account_mail.stet logs what's wrong with the settings.
pub fn send_all() {
  mailer = mail_settings.mailer() catch _ { return }
  site_url = mail_settings.site_url() catch _ { return }
  Letters {}.run_calls(database, :one_peer, job => send(mailer, site_url, job.value))
}

fn send(mailer: Mailer, site_url: Href, letter: Letter) {
  now = Clock.now()
  delivery = delivery_of(database.state(), database.members().value, letter, now) else return
  link: Href = "{site_url}/budgets/{letter.budget_id}"
  (subject, text) = words(letter.topic, delivery.budget, link, now)

  address = smtp.Address.parse_international(delivery.email)
    else fail jobs.give_up(error.other("a member's address isn't valid"))
  message = smtp.Mail {
    sender: smtp.Mailbox { name: "Church Budget", address: mailer.sender },
    to: [smtp.Mailbox { name: "", address }],
    subject,
    text,
  }

  jobs.require_sent(mail.try_send_smtp(mailer.relay, "", message))
}

// A letter's address and budget, as they are when it goes out.
data Delivery { email: Text, budget: Budget }

// Returns none if the letter is no longer wanted. Nothing else decides to drop one.
fn delivery_of(db: State, people: Members, letter: Letter, now: Moment) -> Delivery? {
  person = try people.get(letter.member_id)
  budget = try db.budgets.get(letter.budget_id)
  key = (letter.budget_id, letter.member_id)
  is_wanted = roles.is_on_roll(person) and match (letter.topic, access.phase_of(budget, now)) {
    (:published, :proposing) | (:voting_opened, :voting) | (:closed, :closed) => true

    // Only the newest reminder goes, or after a long outage two would come together.
    (:reminder(pressed_at), :voting) =>
      not db.ballots.has(key) and db.reminders.get(key) == pressed_at
    else => false
  }

  if is_wanted { Delivery { email: person.name, budget } } else { none }
}

// ## Wording

// The subject and the text.
fn words(topic: Topic, budget: Budget, link: Href, now: Moment) -> (Text, Text) {
  title = budget.title
  match topic {
    :published => (
      "The draft budget is ready to read",
      "The treasurer has published {title}. Read it, and propose any amendments before voting opens.\n\n{link}\n",
    )
    :voting_opened => (
      "Voting on the budget is open",
      "Please say yes or no to each amendment to {title}. {how_to_vote(budget, link, now)}",
    )
    :reminder(_) => (
      "A reminder to vote on the budget",
      "Please remember to vote on {title}. {how_to_vote(budget, link, now)}",
    )
    :closed => (
      "The budget is settled",
      "{title} has closed. See what each line came to, and why.\n\n{link}/adopted\n",
    )
  }
}

fn how_to_vote(budget: Budget, link: Href, now: Moment) -> Text {
  :voting(poll) = budget.stage else panic("a call to vote only goes while voting is open")
  "Your ballot is private. Voting closes in {time_left(poll.closes_at - now)}.\n\n{link}/ballot\n"
}

// The server doesn't know the reader's time zone. This rounds down, so that nobody comes too late.
fn time_left(length: Duration) -> Text {
  hours = length.ms() / 1h.ms()
  if hours == 0 { return "less than an hour" }
  if hours < 48 { hours.with_noun("hour", "hours") } else { "{hours / 24} days" }
}

expect time_left(59m) == "less than an hour" and time_left(90m) == "1 hour"
expect time_left(47h) == "47 hours" and time_left(167h) == "6 days"
