// The mail that tells each member when a budget moves on, since they're at home and may not look,
// and the mail that reminds one of them to vote.
import error
import json { Json }
import smtp
import server/backend { Tx }
import server/jobs
import server/mail
import ./mail_settings { Mailer }
import ./roles
import ./rows { Budget }
import ./state { database, State }

// A reminder has the time at which Send was pressed.
pub type News = published | voting_opened | closed | reminder(Moment)

News is Json

// The address and the words are looked up when it's sent, since either may change while it waits.
data Letter { member_id: Text, budget_id: Text, news: News }

Letter is Json { is_saved = true }

data Letters {}

Letters is jobs.Queue {
  name = "announcements"
  Value = Letter
}

pub fn announce(edit tx: Tx, budget_id: Str, news: News) {
  proved require news is not :reminder(_)

  for person in tx.members.list().items.filter(roles.is_on_roll) {
    Letters {}.add(edit tx, "congregation", Letter { member_id: person.id, budget_id, news })
  }
}

// This queues a letter even if they've voted, so that what's saved doesn't depend on that.
pub fn remind(edit tx: Tx, budget_id: Str, member_id: Str) {
  Letters {}.add(edit tx, "congregation", Letter { member_id, budget_id, news: :reminder(tx.now) })
}

// Runs until the server stops. account_mail.stet logs what's wrong with the settings.
pub fn send_all() {
  mailer = mail_settings.mailer() catch _ { return }
  site_url = mail_settings.site_url() catch _ { return }
  Letters {}.run_calls(database, :one_peer, job => send(mailer, site_url, job.value))
}

fn send(mailer: Mailer, site_url: Href, letter: Letter) {
  person = database.members().get(letter.member_id) else return
  if not roles.is_on_roll(person) { return }
  if is_needless(database.state(), letter) { return }
  budget = database.state().budgets.get(letter.budget_id) else return
  link: Href = "{site_url}/budgets/{letter.budget_id}"
  (subject, text) = words(letter.news, budget, link, Clock.now()) else return

  address = smtp.Address.parse_international(person.name)
    else fail jobs.give_up(error.other("a member's address isn't valid"))
  message = smtp.Mail {
    sender: smtp.Mailbox { name: "Church Budget", address: mailer.sender },
    to: [smtp.Mailbox { name: "", address }],
    subject,
    text,
  }

  jobs.require_sent(mail.try_send_smtp(mailer.relay, "", message))
}

// A reminder that has been overtaken is dropped too, or after a long outage two would come
// together.
fn is_needless(db: State, letter: Letter) -> Bool {
  :reminder(pressed_at) = letter.news else return false
  key = (letter.budget_id, letter.member_id)
  db.ballots.has(key) or db.reminders.get(key) != pressed_at
}

// The subject and the text, or none if the news is stale.
fn words(news: News, budget: Budget, link: Href, now: Moment) -> (Text, Text)? {
  title = budget.title
  match (news, budget.stage) {
    (:published, :proposing) => (
      "The draft budget is ready to read",
      "The treasurer has published {title}. Read it, and propose any amendments before voting opens.\n\n{link}\n",
    )
    (:voting_opened, :voting(poll)) if now < poll.closes_at => (
      "Voting on the budget is open",
      "Please say yes or no to each amendment to {title}. Your ballot is private. Voting closes in {time_left(poll.closes_at - now)}.\n\n{link}/ballot\n",
    )
    (:reminder(_), :voting(poll)) if now < poll.closes_at => (
      "A reminder to vote on the budget",
      "Please remember to vote on {title}. Your ballot is private. Voting closes in {time_left(poll.closes_at - now)}.\n\n{link}/ballot\n",
    )
    (:closed, :closed(_)) => (
      "The budget is settled",
      "{title} has closed. See what each line came to, and why.\n\n{link}/adopted\n",
    )
    else => none
  }
}

// The server doesn't know the reader's time zone. This rounds down, so that nobody comes too late.
fn time_left(length: Duration) -> Text {
  hours = length.ms() / 1h.ms()
  if hours == 0 { return "less than an hour" }
  if hours < 48 { hours.with_noun("hour", "hours") } else { "{hours / 24} days" }
}

expect time_left(59m) == "less than an hour" and time_left(90m) == "1 hour"
expect time_left(47h) == "47 hours" and time_left(167h) == "6 days"
