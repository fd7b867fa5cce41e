// Reads the mail that a scene's server has sent. Each person's address is made from their name.
import server/scenarios { Checkpoint, becomes_true, wait }

pub data Mail { subject: Text, text: Text }

// What has reached someone, oldest first.
pub fn mails_to(since: Checkpoint, name: Str) -> List<Mail> {
  to_them: Text = "mail {name.lower_ascii()}@example.com"
  sent = since.outgoing_calls("MAIL ").filter(it => it.text.lower_ascii().starts_with(to_them))
  sent.map(it => Mail { subject: it.header("Subject"), text: it.body.lines().join("\n") })
}

pub fn last_mail(since: Checkpoint, name: Str) -> Mail {
  copy (mails_to(since, name).last() else panic("they have had no mail"))
}

// Returns the code in the newest mail to them, which starts with that or with a link that ends in
// it.
pub fn mailed_code(since: Checkpoint, name: Str) -> Text {
  expect becomes_true(20s, () => not mails_to(since, name).is_empty())
  line = copy last_mail(since, name).text.lines()[0]
  Text(line.cut('#').1 else line)
}

// The text of each reminder that has reached someone.
pub fn reminders_to(since: Checkpoint, name: Str) -> List<Text> {
  mails_to(since, name)
    .filter(it => it.subject.starts_with("A reminder to vote"))
    .map(it => it.text)
}

// Gives the mail a moment to go, and then counts each person's reminders.
pub fn reminder_counts(since: Checkpoint, names: [Str]) -> List<Int> {
  wait(5s)
  names.map(name => reminders_to(since, name).size)
}
