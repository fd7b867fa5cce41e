// The calendar of the scenes on reminders, in which the day and the hour matter.
import calls { Seen }
import time
import server/scenarios { wait }
import ./congregation { Church, Parish }
import ./voting

// A scene starts on Monday, March 1.
pub type Day = monday | tuesday | wednesday | thursday | friday | saturday

pub fn Day.at(self, hour: Int, minute: Int = 0) -> Moment {
  first = time.parse("2027-03-01T00:00:00Z") else panic("that's a time")
  first + 24h * Int(self) + 1h * hour + 1m * minute
}

pub fn wait_until(at: Moment) { wait(at - Clock.now()) }

// Voting opens on Monday at noon, and closes on Friday at noon. It's now Tuesday at 9:00.
pub fn in_voting(take parish: Parish) -> Parish {
  wait_until(Day.monday.at(12))
  open_until_friday(parish.church)
  wait_until(Day.tuesday.at(9))
  parish
}

pub fn open_until_friday(church: Church) {
  seen = Seen.of(church.overview(church.tess))
  church.tess.send(Server.voting.open(seen, Day.friday.at(12), 3))
}

// The names in a parish of ten.
pub const ten: [Str] = [
  "Admin", "Tess", "Ann", "Bob", "Cy", "member5", "member6", "member7", "member8", "member9",
]
