// How the page words a date and a time.
import locale

// In the reader's own time zone, as in "Monday, March 8, 2027 at 9:00 AM".
pub fn moment_text(at: Moment) -> Text {
  "{locale.moment_date(at, :full)} at {locale.moment_time(at)}"
}
