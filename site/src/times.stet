// Times, in the reader's own zone.
import locale
import ../../src/desk_log { Line }

// Gives only as much of the date as is needed by someone whose mind is on `seen_from`.
pub fn when(at: Moment, seen_from: Moment) -> Text {
  (day, this_day) = (locale.local_date(at), locale.local_date(seen_from))
  if day is none or day?.year != this_day?.year { return locale.date_time(at) }
  if day == this_day { return locale.moment_time(at) }
  "{locale.moment_date(at, :month_and_day)}, {locale.moment_time(at)}"
}

// Says "from now until 6:00 PM", or the like.
pub fn period(from: Moment, until: Moment?, now: Moment) -> Text {
  start = if from <= now { "now" } else { when(from, now) }
  if until is some(end) { "from {start} until {when(end, now)}" } else { "from {start} on" }
}

// What a line of the log says, followed by its pin's times if it has any.
pub fn log_text(line: Line) -> Text {
  var parts = List<Text>()
  if line.times.from is some(from) { parts.push("from {locale.date_time(from)}") }
  if line.times.until is some(until) { parts.push("until {locale.date_time(until)}") }
  if parts.is_empty() { line.what } else { "{line.what} ({parts.join(" ")})" }
}
