// Times, in the reader's own zone.
import locale
import ../../src/desk_log { Line }
import ../../src/schedule { Times }

// Gives only as much of the date as is needed by someone whose mind is on `seen_from`.
pub fn when(at: Moment, seen_from: Moment) -> Text {
  (day, this_day) = (locale.local_date(at), locale.local_date(seen_from))
  if day is none or day?.year != this_day?.year { return locale.date_time(at) }
  if day == this_day { return locale.moment_time(at) }
  "{locale.moment_date(at, :month_and_day)}, {locale.moment_time(at)}"
}

// Says "from now until 6:00 PM", or the like.
pub fn period(from: Moment, until: Moment?, now: Moment) -> Text {
  start = if from <= now { "now" } else { when(from, now) }
  if until is some(end) { "from {start} until {when(end, now)}" } else { "from {start} on" }
}

pub fn of_pin(run: Times, seen_from: Moment) -> Text {
  limits(run, at => when(at, seen_from)) else "with no times"
}

// What a line of the log says, followed by its pin's times if it has any.
pub fn log_text(line: Line) -> Text {
  run = limits(line.times, at => locale.date_time(at)) else return line.what
  "{line.what} ({run})"
}

fn limits(run: Times, show: fn(Moment) -> Text) -> Text? {
  match (run.from, run.until) {
    (some(from), some(until)) => "from {show(from)} until {show(until)}"
    (some(from), none) => "from {show(from)}"
    (none, some(until)) => "until {show(until)}"
    (none, none) => none
  }
}
