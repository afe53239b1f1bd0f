// Which of a story's times its writer can't change, and why. The form shows these locks, and an
// edit is checked against them.
import calls
import ./story { Story }

// `why` is written for the reporter.
pub data Lock { why: Text, may_postpone: Bool = false }

pub data Locks { appears_at: Lock? = none, expires_at: Lock? = none }

// For this long, a writer can pull back a story that was filed without its embargo.
const grace_minutes = 10

// If a time is locked for several reasons, this gives one that would outlast a pin.
pub fn for_reporter(saved: Story, is_pinned: Bool, now: Moment) -> Locks {
  var locks = Locks {}
  if saved.is_retimed or is_pinned {
    cause = if saved.is_retimed {
      "An editor has set this story's times"
    } else {
      "This story is pinned"
    }

    locks.expires_at = fixed("expiration", cause)
    locks.appears_at = if now < saved.appears_at {
      only_later(cause)
    } else {
      fixed("earliest time", cause)
    }
  }

  if saved.appears_at <= now - 1m * grace_minutes {
    locks.appears_at =
      fixed("earliest time", "This story was due {grace_minutes} minutes ago or more")
  }

  locks
}

fn fixed(time: Str, cause: Str) -> Lock {
  Lock { why: "{cause}, so you can't change its {time}. Ask an editor." }
}

fn only_later(cause: Str) -> Lock {
  why = "{cause}, so you can only postpone it. Ask an editor to make its earliest time sooner."
  Lock { why, may_postpone: true }
}

// Fails with a message for the field, if the times that were typed break a lock.
pub fn Locks.check(self, saved: Story, appears_at: Moment, expires_at: Moment) {
  check_field("appears_at", @appears_at, saved.appears_at, appears_at)
  check_field("expires_at", @expires_at, saved.expires_at, expires_at)
}

fn check_field(field: Str, found: Lock?, saved: Moment, typed: Moment) {
  lock = found else return
  if typed == saved or (lock.may_postpone and typed > saved) { return }
  fail calls.invalid(lock.why, field: field)
}
