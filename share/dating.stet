// How a story is dated. The server goes by this, and the form uses it to work out a story's run.

// The code of a refusal that the form turns into a question.
pub const may_be_a_slip = "may_be_a_slip"

// Returns the time to save when someone asks for a story to appear at `asked`. A story can't be
// dated before readers could first have seen it. So one that took an hour to write still counts as
// new. `saved` is the time that it had before, if it's being edited.
pub fn without_backdating(asked: Moment, saved: Moment?, now: Moment) -> Moment {
  // This never breaks an embargo, and doesn't move a time that was left alone.
  claim result >= asked
  claim if asked >= now or asked == saved { result == asked }

  // A story is dated before this minute only if it already was, and then no earlier than it was.
  claim result >= now.round_down(1m) or (saved is some(before) and result >= before)

  // A time is moved no further than that takes, so the story isn't held back or made to look newer.
  claim if result != asked { result <= now.round_down(1m) and result <= (saved else now) }

  this_minute = now.round_down(1m)
  max(asked, min(saved else this_minute, this_minute))
}
