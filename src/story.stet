// A story as it's saved, and when readers may see it. Its words are kept apart from the rest, since
// they're secret until it's live, and the page can be assembled without them.

// A form shows the message that follows each `where`.
pub type Headline = Text
  where not it.is_blank() and it.char_count() <= 140, "Write a headline of up to 140 characters."

pub type Summary = Text where it.char_count() <= 300, "Keep the summary to 300 characters."

pub type Body = Text
  where not it.is_blank() and it.char_count() <= 40_000,
    "Write the story, in up to 40,000 characters."

pub data Article { headline: Headline, summary: Summary, body: Body }

pub data Withdrawal { editor_id: Text, at: Moment }

// `revised_at` is when its words were last changed. `is_retimed` says whether an editor has ever
// changed either of its times. `is_topic_only` keeps it off the front page, except where a pin
// holds a position for it.
pub data Story {
  author_id: Text,
  topic_id: Text,
  appears_at: Moment,
  expires_at: Moment,
  revised_at: Moment? = none,
  withdrawal: Withdrawal? = none,
  is_retimed: Bool = false,
  is_topic_only: Bool = false,
} where appears_at < expires_at

pub type Status = scheduled | live | expired | withdrawn

// A withdrawal holds whatever the time is, so a clock that's set back can't undo it.
pub fn Story.status(self, at: Moment) -> Status {
  if @withdrawal is not none { return :withdrawn }
  if at < @appears_at { return :scheduled }
  if at < @expires_at { :live } else { :expired }
}

pub fn Story.is_live(self, at: Moment) -> Bool {
  claim result == (@withdrawal is none and @appears_at <= at < @expires_at)

  @status(at) is :live
}

// An edit is only an update to readers if it came after the minute in which the story appeared.
pub fn Story.updated_at(self) -> Moment? {
  at = try @revised_at
  if at.round_down(1m) > @appears_at { at } else { none }
}
