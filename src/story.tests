import ../share/dating { without_backdating }

pub fn hour(number: Int) -> Moment { Moment.epoch() + 1h * number }

pub fn story_about(topic_id: Str, from: Int, until: Int) -> Story {
  Story { author_id: "ann", topic_id, appears_at: hour(from), expires_at: hour(until) }
}

pub fn withdrawn(story: Story) -> Story {
  Story { ..story, withdrawal: Withdrawal { editor_id: "eve", at: hour(5) } }
}

pub fn ticked(story: Story) -> Story { Story { ..story, is_topic_only: true } }

test "a story is live from its earliest time until just before its expiration" {
  story = story_about("city", 2, 6)
  times = [hour(2) - 1us, hour(2), hour(6) - 1us, hour(6)]
  expect times.map(at => story.status(at)) == [:scheduled, :live, :live, :expired]
}

test "a withdrawn story is never live, even at a time before its withdrawal" {
  expect withdrawn(story_about("city", 2, 6)).status(hour(each(0..8))) is :withdrawn
}

test "a story isn't dated before readers could have seen it" {
  now = hour(9) + 30s
  expect without_backdating(hour(7), none, now) == hour(9)
  expect without_backdating(hour(7), hour(8), now) == hour(8)
  expect without_backdating(hour(7), hour(12), now) == hour(9)
}

test "a story that's edited as it's released doesn't count as updated" {
  story = story_about("city", 2, 6)
  expect Story { ..story, revised_at: hour(2) + 40s }.updated_at() is none
  expect Story { ..story, revised_at: hour(2) + 1m }.updated_at() == hour(2) + 1m
}
