import ./assembly { sample_slots, sample_stories }
import ./layout { Slot }
import ./story { hour, ticked }

fn verdict_for(id: Str, time: Int, slots: [Slot]) -> Verdict {
  stories = sample_stories()
  explain(Edition(slots, stories, hour(time)), id, stories.get(id) else never)
}

test "a story that's on the page is told where" {
  slots = sample_slots(city_pins: ["budget", "derby"])
  expect verdict_for("derby", 9, slots)
    == :placed(Placing { block_title: "town", position: 1, is_pinned: true })
  expect verdict_for("flood", 9, slots)
    == :placed(Placing { block_title: "town", position: 0, is_pinned: false })
}

test "a story that isn't live is told why, and a withdrawal comes before any other reason" {
  expect verdict_for("budget", 17, sample_slots()) is :too_early
  expect verdict_for("flood", 12, sample_slots()) is :expired
  expect verdict_for("rumor", each(0, 9, 30), sample_slots()) is :withdrawn
}

test "a live story is told whether no block takes its topic, or they're all full" {
  slots = sample_slots(city_pins: ["rowing", none])
  expect verdict_for("derby", 9, slots[2..4]) is :no_block
  expect verdict_for("flood", 9, slots[..3])
    == :crowded_out(Crowd { block_titles: ["top", "town"], pinned: 1, newer: 2 })
}

test "a ticked story is told so in place of no room or no block, and of no other verdict" {
  var stories = sample_stories()
  for id in stories.keys() { stories[id] = ticked(stories.get(id) else never) }
  page = Edition(sample_slots(city_pins: ["bridge", none])[2..3], stories, hour(9))
  verdicts = stories.map((id, story) => explain(page, id, story))
  expect verdicts == [
    :topic_only,  // There's no room for Flood.
    :topic_only,  // No block takes Derby.
    :placed(Placing { block_title: "town", position: 0, is_pinned: true }),
    :topic_only,
    :too_early,
    :withdrawn,
  ]
  expect explain(
    Edition(sample_slots(), stories, hour(12)),
    "flood",
    stories.get("flood") else never,
  ) is :expired
}
