import ./layout { Layout, block_of }
import ./story { hour, story_about, ticked, withdrawn }

pub fn sample_stories() -> Stories {
  listed: List<(Text, Story)> = [
    ("flood", story_about("city", 1, 12)),
    ("derby", story_about("sport", 4, 24)),
    ("bridge", story_about("city", 3, 24)),
    ("rowing", story_about("sport", 2, 24)),
    ("budget", story_about("city", 18, 30)),
    ("rumor", withdrawn(story_about("city", 5, 24))),
  ]

  Map.of(listed, entry => entry)
}

// A block of two for any topic, then two for the city and one for sport.
pub fn sample_layout() -> Layout {
  blocks: List<layout.Block> = [
    block_of("top", none, [none, none]),
    block_of("town", "city", [none, none]),
    block_of("back", "sport", [none]),
  ]

  Layout { blocks }
}

// These stories are pinned to the city's slots, even if they aren't live.
pub fn sample_slots(city_pins: List<Text?> = [none, none]) -> List<Slot> {
  var slots = sample_layout().slots(Stories(), hour(0))
  for i, id in city_pins { slots[2 + i].holder_id = id }
  slots
}

fn page_at(time: Int, city_pins: List<Text?> = [none, none]) -> Text {
  assemble(sample_slots(city_pins), sample_stories(), hour(time)).map(id => id else "-").join(" ")
}

test "higher blocks choose first, and the page changes as stories appear and expire" {
  expect page_at(0) == "- - - - -"
  expect page_at(9) == "derby bridge flood - rowing"
  expect page_at(12) == "derby bridge - - rowing"
  expect page_at(18) == "budget derby bridge - rowing"
  expect page_at(24) == "budget - - - -"
  expect page_at(80_000_000) == "- - - - -"
}

test "a higher block can't take a pinned story, whatever its topic" {
  expect page_at(9, city_pins: [none, "derby"]) == "bridge rowing flood derby -"
}

test "a pinned story doesn't move up when the position above it is empty" {
  expect page_at(9, city_pins: [none, "flood"]) == "derby bridge - flood rowing"
}

test "a position fills itself while its pinned story isn't live" {
  expect page_at(9, city_pins: [each("budget", "rumor", "unknown"), none]) == page_at(9)
  expect page_at(18, city_pins: ["flood", "budget"]) == "derby bridge - budget rowing"
}

test "a story that's for its topic's page only is on the front just where it's pinned" {
  var stories = sample_stories()
  stories["bridge"] = ticked(story_about("city", 3, 24))
  expect assemble(sample_slots(), stories, hour(9)) == ["derby", "rowing", "flood", none, none]
  expect assemble(sample_slots(city_pins: [none, "bridge"]), stories, hour(9))
    == ["derby", "rowing", "flood", "bridge", none]
}

// ## Against a plain model
// The ranges are small, so that ties and clashes are common.

type Few = Int where 0 <= it <= 2
type StoryNumber = Int where 0 <= it <= 7

data DrawnStory {
  number: StoryNumber,
  topic: Few,
  start: Few,
  length: Few,
  is_withdrawn: Bool,
  is_topic_only: Bool,
}

data DrawnSlot { topic: Few?, holder: StoryNumber? }
pub data Drawn { drawn_stories: List<DrawnStory>, drawn_slots: List<DrawnSlot> }

pub fn Drawn.stories(self) -> Stories {
  var stories = Stories()
  for drawn in @drawn_stories {
    var story = story_about("{drawn.topic}", drawn.start, Int(drawn.start) + drawn.length + 1)
    story.is_topic_only = drawn.is_topic_only
    stories["{drawn.number}"] = if drawn.is_withdrawn { withdrawn(story) } else { story }
  }

  stories
}

pub fn Drawn.slots(self) -> List<Slot> {
  @drawn_slots.map(drawn => Slot {
    block_id: "",
    block_title: "",
    position: 0,
    topic_id: drawn.topic.map(topic => "{topic}"),
    holder_id: drawn.holder.map(number => "{number}"),
  })
}

// This works the other way round from `assemble`. Each story in turn looks for a slot.
pub fn plain_page(slots: [Slot], stories: Stories, at: Moment) -> List<Text?> {
  var queue = List<(Moment, Text, Text)>()
  for id, story in stories {
    // Unless it's pinned, a ticked story might as well not be there.
    if story.is_topic_only and not slots.any(slot => slot.holder_id == id) { continue }
    if story.withdrawal is none and story.appears_at <= at < story.expires_at {
      queue.push((story.appears_at, id, story.topic_id))
    }
  }

  var page: List<Text?> = List.filled(slots.size, none)
  for (_, id, topic_id) in queue.sorted().reversed() {
    var place = slots.find_where(slot => slot.holder_id == id)
    for i, slot in slots {
      is_held = queue.any(it => slots.find_where(other => other.holder_id == it.1) == i)
      is_open = page[i] is none and not is_held and (slot.topic_id else topic_id) == topic_id
      if place is none and is_open { place = i }
    }

    if place is some(i) { page[i] = id }
  }

  page
}

test "the page is the plain model's" (drawn: Drawn) {
  at = hour(each(0..5))
  expect assemble(drawn.slots(), drawn.stories(), at)
    == plain_page(drawn.slots(), drawn.stories(), at)
}

test "the order that stories are read in makes no difference" (drawn: Drawn) {
  (stories, at) = (drawn.stories(), hour(each(0..5)))
  backwards = Map.of(stories.keys().reversed(), id => (id, stories.get(id) else never))
  expect assemble(drawn.slots(), backwards, at) == assemble(drawn.slots(), stories, at)
}
