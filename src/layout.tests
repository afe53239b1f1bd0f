import ./schedule { pin_of }
import ./story { hour }

// Each position has a pin with no times, or none.
pub fn block_of(id: Str, topic_id: Text?, pinned: List<Text?>) -> Block {
  Block { id, title: id, topic_id, style: :columns, pins: pinned.map(untimed_pins) }
}

pub fn top_with(pins: List<List<Pin>>) -> Block { Block { ..block_of("top", none, [none]), pins } }

test "a pin that was saved before pins had times has neither" {
  saved = BlockV1 { id: "a", title: "Top", topic_id: "city", style: :lead, pins: [none, "flood"] }
  pins: List<List<Pin>> = [[], [pin_of("flood", none, none)]]
  expect Block.upgrade(saved)
    == Block { id: "a", title: "Top", topic_id: "city", style: :lead, pins }
}

fn order_after_move(block_id: Str, above: Str?) -> Text {
  var layout = Layout { blocks: ["a", "b", "c"].map(id => block_of(id, none, [none])) }
  layout.move(block_id, above)
  layout.blocks.map(block => block.id).join("")
}

test "a block moves above another, or to the end" {
  expect order_after_move("c", "a") == "cab"
  expect order_after_move("a", "c") == "bac"
  expect order_after_move("a", none) == "bca"
  expect order_after_move("b", "b") == "abc"
  expect order_after_move("a", "gone") fails e and e.kind is :not_found
}

test "a block can shrink as far as its last pin, and no further until that ends" {
  flood = pin_of("flood", 2, 4)
  (block, now) = (top_with([[], [flood], []]), each(hour(0), hour(4) - 1us))
  expect block.with_settings(Settings { title: "Top", size: 4 }, now).pins == [[], [flood], [], []]
  expect block.with_settings(Settings { title: "Top", size: 2 }, now).pins == [[], [flood]]
  expect block.with_settings(Settings { title: "Top", size: 1 }, now) fails e
    and e.message == "A story is pinned at position 2. Unpin it first."
  expect block.with_settings(Settings { title: "Top", size: 1 }, hour(4)).pins == [[]]
}

test "a page has at most 24 blocks" {
  var layout = Layout {}
  for number in 1..=24 { layout.add(block_of("{number}", none, [none])) }
  expect layout.add(block_of("25", none, [none])) fails e and e.kind is :invalid
}
