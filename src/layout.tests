pub fn block_of(id: Str, topic_id: Text?, pins: List<Text?>) -> Block {
  Block { id, title: id, topic_id, style: :columns, pins }
}

fn order_after_move(block_id: Str, above: Str?) -> Text {
  var layout = Layout { blocks: ["a", "b", "c"].map(id => block_of(id, none, [none])) }
  layout.move(block_id, above)
  layout.blocks.map(block => block.id).join("")
}

test "a block moves above another, or to the end" {
  expect order_after_move("c", "a") == "cab"
  expect order_after_move("a", "c") == "bac"
  expect order_after_move("a", none) == "bca"
  expect order_after_move("b", "b") == "abc"
  expect order_after_move("a", "gone") fails e and e.kind is :not_found
}

test "a block can shrink as far as its last pin, and no further" {
  block = block_of("top", none, [none, "flood", none])
  expect block.with_settings(Settings { title: "Top", size: 4 }).pins == [none, "flood", none, none]
  expect block.with_settings(Settings { title: "Top", size: 2 }).pins == [none, "flood"]
  expect block.with_settings(Settings { title: "Top", size: 1 }) fails e
    and e.message == "A story is pinned at position 2. Unpin it first."
}

test "a page has at most 24 blocks" {
  var layout = Layout {}
  for number in 1..=24 { layout.add(block_of("{number}", none, [none])) }
  expect layout.add(block_of("25", none, [none])) fails e and e.kind is :invalid
}
