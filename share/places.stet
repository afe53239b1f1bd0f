// What a position is called, on the screens, in refusals and in the log.

// Gives "Top, position 2", or the like. `position` counts from 0.
pub fn place_name(block_title: Str, position: Int) -> Text {
  "{block_title}, position {position + 1}"
}
