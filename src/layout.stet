// The front page's layout: its blocks in order of priority, and what's pinned in each.
import calls

pub type BlockTitle = Text
  where not it.is_blank() and it.char_count() <= 40, "Enter a title of up to 40 characters."

pub type BlockSize = Int where 1 <= it <= 12, "A block holds from 1 to 12 stories."

// How a block is drawn, which makes no difference to the stories that it gets.
pub type Style = lead | columns | headlines

// A block with no topic takes stories of any. `pins` has an item for each of its positions, which
// is the id of the story that's pinned there, if one is. So a pin can't be outside its block.
pub data Block { id: Text, title: BlockTitle, topic_id: Text?, style: Style, pins: List<Text?> }
  where 1 <= pins.size <= 12

// What an editor chooses about a block.
pub data Settings {
  title: BlockTitle,
  topic_id: Text? = none,
  size: BlockSize = 3,
  style: Style = :columns,
}

pub fn Block.new(id: Str, settings: Settings) -> Block {
  Settings { title, topic_id, size, style } = settings
  Block { id, title, topic_id, style, pins: List.filled(size, none) }
}

pub fn Block.settings(self) -> Settings {
  Settings { title: @title, topic_id: @topic_id, size: @pins.size, style: @style }
}

pub fn Block.with_settings(self, settings: Settings) -> Block {
  // No pin is lost or moved.
  claim if succeeds {
    every i in 0..@pins.size {
      @pins[i] is none or (i < result.pins.size and result.pins[i] == @pins[i])
    }
  }

  Settings { title, topic_id, size, style } = settings
  if @pins.find_last_where(pin => pin is not none) is some(last) and last >= size {
    fail calls.invalid("A story is pinned at position {last + 1}. Unpin it first.", field: "size")
  }

  pins = List.filled_by(size, i => if i < @pins.size { copy @pins[i] } else { none })
  Block { id: @id, title, topic_id, style, pins }
}

pub data Layout { blocks: List<Block> = [] }

// This limits the work that each reader's visit takes.
const max_blocks = 24

pub fn Layout.index_of(self, block_id: Str) -> Size {
  @blocks.find_where(block => block.id == block_id)
    else fail calls.not_found("Another editor has removed that block.")
}

pub fn Layout.add(edit self, take block: Block) {
  require @blocks.all(other => other.id != block.id)

  if @blocks.size >= max_blocks {
    fail calls.invalid("A page has at most {max_blocks} blocks.")
  }

  @blocks.push(block)
}

// Puts a block just above another, or else last.
pub fn Layout.move(edit self, block_id: Str, above: Str?) {
  // Each block takes its pins with it, and the others keep their order.
  claim if succeeds { is_permutation(@blocks, old @blocks) }
  claim if succeeds {
    @blocks.filter(it => it.id != block_id) == (old @blocks).filter(it => it.id != block_id)
  }

  claim if succeeds and above != block_id {
    any i in 0..@blocks.size {
      @blocks[i].id == block_id and @blocks.get(i + 1)?.id == above
    }
  }

  // It's refused only if one of the two blocks is gone.
  claim if fails {
    not (old self).has_block(block_id) or (above is some(id) and not (old self).has_block(id))
  }

  if above == block_id { return }
  block = @blocks.remove(@index_of(block_id))
  prove @blocks.filter(it => it.id != block_id) == (old @blocks).filter(it => it.id != block_id)
  place = if above is some(other_id) { @index_of(other_id) } else { @blocks.size }
  @blocks.insert(place, block)
}

// A place on the page for one story. `position` counts from 0 within its block.
pub data Slot { block_id: Text, block_title: Text, position: Size, topic_id: Text?, pin: Text? }

pub fn Slot.takes(self, topic_id: Str) -> Bool {
  claim result == (@topic_id is none or @topic_id == topic_id)

  (@topic_id else topic_id) == topic_id
}

// Returns every block's slots, from the top of the page down.
pub fn Layout.slots(self) -> List<Slot> {
  claim result.size == @blocks.sum(block => block.pins.size)
  claim every block in @blocks {
    every i in 0..block.pins.size {
      any slot in result {
        slot.block_id == block.id
          and slot.position == i
          and slot.topic_id == block.topic_id
          and slot.pin == block.pins[i]
      }
    }
  }

  // A block's slots come after those of every higher block, in the order of their positions.
  claim @is_laid_out_as(result)
  claim if @pins_each_story_once() {
    every i in 0..result.size {
      every j in 0..i { result[i].pin is none or result[i].pin != result[j].pin }
    }
  }

  var slots = List<Slot>()
  for block in @blocks {
    for position, pin in block.pins {
      slots.push(Slot {
        block_id: block.id,
        block_title: block.title,
        position,
        topic_id: block.topic_id,
        pin,
      })
    }
  }

  slots
}

// Pins a story, in place of whatever was pinned there. If it was pinned elsewhere, it moves.
pub fn Layout.pin(edit self, index: Size, position: Size, story_id: Str) {
  require index < @blocks.size and position < @blocks[index].pins.size
  claim @blocks.size == old @blocks.size
  claim every b in 0..@blocks.size { differ_only_in_pins(@blocks[b], (old @blocks)[b]) }

  // The story is pinned here, and nowhere else.
  claim every b in 0..@blocks.size {
    every p in 0..@blocks[b].pins.size {
      (@blocks[b].pins[p] == story_id) == (b == index and p == position)
    }
  }

  // Every other pin stays where it was, and no other is added.
  claim every b in 0..@blocks.size {
    every p in 0..@blocks[b].pins.size {
      if b != index or p != position {
        @blocks[b].pins[p] == without_story((old @blocks)[b].pins[p], story_id)
      }
    }
  }

  for edit block in @blocks {
    block.pins = block.pins.map(pin => if pin == story_id { none } else { copy pin })
  }

  @blocks[index].pins[position] = story_id
}

pub fn Layout.pinned_ids(self) -> List<Text> { @slots().filter_map(slot => copy slot.pin) }

pub fn Layout.is_pinned(self, story_id: Str) -> Bool {
  @blocks.any(block => block.pins.any(pin => pin == story_id))
}

// ## Words for the claims

pub spec fn Layout.has_distinct_ids(self) -> Bool {
  every b in 0..@blocks.size {
    every c in 0..b { @blocks[b].id != @blocks[c].id }
  }
}

pub spec fn Layout.pins_each_story_once(self) -> Bool {
  every b in 0..@blocks.size {
    every p in 0..@blocks[b].pins.size {
      every c in 0..@blocks.size {
        every q in 0..@blocks[c].pins.size {
          if @blocks[b].pins[p] is some(id) and @blocks[c].pins[q] == id { b == c and p == q }
        }
      }
    }
  }
}

// How many slots the blocks above this one have.
pub spec fn Layout.start_of(self, b: Int) -> Int {
  require 0 <= b <= @blocks.size

  @blocks[..b].sum(block => block.pins.size)
}

pub spec fn Layout.is_laid_out_as(self, slots: [Slot]) -> Bool {
  has_every_position = every b in 0..@blocks.size {
    every p in 0..@blocks[b].pins.size {
      slots.get(@start_of(b) + p) is some(slot) and slot.is_at(@blocks[b], p)
    }
  }

  has_no_others = every i in 0..slots.size {
    any b in 0..@blocks.size { slots[i].is_at(@blocks[b], i - @start_of(b)) }
  }

  has_every_position and has_no_others
}

pub spec fn Slot.is_at(self, block: Block, position: Int) -> Bool {
  @block_id == block.id
    and @block_title == block.title
    and @topic_id == block.topic_id
    and @position == position
    and position < block.pins.size
    and @pin == block.pins[position]
}

spec fn Layout.has_block(self, id: Str) -> Bool {
  any block in @blocks { block.id == id }
}

pub spec fn Layout.has_pin(self, block_id: Str, position: Int, story_id: Str) -> Bool {
  any block in @blocks {
    block.id == block_id and 0 <= position < block.pins.size and block.pins[position] == story_id
  }
}

// Whether each of a block's pins is in the same position of that block here.
pub spec fn Layout.has_pins_of(self, block: Block) -> Bool {
  every p in 0..block.pins.size {
    if block.pins[p] is some(id) { @has_pin(block.id, p, id) }
  }
}

spec fn differ_only_in_pins(a: Block, b: Block) -> Bool {
  (a.id, a.title, a.topic_id, a.style, a.pins.size)
    == (b.id, b.title, b.topic_id, b.style, b.pins.size)
}

spec fn without_story(pin: Text?, story_id: Str) -> Text? {
  if pin == story_id { none } else { pin }
}
