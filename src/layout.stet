// The front page's layout: its blocks in order of priority, and what's pinned in each.
import calls
import server/store
import ../share/places { place_name }
import ./assembly { Stories }
import ./schedule { Pin, max_pins }

pub type BlockTitle = Text
  where not it.is_blank() and it.char_count() <= 40, "Enter a title of up to 40 characters."

pub type BlockSize = Int where 1 <= it <= 12, "A block holds from 1 to 12 stories."

// How a block is drawn, which makes no difference to the stories that it gets.
pub type Style = lead | columns | headlines

// A block with no topic takes stories of any. `pins` has an item for each of its positions, which
// is that position's pins, in no order. So a pin can't be outside its block.
pub data Block { id: Text, title: BlockTitle, topic_id: Text?, style: Style, pins: List<List<Pin>> }
  where 1 <= pins.size <= 12

pub Block is store.Row {
  version = 2

  fn upgrade(take old: BlockV1) -> Block {
    pins = old.pins.map(untimed_pins)
    Block { id: old.id, title: old.title, topic_id: old.topic_id, style: old.style, pins }
  }
}

// A block as it was saved when a position had one pin at most, with no times.
data BlockV1 { id: Text, title: BlockTitle, topic_id: Text?, style: Style, pins: List<Text?> }
  where 1 <= pins.size <= 12

pub BlockV1 is store.Row

fn untimed_pins(pinned: Text?) -> List<Pin> {
  if pinned is some(story_id) { [Pin { story_id }] } else { [] }
}

// What an editor chooses about a block.
pub data Settings {
  title: BlockTitle,
  topic_id: Text? = none,
  size: BlockSize = 3,
  style: Style = :columns,
}

pub fn Block.new(id: Str, settings: Settings) -> Block {
  Settings { title, topic_id, size, style } = settings
  Block { id, title, topic_id, style, pins: List.filled(size, []) }
}

pub fn Block.settings(self) -> Settings {
  Settings { title: @title, topic_id: @topic_id, size: @pins.size, style: @style }
}

pub fn Block.without_ended_pins(self, now: Moment) -> Block {
  Block { ..self, pins: @pins.map(pins => schedule.unended(pins, now)) }
}

pub fn Block.with_settings(self, settings: Settings, now: Moment) -> Block {
  // No pin is lost or moved, unless it has ended.
  claim if succeeds {
    every i in 0..@pins.size {
      if i < result.pins.size {
        result.pins[i] == @pins[i]
      } else {
        every pin in @pins[i] { pin.times.has_ended(now) }
      }
    }
  }

  Settings { title, topic_id, size, style } = settings
  if @pins.find_last_where(pins => pins.any(pin => not pin.times.has_ended(now))) is some(last)
      and last >= size {
    fail calls.invalid("A story is pinned at position {last + 1}. Unpin it first.", field: "size")
  }

  pins = List.filled_by(size, i => if i < @pins.size { copy @pins[i] } else { [] })
  Block { id: @id, title, topic_id, style, pins }
}

pub data Layout { blocks: List<Block> = [] }

// This limits the work that each reader's visit takes.
const max_blocks = 24

pub fn Layout.index_of(self, block_id: Str) -> Size {
  @blocks.find_where(block => block.id == block_id)
    else fail calls.not_found("Another editor has removed that block.")
}

pub fn Layout.add(edit self, take block: Block) {
  require @blocks.all(other => other.id != block.id)

  if @blocks.size >= max_blocks {
    fail calls.invalid("A page has at most {max_blocks} blocks.")
  }

  @blocks.push(block)
}

// Puts a block just above another, or else last.
pub fn Layout.move(edit self, block_id: Str, above: Str?) {
  // Each block takes its pins with it, and the others keep their order.
  claim if succeeds { is_permutation(@blocks, old @blocks) }
  claim if succeeds {
    @blocks.filter(it => it.id != block_id) == (old @blocks).filter(it => it.id != block_id)
  }

  claim if succeeds and above != block_id {
    any i in 0..@blocks.size {
      @blocks[i].id == block_id and @blocks.get(i + 1)?.id == above
    }
  }

  // It's refused only if one of the two blocks is gone.
  claim if fails {
    not (old self).has_block(block_id) or (above is some(id) and not (old self).has_block(id))
  }

  if above == block_id { return }
  block = @blocks.remove(@index_of(block_id))
  prove @blocks.filter(it => it.id != block_id) == (old @blocks).filter(it => it.id != block_id)
  place = if above is some(other_id) { @index_of(other_id) } else { @blocks.size }
  @blocks.insert(place, block)
}

// A place on the page for one story, at some moment. `position` counts from 0 within its block, and
// `holder_id` is the id of the story whose pin holds it then, if one does.
pub data Slot {
  block_id: Text,
  block_title: Text,
  position: Size,
  topic_id: Text?,
  holder_id: Text?,
}

pub fn Slot.takes(self, topic_id: Str) -> Bool {
  claim result == (@topic_id is none or @topic_id == topic_id)

  (@topic_id else topic_id) == topic_id
}

// Returns every block's slots, from the top of the page down.
pub fn Layout.slots(self, stories: Stories, at: Moment) -> List<Slot> {
  claim result.size == @blocks.sum(block => block.pins.size)

  // A block's slots come after those of every higher block, in the order of their positions.
  claim @is_laid_out_as(result)
  claim every b in 0..@blocks.size {
    every p in 0..@blocks[b].pins.size {
      result.get(@start_of(b) + p)?.holder_id
        == schedule.holder(@blocks[b].pins[p], stories, at)?.story_id
    }
  }

  var slots = List<Slot>()
  for block in @blocks {
    for position, pins in block.pins {
      slots.push(Slot {
        block_id: block.id,
        block_title: block.title,
        position,
        topic_id: block.topic_id,
        holder_id: schedule.holder(pins, stories, at)?.story_id,
      })
    }
  }

  slots
}

// A pin, and where it is.
pub data PlacedPin { block_id: Text, block_title: Text, position: Size, pin: Pin }

pub fn Block.all_pins(self) -> List<PlacedPin> {
  var found = List<PlacedPin>()
  for position, pins in @pins {
    for pin in pins {
      found.push(PlacedPin { block_id: @id, block_title: @title, position, pin })
    }
  }

  found
}

pub fn Layout.all_pins(self) -> List<PlacedPin> { @blocks.flat_map(block => block.all_pins()) }

pub fn Layout.contains(self, placed: PlacedPin) -> Bool {
  @blocks.any(
    it => it.id == placed.block_id and it.pins.get(placed.position)?.has(placed.pin) == true
  )
}

// Whether a story has a pin that's running or is still to come.
pub fn Layout.is_pinned(self, story_id: Str, now: Moment) -> Bool {
  @blocks.any(block => block.pins.any(pins => {
    pins.any(pin => pin.story_id == story_id and not pin.times.has_ended(now))
  }))
}

// Takes out those of a story's pins that give way to a new one of it, wherever they are.
pub fn Layout.release(edit self, new: Pin, now: Moment) {
  claim @is_part_of(old self)
  claim every b in 0..@blocks.size {
    every p in 0..@blocks[b].pins.size {
      every it in (old @blocks)[b].pins[p] {
        @blocks[b].pins[p].has(it)
          == (it.story_id != new.story_id or not it.times.gives_way_to(new.times, now))
      }
    }
  }

  @blocks = @blocks.map(block => Block {
    ..block,
    pins: block.pins.map(pins => pins.filter(it => {
      it.story_id != new.story_id or not it.times.gives_way_to(new.times, now)
    })),
  })
}

// Takes some of one position's pins out.
pub fn Layout.remove_pins(edit self, index: Size, position: Size, gone: [Pin]) {
  require index < @blocks.size and position < @blocks[index].pins.size
  claim @is_part_of(old self)
  claim every b in 0..@blocks.size {
    every p in 0..@blocks[b].pins.size {
      every it in (old @blocks)[b].pins[p] {
        @blocks[b].pins[p].has(it) == not (b == index and p == position and gone.has(it))
      }
    }
  }

  @blocks[index].pins[position].retain(it => not gone.has(it))
}

// Fails with the reason if the pin clashes with those that are there.
pub fn Layout.add_pin(edit self, index: Size, position: Size, pin: Pin) {
  require index < @blocks.size and position < @blocks[index].pins.size
  claim if succeeds and (old self).has_orderly_pins() { @has_orderly_pins() }
  claim if succeeds and (old self).has_no_overlapping_pins() { @has_no_overlapping_pins() }
  claim if succeeds {
    @has_blocks_of(old self) and every b in 0..@blocks.size {
      every p in 0..@blocks[b].pins.size {
        every it: Pin {
          @blocks[b].pins[p].has(it)
            == ((old @blocks)[b].pins[p].has(it) or (b == index and p == position and it == pin))
        }
      }
    }
  }

  if @blocks[index].pins[position].size >= max_pins {
    fail calls.invalid("A position has at most {max_pins} pins. Remove one first.")
  }

  if @blocks[index].pins[position].any(it => it.times.from == pin.times.from) {
    fail calls.invalid("Another pin in this position has the same From.", field: "from")
  }

  @check_story_is_free(pin)
  @blocks[index].pins[position].push(pin)
}

fn Layout.check_story_is_free(self, pin: Pin) {
  claim succeeds == every block in @blocks {
    every pins in block.pins {
      every it in pins {
        it.story_id != pin.story_id or not it.times.overlaps(pin.times)
      }
    }
  }

  for block in @blocks {
    for position, pins in block.pins {
      if pins.any(it => it.story_id == pin.story_id and it.times.overlaps(pin.times)) {
        place = place_name(block.title, position)
        fail calls.invalid("That would overlap this story's pin in {place}.")
      }
    }
  }
}

// ## Words for the claims

pub spec fn Layout.has_distinct_ids(self) -> Bool {
  every b in 0..@blocks.size {
    every c in 0..b { @blocks[b].id != @blocks[c].id }
  }
}

// No story has two pins running at once.
pub spec fn Layout.has_no_overlapping_pins(self) -> Bool {
  every b in 0..@blocks.size {
    every p in 0..@blocks[b].pins.size {
      every c in 0..@blocks.size {
        every q in 0..@blocks[c].pins.size {
          every pin in @blocks[b].pins[p] {
            every other in @blocks[c].pins[q] {
              if pin.story_id == other.story_id and (b != c or p != q or pin != other) {
                pin.times.ends_before(other.times) or other.times.ends_before(pin.times)
              }
            }
          }
        }
      }
    }
  }
}

// Each position has at most six pins, and no two of them have the same From.
pub spec fn Layout.has_orderly_pins(self) -> Bool {
  every block in @blocks {
    every pins in block.pins { pins.size <= 6 and have_own_froms(pins) }
  }
}

pub spec fn have_own_froms(pins: [Pin]) -> Bool {
  every i in 0..pins.size {
    every j in 0..i { pins[i].times.from != pins[j].times.from }
  }
}

// The two differ at most in their pins.
pub spec fn Layout.has_blocks_of(self, other: Layout) -> Bool {
  @blocks.size == other.blocks.size
    and every b in 0..@blocks.size { differ_only_in_pins(@blocks[b], other.blocks[b]) }
}

spec fn differ_only_in_pins(a: Block, b: Block) -> Bool {
  (a.id, a.title, a.topic_id, a.style, a.pins.size)
    == (b.id, b.title, b.topic_id, b.style, b.pins.size)
}

// It has the other's blocks and some of its pins, so it keeps whichever rules on pins that did.
pub spec fn Layout.is_part_of(self, other: Layout) -> Bool {
  @has_blocks_of(other)
    and (every b in 0..@blocks.size {
      every p in 0..@blocks[b].pins.size {
        every it in @blocks[b].pins[p] { other.blocks[b].pins[p].has(it) }
      }
    })
    and (if other.has_orderly_pins() { @has_orderly_pins() })
    and (if other.has_no_overlapping_pins() { @has_no_overlapping_pins() })
}

// How many slots the blocks above this one have.
pub spec fn Layout.start_of(self, b: Int) -> Int {
  require 0 <= b <= @blocks.size

  @blocks[..b].sum(block => block.pins.size)
}

pub spec fn Layout.is_laid_out_as(self, slots: [Slot]) -> Bool {
  has_every_position = every b in 0..@blocks.size {
    every p in 0..@blocks[b].pins.size {
      slots.get(@start_of(b) + p) is some(slot) and slot.is_at(@blocks[b], p)
    }
  }

  has_no_others = every i in 0..slots.size {
    any b in 0..@blocks.size { slots[i].is_at(@blocks[b], i - @start_of(b)) }
  }

  has_every_position and has_no_others
}

pub spec fn Slot.is_at(self, block: Block, position: Int) -> Bool {
  @block_id == block.id
    and @block_title == block.title
    and @topic_id == block.topic_id
    and @position == position
    and position < block.pins.size
}

spec fn Layout.has_block(self, id: Str) -> Bool {
  any block in @blocks { block.id == id }
}

pub spec fn Layout.has_pin(self, block_id: Str, position: Int, pin: Pin) -> Bool {
  any block in @blocks {
    block.id == block_id and 0 <= position < block.pins.size and block.pins[position].has(pin)
  }
}

// Whether each of a block's pins that hasn't ended is in the same position of that block here.
pub spec fn Layout.has_pins_of(self, block: Block, now: Moment) -> Bool {
  every p in 0..block.pins.size {
    every pin in block.pins[p] { pin.times.has_ended(now) or @has_pin(block.id, p, pin) }
  }
}
