// The rules of the front page, in terms of what's saved. The claims on what readers and staff are
// sent go by these. None of this runs, and it calls none of the code that it judges.
import ./access { is_for_readers }
import ./layout { Block, Layout }
import ./schedule { Pin }
import ./state { State }

// A row for each block of the layout, which has the id of the story in each of its positions.
pub type Row = List<Text?>

// Rules 1 to 3 of NOTES.md. `only_one_page` shows that rule 4 follows from them.
pub spec fn follows_the_rules(page: [Row], db: State, at: Moment) -> Bool {
  fits(page, db.layout)
    and has_no_repeats(page)
    and keeps_live_pins(page, db, at)
    and fills_by_topic(page, db, at)
    and takes_the_newest(page, db, at)
}

pub spec fn fits(page: [Row], layout: Layout) -> Bool {
  page.size == layout.blocks.size
    and every b in 0..page.size { page[b].size == layout.blocks[b].pins.size }
}

pub spec fn has_no_repeats(page: [Row]) -> Bool {
  every b in 0..page.size {
    every p in 0..page[b].size {
      if page[b][p] is some(id) { not is_higher_up(page, b, p, id) }
    }
  }
}

pub spec fn keeps_live_pins(page: [Row], db: State, at: Moment) -> Bool {
  require fits(page, db.layout)

  every b in 0..page.size {
    every p in 0..page[b].size {
      if holder(db, db.layout.blocks[b].pins[p], at) is some(id) { page[b][p] == id }
    }
  }
}

// Any other position only gets a live story of its block's topic that isn't "Topic page only".
pub spec fn fills_by_topic(page: [Row], db: State, at: Moment) -> Bool {
  require fits(page, db.layout)

  every b in 0..page.size {
    every p in 0..page[b].size {
      if holder(db, db.layout.blocks[b].pins[p], at) is none and page[b][p] is some(id) {
        suits(db, db.layout.blocks[b], id, at)
      }
    }
  }
}

// And it passes over such a story only if that holds a position, is higher up, or is older than its
// own. So it's empty only if there's none left for it.
pub spec fn takes_the_newest(page: [Row], db: State, at: Moment) -> Bool {
  require fits(page, db.layout)

  every b in 0..page.size {
    every p in 0..page[b].size {
      every id: Text {
        if holder(db, db.layout.blocks[b].pins[p], at) is none
            and suits(db, db.layout.blocks[b], id, at) {
          page[b][p] == id
            or holds_a_position(db, id, at)
            or is_higher_up(page, b, p, id)
            or is_newer(db, page[b][p], id)
        }
      }
    }
  }
}

// The rules leave no choice, so the same blocks, holders, live stories and time always give the
// same page. Nothing else that's saved makes a difference, not even a pin that holds nothing.
pub proof fn only_one_page(page: [Row], db: State, other_page: [Row], other_db: State, at: Moment) {
  require have_same_page(db, other_db, at)
  require follows_the_rules(page, db, at) and follows_the_rules(other_page, other_db, at)
  claim page == other_page

  same_so_far(page, db, other_page, other_db, at, page.size, 0)
}

// The two pages agree on all that's above position `p` of block `b`.
proof fn same_so_far(
  page: [Row],
  db: State,
  other_page: [Row],
  other_db: State,
  at: Moment,
  b: Int,
  p: Int,
) {
  require have_same_page(db, other_db, at)
  require follows_the_rules(page, db, at) and follows_the_rules(other_page, other_db, at)
  require 0 <= b <= page.size and 0 <= p
  decreases (b, p)
  claim every c in 0..page.size {
    every q in 0..page[c].size {
      if c < b or (c == b and q < p) { page[c][q] == other_page[c][q] }
    }
  }

  if p > 0 {
    same_so_far(page, db, other_page, other_db, at, b, p - 1)
  } else if b > 0 {
    same_so_far(page, db, other_page, other_db, at, b - 1, page[b - 1].size)
  }
}

// `only_one_page` shows that this deserves its name.
pub spec fn have_same_page(db: State, other: State, at: Moment) -> Bool {
  have_same_live_stories(db, other, at)
    and db.layout.has_blocks_of(other.layout)
    and every b in 0..db.layout.blocks.size {
      every p in 0..db.layout.blocks[b].pins.size {
        holder(db, db.layout.blocks[b].pins[p], at)
          == holder(other, other.layout.blocks[b].pins[p], at)
      }
    }
}

pub spec fn have_same_live_stories(db: State, other: State, at: Moment) -> Bool {
  every id: Text {
    if is_for_readers(db, id, at) or is_for_readers(other, id, at) {
      db.story(id) == other.story(id)
    }
  }
}

// Whether a story is in a block above block `b`, or in that one before position `p`.
pub spec fn is_higher_up(page: [Row], b: Int, p: Int, id: Text) -> Bool {
  any c in 0..page.size {
    any q in 0..page[c].size { page[c][q] == id and (c < b or (c == b and q < p)) }
  }
}

// Of a position's running pins of live stories, the latest to begin holds it.
pub spec fn holder(db: State, pins: [Pin], at: Moment) -> Text? {
  pins.first_where(pin => is_latest_in_force(db, pins, pin, at))?.story_id
}

pub spec fn have_same_in_force(
  db: State,
  pins: [Pin],
  other: State,
  other_pins: [Pin],
  at: Moment,
) -> Bool {
  every it: Pin {
    (pins.has(it) and is_in_force(db, it, at))
      == (other_pins.has(it) and is_in_force(other, it, at))
  }
}

pub spec fn is_latest_in_force(db: State, pins: [Pin], pin: Pin, at: Moment) -> Bool {
  is_in_force(db, pin, at) and every other in pins {
    not (is_in_force(db, other, at) and begins_later(other, pin))
  }
}

pub spec fn is_in_force(db: State, pin: Pin, at: Moment) -> Bool {
  is_running(pin, at) and is_for_readers(db, pin.story_id, at)
}

pub spec fn is_running(pin: Pin, at: Moment) -> Bool {
  (if pin.times.from is some(from) { from <= at }) and not has_ended(pin, at)
}

pub spec fn has_ended(pin: Pin, at: Moment) -> Bool { pin.times.until is some(end) and end <= at }

pub spec fn begins_later(pin: Pin, other: Pin) -> Bool {
  pin.times.from is some(from) and (if other.times.from is some(earlier) { earlier < from })
}

pub spec fn holds_a_position(db: State, id: Text, at: Moment) -> Bool {
  any block in db.layout.blocks {
    any pins in block.pins { holder(db, pins, at) == id }
  }
}

// Whether a story has a pin that hasn't ended.
pub spec fn is_pinned(layout: Layout, id: Text, now: Moment) -> Bool {
  any block in layout.blocks {
    any pins in block.pins {
      any pin in pins { pin.story_id == id and not has_ended(pin, now) }
    }
  }
}

pub spec fn suits(db: State, block: Block, id: Text, at: Moment) -> Bool {
  is_for_readers(db, id, at)
    and db.story(id)?.is_topic_only == false
    and (block.topic_id is none or block.topic_id == db.story(id)?.topic_id)
}

// Ids sort in the order that stories were filed.
pub spec fn is_newer(db: State, placed: Text?, other_id: Text) -> Bool {
  placed is some(id)
    and db.story(id) is some(saved)
    and db.story(other_id) is some(other)
    and (saved.appears_at > other.appears_at
      or (saved.appears_at == other.appears_at and id > other_id))
}
