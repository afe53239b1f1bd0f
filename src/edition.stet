// The front page at one moment, as assembled from what's saved. Readers and staff get theirs from
// here alike, so a preview can't differ from the real page.
import ./assembly { Stories }
import ./layout { Layout, Slot }
import ./page_rules { Row }
import ./schedule { Pin }
import ./state { State }

pub data Place { slot: Slot, story_id: Text? }

pub fn Place.is_pinned(self) -> Bool {
  claim result == (@slot.holder_id is some(id) and @story_id == id)

  @story_id is not none and @story_id == @slot.holder_id
}

pub data Edition { at: Moment, places: List<Place> }

pub fn Edition.new(slots: [Slot], stories: Stories, at: Moment) -> Edition {
  page = assembly.assemble(slots, stories, at)
  Edition {
    at,
    places: List.filled_by(slots.size, i => Place { slot: slots[i], story_id: page[i] }),
  }
}

pub fn Edition.of(db: State, at: Moment) -> Edition {
  claim result.at == at and result.has_slots_of(db.layout)
  claim if db.is_valid() { result.has_holders_of(db) }
  claim if db.is_valid() { page_rules.has_no_repeats(result.rows(db.layout)) }
  claim if db.is_valid() { page_rules.keeps_live_pins(result.rows(db.layout), db, at) }
  claim if db.is_valid() { page_rules.fills_by_topic(result.rows(db.layout), db, at) }
  claim if db.is_valid() { page_rules.takes_the_newest(result.rows(db.layout), db, at) }

  stories = unexpired(db, at)
  slots = db.layout.slots(stories, at)
  page = Edition(slots, stories, at)

  prove every b in 0..db.layout.blocks.size {
    every p in 0..db.layout.blocks[b].pins.size {
      if db.is_valid() {
        slots.get(db.layout.start_of(b) + p)?.holder_id
          == page_rules.holder(db, db.layout.blocks[b].pins[p], at)
      }
    }
  } by {
    holders_agree(db, stories, db.layout.blocks[b].pins[p], at)
  }

  // No story holds two positions, since it has only one pin running.
  prove every i in 0..slots.size {
    every j in 0..i {
      if db.is_valid() {
        slots[i].holder_id is none or slots[i].holder_id != slots[j].holder_id
      }
    }
  }

  // `assemble` speaks of slots. These two steps put "pinned" and "higher up" in terms of blocks.
  prove every slot in slots {
    if db.is_valid() and slot.holder_id is some(id) { page_rules.holds_a_position(db, id, at) }
  }

  prove every b in 0..db.layout.blocks.size {
    every p in 0..db.layout.blocks[b].pins.size {
      every j in 0..slots.size {
        if j < db.layout.start_of(b) + p and page.places[j].story_id is some(id) {
          page_rules.is_higher_up(page.rows(db.layout), b, p, id)
        }
      }
    }
  }

  page
}

proof fn holders_agree(db: State, stories: Stories, pins: [Pin], at: Moment) {
  require every it: Pin {
    it.is_in_force(stories, at) == page_rules.is_in_force(db, it, at)
  }

  claim if layout.have_own_froms(pins) {
    schedule.holder(pins, stories, at)?.story_id == page_rules.holder(db, pins, at)
  }
}

pub fn unexpired(db: State, at: Moment) -> Stories {
  claim every id: Text {
    result.get(id)
      == if db.stories.row(id) is some(saved) and saved.expires_at > at {
        some(saved)
      } else {
        none
      }
  }

  db.stories.all_by(it => it.expiry).after(at).to_map()
}

pub fn Edition.places_in(self, block_id: Str) -> List<Place> {
  @places.filter(place => place.slot.block_id == block_id)
}

pub fn Edition.has_gap_in(self, block_id: Str) -> Bool {
  @places.any(place => place.story_id is none and place.slot.block_id == block_id)
}

// ## Words for the claims

pub spec fn Edition.is_page_of(self, db: State) -> Bool {
  db.is_valid()
    and @has_slots_of(db.layout)
    and @has_holders_of(db)
    and page_rules.follows_the_rules(@rows(db.layout), db, @at)
}

pub spec fn Edition.has_slots_of(self, layout: Layout) -> Bool {
  layout.is_laid_out_as(@places.map(place => place.slot))
}

pub spec fn Edition.has_holders_of(self, db: State) -> Bool {
  every b in 0..db.layout.blocks.size {
    every p in 0..db.layout.blocks[b].pins.size {
      @places.get(db.layout.start_of(b) + p)?.slot.holder_id
        == page_rules.holder(db, db.layout.blocks[b].pins[p], @at)
    }
  }
}

// The page's stories, cut into a row for each block.
pub spec fn Edition.rows(self, layout: Layout) -> List<Row> {
  claim page_rules.fits(result, layout)
  claim every b in 0..result.size {
    every p in 0..result[b].size {
      result[b][p] == @places.get(layout.start_of(b) + p)?.story_id
    }
  }

  range_list(0, layout.blocks.size).map(b => {
    range_list(0, layout.blocks[b].pins.size)
      .map(p => @places.get(layout.start_of(b) + p)?.story_id)
  })
}

// Looking a block's places up by its id gives just its row.
pub proof fn places_are_its_row(page: Edition, layout: Layout, b: Size) {
  require layout.has_distinct_ids() and page.has_slots_of(layout) and b < layout.blocks.size

  spec from = layout.start_of(b)
  spec until = from + layout.blocks[b].pins.size
  spec id = layout.blocks[b].id

  claim until <= page.places.size and page.places_in(id) == page.places[from..until]

  // The places that have its id are just those in its range.
  prove every i in 0..page.places.size {
    (page.places[i].slot.block_id == id) == (from <= i < until)
  }

  prove page.places == page.places[..from] + page.places[from..until] + page.places[until..]
  prove page.places[..from].filter(place => place.slot.block_id == id) == []
  prove page.places[until..].filter(place => place.slot.block_id == id) == []
  prove page.places[from..until].filter(place => place.slot.block_id == id)
    == page.places[from..until]
}
