// The front page at one moment, as assembled from what's saved. Readers and staff get theirs from
// here alike, so a preview can't differ from the real page.
import ./assembly { Stories }
import ./layout { Slot }
import ./state { State }

pub data Place { slot: Slot, story_id: Text? }

pub fn Place.is_pinned(self) -> Bool { @story_id is not none and @story_id == @slot.pin }

pub data Edition { at: Moment, places: List<Place> }

pub fn Edition.new(slots: [Slot], stories: Stories, at: Moment) -> Edition {
  page = assembly.assemble(slots, stories, at)
  Edition {
    at,
    places: List.filled_by(slots.size, i => Place { slot: slots[i], story_id: page[i] }),
  }
}

pub fn Edition.of(db: State, at: Moment) -> Edition {
  Edition(db.layout.slots(), unexpired(db, at), at)
}

pub fn unexpired(db: State, at: Moment) -> Stories {
  db.stories.all_by(it => it.expiry).after(at).to_map()
}

pub fn Edition.places_in(self, block_id: Str) -> List<Place> {
  @places.filter(place => place.slot.block_id == block_id)
}

pub fn Edition.has_gap_in(self, block_id: Str) -> Bool {
  @places.any(place => place.story_id is none and place.slot.block_id == block_id)
}
