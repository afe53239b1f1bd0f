// Pinning a story to a position, and unpinning it.
import calls { Seen }
import server/backend { Now, Staff, Tx, User }
import ../share/places { place_name }
import ./access
import ./desk_log
import ./edition
import ./layout { Block, Layout, PlacedPin }
import ./page_rules
import ./schedule { Pin, Times }
import ./state { State }
import ./stories { Brief }
import ./story { Story }

// A position and its pins. An editor sends back the one that they saw, so they can't replace
// another editor's pin without knowing. It keeps pins that have ended, so that time alone doesn't
// change it.
pub data Spot { block_id: Text, position: Int, pins: List<Pin> }

// The stories that can be pinned, newest first.
export query candidates(user: User, db: State, now: Now) -> List<Brief> {
  briefs = edition.unexpired(db, now).keys().map(id => stories.brief(db, user, id, now))
  stories.newest_first(briefs.filter(brief => brief.status is not :withdrawn))
}

export mutation pin(
  editor: Staff,
  edit db: State,
  edit tx: Tx,
  seen: Seen<Spot>,
  story_id: Text,
  times: Times = Times {},
) {
  claim db.has_same_times_as(old db)
  claim if succeeds {
    db.layout.has_pin(seen.value.block_id, seen.value.position, Pin { story_id, times })
  }

  claim if succeeds and (old db).is_valid() {
    replaces_just_these(old db, db.layout, seen.value, Pin { story_id, times }, tx.now)
  }

  claim if succeeds and (old db).is_valid() { db.is_valid() }
  claim if succeeds { will_be_in_force(db, Pin { story_id, times }, tx.now) }
  claim if succeeds and times.from is some(from) { tx.now < from }
  claim if succeeds and (old db).is_valid() { has_same_page_before(times, old db, db, tx.now) }

  (index, position) = locate(db, seen, tx.now)
  check_times(times, Times {}, tx.now)
  check_story(access.story_for_editor(db, editor, story_id), times, tx.now)

  new = Pin { story_id, times }
  before = db.layout.all_pins()
  make_way(edit db, index, position, new, tx.now)
  db.layout.add_pin(index, position, new)

  place = place_name(db.layout.blocks[index].title, position)
  desk_log.write(edit db, edit tx, "Pinned to {place}", story_id, times: times)
  for gone in before.filter(it => not db.layout.contains(it)) {
    why = if gone.pin.story_id == story_id { "for its new pin" } else { "to make way" }
    log_removal(edit db, edit tx, gone, why)
  }

  prove if (old db).is_valid() { db.is_valid() } by { stays_valid(old db, db, new) }
  prove if (old db).is_valid() { has_same_page_before(times, old db, db, tx.now) } by {
    pins_for_later_wait(times, old db, db, tx.now)
  }
}

fn make_way(edit db: State, index: Size, position: Size, new: Pin, now: Moment) {
  require index < db.layout.blocks.size and position < db.layout.blocks[index].pins.size

  replaced = db.layout.blocks[index].pins[position].filter(it => {
    it.times.gives_way_to(new.times, now) or has_expired(db, it.story_id, now)
  })

  db.layout.remove_pins(index, position, replaced)
  db.layout.release(new, now)
}

// This goes by the time alone, since a story's status doesn't say so once it's withdrawn.
fn has_expired(db: State, story_id: Str, now: Moment) -> Bool {
  db.stories.get(story_id) is some(saved) and saved.expires_at <= now
}

export mutation unpin(_: Staff, edit db: State, edit tx: Tx, seen: Seen<Spot>, chosen: Pin) {
  claim db.has_same_times_as(old db)
  claim if succeeds and (old db).is_valid() {
    swaps_one(old db.layout, db.layout, seen.value, chosen, none)
  }

  claim if succeeds and (old db).is_valid() {
    has_same_page_before(chosen.times, old db, db, tx.now)
  }

  (index, position) = locate(db, seen, tx.now)
  if not db.layout.blocks[index].pins[position].has(chosen) { return }
  db.layout.remove_pins(index, position, [copy chosen])
  Block { id: block_id, title: block_title, .. } = db.layout.blocks[index]
  log_removal(edit db, edit tx, PlacedPin { block_id, block_title, position, pin: chosen }, none)
  prove if (old db).is_valid() { has_same_page_before(chosen.times, old db, db, tx.now) } by {
    pins_for_later_wait(chosen.times, old db, db, tx.now)
  }
}

// Changes a pin's Until, or a From that's still to come.
export mutation retime(
  editor: Staff,
  edit db: State,
  edit tx: Tx,
  seen: Seen<Spot>,
  chosen: Pin,
  times: Times,
) {
  claim db.has_same_times_as(old db)
  claim if succeeds and (old db).is_valid() {
    swaps_one(old db.layout, db.layout, seen.value, chosen, Pin { ..chosen, times })
  }

  claim if succeeds and times != chosen.times {
    will_be_in_force(db, Pin { ..chosen, times }, tx.now)
  }

  claim if succeeds and times.from != chosen.times.from {
    chosen.times.from is some(was) and times.from is some(from) and tx.now < min(was, from)
  }

  (index, position) = locate(db, seen, tx.now)
  if chosen.times.has_ended(tx.now) { fail calls.invalid("That pin has ended.") }
  if not db.layout.blocks[index].pins[position].has(chosen) {
    fail calls.invalid("Another editor has moved or removed that pin.")
  }

  if times == chosen.times { return }
  if times.from != chosen.times.from and chosen.times.has_begun(tx.now) {
    fail calls.invalid("This pin has begun, so its From can't be moved.", field: "from")
  }

  check_times(times, chosen.times, tx.now)
  check_story(access.story_for_editor(db, editor, chosen.story_id), times, tx.now)
  db.layout.remove_pins(index, position, [copy chosen])
  db.layout.add_pin(index, position, Pin { ..chosen, times })

  place = place_name(db.layout.blocks[index].title, position)
  verb = if times == Times {} { "Cleared" } else { "Changed" }
  desk_log.write(edit db, edit tx, "{verb} the times of its pin in {place}", chosen.story_id, times)
}

// A pin that has ended goes without a word.
pub fn log_removal(edit db: State, edit tx: Tx, gone: PlacedPin, why: Str?) {
  if gone.pin.times.has_ended(tx.now) { return }
  var what = "Unpinned from {place_name(gone.block_title, gone.position)}"
  if why is some(cause) { what.add(", {cause}") }
  desk_log.write(edit db, edit tx, what, gone.pin.story_id, times: gone.pin.times)
}

// Returns the block's index and the position in it, if that's still as the editor saw it.
fn locate(db: State, seen: Seen<Spot>, now: Moment) -> (Size, Size) {
  claim if succeeds {
    result.0 < db.layout.blocks.size
      and result.1 < db.layout.blocks[result.0].pins.size
      and seen.value.is_at(db.layout.blocks[result.0], result.1)
  }

  claim if succeeds {
    every it: Pin {
      page_rules.has_ended(it, now)
        or seen.value.pins.has(it) == db.layout.blocks[result.0].pins[result.1].has(it)
    }
  }

  Spot { block_id, position, pins } = seen.value
  index = db.layout.index_of(block_id)
  block = db.layout.blocks[index]
  if not 0 <= position < block.pins.size {
    fail calls.invalid("{block.title} no longer has that position.")
  }

  Seen.of(schedule.unended(pins, now)).check_unchanged(
    schedule.unended(block.pins[position], now),
    message: "Another editor has just changed the pins in that position.",
  )
  (index, position)
}

// Only a time that differs from the `saved` one has to be in the future.
fn check_times(typed: Times, saved: Times, now: Moment) {
  if typed.from != saved.from and typed.has_begun(now) {
    fail calls.invalid("From has to be in the future.", field: "from")
  }

  if typed.has_ended(now) {
    fail calls.invalid("Until has to be in the future.", field: "until")
  }

  if typed.from is some(from) and typed.until is some(until) and until <= from {
    fail calls.invalid("Until has to be after From.", field: "until")
  }
}

// The story has to be live at some time from now on while the pin runs.
fn check_story(saved: Story, times: Times, now: Moment) {
  match saved.status(now) {
    :withdrawn => fail calls.invalid("That story has been withdrawn.")
    :expired => fail calls.invalid("That story has expired.")
    :scheduled | :live => {}
  }

  if times.from is some(from) and saved.expires_at <= from {
    fail calls.invalid("That story will have expired by then.", field: "from")
  }

  if times.has_ended(saved.appears_at) {
    fail calls.invalid("That story won't have appeared before then.", field: "until")
  }
}

proof fn stays_valid(before: State, after: State, new: Pin) {
  require before.is_valid() and before.stories.row(new.story_id) is not none
  require identical(after, State { ..before, layout: after.layout, log: after.log })
  require after.layout.has_blocks_of(before.layout)
  require after.layout.has_orderly_pins() and after.layout.has_no_overlapping_pins()
  require every b in 0..after.layout.blocks.size {
    every p in 0..after.layout.blocks[b].pins.size {
      every it: Pin {
        if after.layout.blocks[b].pins[p].has(it) {
          it == new or before.layout.blocks[b].pins[p].has(it)
        }
      }
    }
  }

  claim after.is_valid()
}

proof fn pins_for_later_wait(times: Times, before: State, after: State, now: Moment) {
  require before.layout.has_orderly_pins() and after.layout.has_blocks_of(before.layout)
  require every id: Text { before.story(id) == after.story(id) }
  require every at: Moment {
    if times.from is some(from) and now <= at < from {
      every b in 0..before.layout.blocks.size {
        every p in 0..before.layout.blocks[b].pins.size {
          page_rules.have_same_in_force(
            before,
            before.layout.blocks[b].pins[p],
            after,
            after.layout.blocks[b].pins[p],
            at,
          )
        }
      }
    }
  }

  claim has_same_page_before(times, before, after, now)
}

// ## Words for the claims

spec fn Spot.is_at(self, block: Block, position: Int) -> Bool {
  @block_id == block.id and @position == position
}

// A pin for later changes nothing on the page between now and its From.
spec fn has_same_page_before(times: Times, before: State, after: State, now: Moment) -> Bool {
  every at: Moment {
    if times.from is some(from) and now <= at < from {
      page_rules.have_same_page(before, after, at)
    }
  }
}

// There's a time from now on at which the pin runs and its story is live.
spec fn will_be_in_force(db: State, it: Pin, now: Moment) -> Bool {
  db.story(it.story_id) is some(saved)
    and page_rules.is_in_force(db, it, max(max(now, saved.appears_at), it.times.from else now))
}

// Of the pins that haven't ended, the new one is added, those that it replaces go, and the rest
// stay.
spec fn replaces_just_these(db: State, after: Layout, spot: Spot, new: Pin, now: Moment) -> Bool {
  after.has_blocks_of(db.layout) and every b in 0..after.blocks.size {
    every p in 0..after.blocks[b].pins.size {
      every it: Pin {
        is_here = spot.is_at(db.layout.blocks[b], p)
        stays = db.layout.blocks[b].pins[p].has(it) and not is_replaced(db, it, is_here, new, now)
        page_rules.has_ended(it, now)
          or after.blocks[b].pins[p].has(it) == (stays or (is_here and it == new))
      }
    }
  }
}

spec fn is_replaced(db: State, it: Pin, is_here: Bool, new: Pin, now: Moment) -> Bool {
  is_displaced = new.times.from is none and page_rules.is_running(it, now)
  is_stale = db.story(it.story_id) is some(saved) and saved.expires_at <= now
  if is_here { is_displaced or is_stale } else { is_displaced and it.story_id == new.story_id }
}

// One pin goes from the spot, another may take its place, and all the rest stay.
spec fn swaps_one(before: Layout, after: Layout, spot: Spot, gone: Pin, new: Pin?) -> Bool {
  after.has_blocks_of(before) and every b in 0..after.blocks.size {
    every p in 0..after.blocks[b].pins.size {
      every it: Pin {
        was_there = before.blocks[b].pins[p].has(it)
        after.blocks[b].pins[p].has(it)
          == if spot.is_at(before.blocks[b], p) {
            it == new or (was_there and it != gone)
          } else {
            was_there
          }
      }
    }
  }
}
