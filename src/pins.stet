// Pinning a story to a position, and unpinning it.
import calls { Seen }
import server/backend { Now, Staff, Tx, User }
import ./access
import ./desk_log
import ./edition
import ./layout { Block, PlacedPin, place_name }
import ./schedule { Pin, Times }
import ./state { State }
import ./stories { Brief }
import ./story { Story }

// A position and its pins. An editor sends back the one that they saw, so they can't replace
// another editor's pin without knowing. It keeps pins that have ended, so that time alone doesn't
// change it.
pub data Spot { block_id: Text, position: Int, pins: List<Pin> }

// The stories that can be pinned, newest first.
export query candidates(user: User, db: State, now: Now) -> List<Brief> {
  briefs = edition.unexpired(db, now).keys().map(id => stories.brief(db, user, id, now))
  stories.newest_first(briefs.filter(brief => brief.status is not :withdrawn))
}

export mutation pin(
  editor: Staff,
  edit db: State,
  edit tx: Tx,
  seen: Seen<Spot>,
  story_id: Text,
  times: Times = Times {},
) {
  claim db.has_same_times_as(old db)
  claim if succeeds {
    db.layout.has_pin(seen.value.block_id, seen.value.position, Pin { story_id, times })
  }

  (index, position) = locate(db, seen, tx.now)
  check_times(times, Times {}, tx.now)
  check_story(access.story_for_editor(db, editor, story_id), times, tx.now)

  new = Pin { story_id, times }
  before = db.layout.all_pins()
  make_way(edit db, index, position, new, tx.now)
  db.layout.add_pin(index, position, new)

  place = place_name(db.layout.blocks[index].title, position)
  desk_log.write(edit db, edit tx, "Pinned to {place}", story_id, times: times)
  for gone in before.filter(it => not db.layout.contains(it)) {
    why = if gone.pin.story_id == story_id { "for its new pin" } else { "to make way" }
    log_removal(edit db, edit tx, gone, why)
  }
}

fn make_way(edit db: State, index: Size, position: Size, new: Pin, now: Moment) {
  require index < db.layout.blocks.size and position < db.layout.blocks[index].pins.size

  db.layout.blocks[index].pins[position] = db.layout.blocks[index].pins[position].filter(it => {
    not it.times.gives_way_to(new.times, now) and not has_expired(db, it.story_id, now)
  })

  db.layout.release(new, now)
}

// This goes by the time alone, since a story's status doesn't say so once it's withdrawn.
fn has_expired(db: State, story_id: Str, now: Moment) -> Bool {
  db.stories.get(story_id) is some(saved) and saved.expires_at <= now
}

export mutation unpin(_: Staff, edit db: State, edit tx: Tx, seen: Seen<Spot>, chosen: Pin) {
  claim db.has_same_times_as(old db)

  (index, position) = locate(db, seen, tx.now)
  if not db.layout.blocks[index].pins[position].has(chosen) { return }
  db.layout.blocks[index].pins[position].retain(it => it != chosen)
  Block { id: block_id, title: block_title, .. } = db.layout.blocks[index]
  log_removal(edit db, edit tx, PlacedPin { block_id, block_title, position, pin: chosen }, none)
}

// Changes a pin's Until, or a From that's still to come.
export mutation retime(
  editor: Staff,
  edit db: State,
  edit tx: Tx,
  seen: Seen<Spot>,
  chosen: Pin,
  times: Times,
) {
  claim db.has_same_times_as(old db)

  (index, position) = locate(db, seen, tx.now)
  if chosen.times.has_ended(tx.now) { fail calls.invalid("That pin has ended.") }
  if not db.layout.blocks[index].pins[position].has(chosen) {
    fail calls.invalid("Another editor has moved or removed that pin.")
  }

  if times == chosen.times { return }
  if times.from != chosen.times.from and chosen.times.has_begun(tx.now) {
    fail calls.invalid("This pin has begun, so its From can't be moved.", field: "from")
  }

  check_times(times, chosen.times, tx.now)
  check_story(access.story_for_editor(db, editor, chosen.story_id), times, tx.now)
  db.layout.blocks[index].pins[position].retain(it => it != chosen)
  db.layout.add_pin(index, position, Pin { ..chosen, times })

  place = place_name(db.layout.blocks[index].title, position)
  verb = if times == Times {} { "Cleared" } else { "Changed" }
  desk_log.write(edit db, edit tx, "{verb} the times of its pin in {place}", chosen.story_id, times)
}

// A pin that has ended goes without a word.
pub fn log_removal(edit db: State, edit tx: Tx, gone: PlacedPin, why: Str?) {
  if gone.pin.times.has_ended(tx.now) { return }
  var what = "Unpinned from {place_name(gone.block_title, gone.position)}"
  if why is some(cause) { what.add(", {cause}") }
  desk_log.write(edit db, edit tx, what, gone.pin.story_id, times: gone.pin.times)
}

// Returns the block's index and the position in it, if that's still as the editor saw it.
fn locate(db: State, seen: Seen<Spot>, now: Moment) -> (Size, Size) {
  Spot { block_id, position, pins } = seen.value
  index = db.layout.index_of(block_id)
  block = db.layout.blocks[index]
  if not 0 <= position < block.pins.size {
    fail calls.invalid("{block.title} no longer has that position.")
  }

  Seen.of(schedule.unended(pins, now)).check_unchanged(
    schedule.unended(block.pins[position], now),
    message: "Another editor has just changed the pins in that position.",
  )
  (index, position)
}

// Only a time that differs from the `saved` one has to be in the future.
fn check_times(typed: Times, saved: Times, now: Moment) {
  if typed.from != saved.from and typed.has_begun(now) {
    fail calls.invalid("From has to be in the future.", field: "from")
  }

  if typed.has_ended(now) {
    fail calls.invalid("Until has to be in the future.", field: "until")
  }

  if typed.ends_before(typed) {
    fail calls.invalid("Until has to be after From.", field: "until")
  }
}

// The story has to be live at some time from now on while the pin runs.
fn check_story(saved: Story, times: Times, now: Moment) {
  match saved.status(now) {
    :withdrawn => fail calls.invalid("That story has been withdrawn.")
    :expired => fail calls.invalid("That story has expired.")
    :scheduled | :live => {}
  }

  if times.from is some(from) and saved.expires_at <= from {
    fail calls.invalid("That story will have expired by then.", field: "from")
  }

  if times.has_ended(saved.appears_at) {
    fail calls.invalid("That story won't have appeared before then.", field: "until")
  }
}
