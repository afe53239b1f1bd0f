// Pinning a story to a position, and unpinning it.
import calls { Seen }
import server/backend { Now, Staff, Tx, User }
import ./access
import ./desk_log
import ./edition
import ./layout { Layout }
import ./schedule { Pin }
import ./state { State }
import ./stories { Brief }

// A position and what's pinned there. An editor sends back the one that they saw, so they can't
// replace another editor's pin without knowing.
pub data Spot { block_id: Text, position: Int, pins: List<Pin> }

// The stories that can be pinned, newest first.
export query candidates(user: User, db: State, now: Now) -> List<Brief> {
  briefs = edition.unexpired(db, now).keys().map(id => stories.brief(db, user, id, now))
  stories.newest_first(briefs.filter(brief => brief.status is not :withdrawn))
}

export mutation pin(editor: Staff, edit db: State, edit tx: Tx, seen: Seen<Spot>, story_id: Text) {
  claim db.has_same_times_as(old db)
  claim if succeeds {
    db.layout.has_pin(seen.value.block_id, seen.value.position, Pin { story_id })
  }

  claim if succeeds {
    keeps_other_pins(old db.layout, db.layout, seen.value, moved: story_id)
  }

  (index, position) = locate(db, seen)
  match access.story_for_editor(db, editor, story_id).status(tx.now) {
    :withdrawn => fail calls.invalid("That story has been withdrawn.")
    :expired => fail calls.invalid("That story has expired.")
    :scheduled | :live => db.layout.pin(index, position, story_id)
  }

  title = db.layout.blocks[index].title
  desk_log.write(edit db, edit tx, "Pinned to {title}, position {position + 1}", story_id)
  for replaced in seen.value.pins.filter(it => it.story_id != story_id) {
    desk_log.write(edit db, edit tx, "Unpinned from {title}, to make way", replaced.story_id)
  }
}

export mutation unpin(_: Staff, edit db: State, edit tx: Tx, seen: Seen<Spot>) {
  claim db.has_same_times_as(old db)
  claim if succeeds {
    keeps_other_pins(old db.layout, db.layout, seen.value, moved: none)
  }

  (index, position) = locate(db, seen)
  story_id = db.layout.blocks[index].pins[position].pop()?.story_id else return
  title = db.layout.blocks[index].title
  desk_log.write(edit db, edit tx, "Unpinned from {title}", story_id)
}

// Returns the block's index and the position in it, if that's still as the editor saw it.
fn locate(db: State, seen: Seen<Spot>) -> (Size, Size) {
  Spot { block_id, position, .. } = seen.value
  index = db.layout.index_of(block_id)
  block = db.layout.blocks[index]
  if not 0 <= position < block.pins.size {
    fail calls.invalid("{block.title} no longer has that position.")
  }

  seen.check_unchanged(
    Spot { block_id, position, pins: block.pins[position] },
    message: "Another editor has just changed the pin in that position.",
  )
  (index, position)
}

// ## Words for the claims

// Each pin stays where it was, unless it's in the chosen spot or is of the story that's moved.
spec fn keeps_other_pins(before: Layout, after: Layout, chosen: Spot, moved: Text?) -> Bool {
  every block in before.blocks {
    every p in 0..block.pins.size {
      every it in block.pins[p] {
        it.story_id == moved
          or (block.id == chosen.block_id and p == chosen.position)
          or after.has_pin(block.id, p, it)
      }
    }
  }
}
