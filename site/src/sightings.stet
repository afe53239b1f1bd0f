// How long each story has been in its position on the open Desk. A click that was aimed at one
// story can land on the one that has just replaced it.
import router
import ../../src/desk { DeskBlock }
import ../../src/pins { Spot }

const time_to_notice = 2s

// `since` is none for a story that was there when the Desk was opened.
data Sighting { story_id: Text, since: MonotonicTime? }

// By block id and position. It's kept outside the screen, since after Back that shows its old
// stories and then starts over with the new ones.
var sightings: Map<(Text, Int), Sighting>? = none

task forget {
  run while router.segments() != ["desk"]

  @sightings = none
}

// The Desk draws this with the blocks that it's showing.
pub view Lookout(blocks: [DeskBlock]) {
  task look {
    restart on blocks

    @sightings = updated(@sightings, blocks, Clock.monotonic())
  }
}

fn updated(
  before: Map<(Text, Int), Sighting>?,
  blocks: [DeskBlock],
  now: MonotonicTime,
) -> Map<(Text, Int), Sighting> {
  var after = Map<(Text, Int), Sighting>()
  for place in blocks.flat_map(it => copy it.places) {
    story = place.story else continue
    position = (place.spot.block_id, place.spot.position)
    after[position] = match before?.get(position) {
      some(known) if known.story_id == story.id => known
      else => Sighting { story_id: story.id, since: if before is none { none } else { now } }
    }
  }

  after
}

pub fn has_been_seen(spot: Spot, story_id: Str) -> Bool {
  @sightings?.get((spot.block_id, spot.position)) is some(known)
    and known.story_id == story_id
    and (known.since is not some(since) or Clock.monotonic() - since >= time_to_notice)
}
