// Fills the front page. The answer depends only on the slots, the stories and the time that are
// passed in, and is never saved.
import ./layout { Slot }
import ./story { Story }

// Stories by id.
pub type Stories = Map<Text, Story>

// Returns the id of the story in each slot, or none if the slot is empty.
pub fn assemble(slots: [Slot], stories: Stories, at: Moment) -> List<Text?> {
  claim result.size == slots.size

  // No story appears twice.
  claim has_no_repeats(result)

  // No story appears early, after it expires or after its withdrawal, even if it's pinned.
  claim every placed in result {
    if placed is some(id) {
      stories.get(id) is some(story)
        and story.withdrawal is none
        and story.appears_at <= at < story.expires_at
    }
  }

  // A live pinned story keeps its position. If it were pinned twice, it would get the first.
  claim every i in 0..slots.size {
    if has_live_holder(slots, i, stories, at) { result[i] == slots[i].holder_id }
  }

  // Any other slot only gets a story of its topic, and never one that's for its topic's page only.
  claim every i in 0..slots.size {
    has_live_holder(slots, i, stories, at) or suits(result[i], slots[i], stories, at)
  }

  // And it passes over a story only if that's pinned, is higher up, or is older than its own.
  claim every i in 0..slots.size {
    every id, _ in stories {
      if not has_live_holder(slots, i, stories, at) and suits(id, slots[i], stories, at) {
        (any j in 0..slots.size { result[j] == id and (j <= i or slots[j].holder_id == id) })
          or is_newer(stories, result[i], id)
      }
    }
  }

  fill(holders_only(slots, stories, at), slots, stories, at)
}

fn holders_only(slots: [Slot], stories: Stories, at: Moment) -> List<Text?> {
  claim result.size == slots.size
  claim every i in 0..slots.size {
    result[i] == if has_live_holder(slots, i, stories, at) { slots[i].holder_id } else { none }
  }

  List.filled_by(slots.size, i => live_holder(slots, i, stories, at))
}

fn live_holder(slots: [Slot], i: Size, stories: Stories, at: Moment) -> Text? {
  require i < slots.size

  id = try slots[i].holder_id
  story = try stories.get(id)
  if story.is_live(at) and slots[..i].all(above => above.holder_id != id) { id } else { none }
}

// Gives each empty slot in turn the newest story that's left for it.
fn fill(pinned: [Text?], slots: [Slot], stories: Stories, at: Moment) -> List<Text?> {
  proved require pinned.size == slots.size and has_no_repeats(pinned)
  claim result.size == slots.size and has_no_repeats(result)
  claim every i in 0..slots.size {
    if pinned[i] is none { suits(result[i], slots[i], stories, at) } else { result[i] == pinned[i] }
  }

  claim every i in 0..slots.size {
    every id, _ in stories {
      if pinned[i] is none and suits(id, slots[i], stories, at) and not pinned.has(id) {
        (any j in 0..=i { result[j] == id }) or is_newer(stories, result[i], id)
      }
    }
  }

  var page: List<Text?> = copy pinned
  var queue = line_up(pinned, stories, at)
  for done, slot in slots {
    invariant page.size == slots.size and has_no_repeats(page)
    invariant every i in 0..slots.size {
      if i < done and pinned[i] is none {
        suits(page[i], slots[i], stories, at)
      } else {
        page[i] == pinned[i]
      }
    }

    invariant every i in 0..done {
      every id, _ in stories {
        if pinned[i] is none and suits(id, slots[i], stories, at) and not pinned.has(id) {
          (any j in 0..=i { page[j] == id }) or is_newer(stories, page[i], id)
        }
      }
    }

    invariant is_queue_for(queue, page, stories, at) and is_oldest_first(queue, stories)

    if page[done] is not none { continue }
    newest = queue.find_last_where(it => slot.takes(it.topic_id)) else continue
    page[done] = queue.remove(newest).id
  }

  page
}

data Waiting { id: Text, topic_id: Text, appears_at: Moment }

// Ids sort in the order that stories were filed, so in a tie the later one counts as newer.
fn line_up(pinned: [Text?], stories: Stories, at: Moment) -> List<Waiting> {
  claim is_queue_for(result, pinned, stories, at) and is_oldest_first(result, stories)

  pinned_ids = Set.of(pinned.filter_map(id => copy id))
  var queue = List<Waiting>()
  for id, story in stories {
    invariant every it in queue {
      stories.get(it.id)?.appears_at == it.appears_at and not _rest.has(it.id)
    }

    invariant every i in 0..queue.size {
      every j in 0..i { queue[i].id != queue[j].id }
    }

    if story.is_live(at) and not story.is_topic_only and not pinned_ids.has(id) {
      queue.push(Waiting { id, topic_id: story.topic_id, appears_at: story.appears_at })
    }
  }

  queue.sort_by(it => (it.appears_at, it.id[..]))

  queue
}

// ## Words for the claims

spec fn has_no_repeats(page: [Text?]) -> Bool {
  every i in 0..page.size {
    every j in 0..i { page[i] is none or page[i] != page[j] }
  }
}

// Whether a slot that has no pin could hold this. It can always be empty.
spec fn suits(placed: Text?, slot: Slot, stories: Stories, at: Moment) -> Bool {
  id = placed else return true
  stories.get(id) is some(story)
    and story.is_live(at)
    and not story.is_topic_only
    and slot.takes(story.topic_id)
}

spec fn has_live_holder(slots: [Slot], i: Int, stories: Stories, at: Moment) -> Bool {
  0 <= i < slots.size
    and slots[i].holder_id is some(id)
    and stories.get(id) is some(story)
    and story.is_live(at)
    and every j in 0..i { slots[j].holder_id != id }
}

spec fn is_newer(stories: Stories, placed: Text?, other_id: Text) -> Bool {
  placed is some(id)
    and stories.get(id) is some(story)
    and stories.get(other_id) is some(other)
    and (story.appears_at > other.appears_at
      or (story.appears_at == other.appears_at and id > other_id))
}

// The queue has just the live stories that are meant for the page and aren't on it.
spec fn is_queue_for(queue: [Waiting], page: [Text?], stories: Stories, at: Moment) -> Bool {
  (every it in queue {
    stories.get(it.id) is some(story)
      and story.is_live(at)
      and not story.is_topic_only
      and story.topic_id == it.topic_id
      and not page.has(it.id)
  })
    and every id, story in stories {
      if story.is_live(at) and not story.is_topic_only and not page.has(id) {
        any it in queue { it.id == id }
      }
    }
}

spec fn is_oldest_first(queue: [Waiting], stories: Stories) -> Bool {
  every i in 0..queue.size {
    every j in 0..i { is_newer(stories, queue[i].id, queue[j].id) }
  }
}
