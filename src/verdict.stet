// Says where a story is on the page, or why it was left off.
import ./access
import ./edition { Edition, Place }
import ./page_rules
import ./state { State }
import ./story { Story }

// `position` counts from 0.
pub data Placing { block_title: Text, position: Int, is_pinned: Bool }

// The blocks that a story could have gone in, and how many of their stories are there for each
// cause.
pub data Crowd { block_titles: List<Text>, pinned: Int, newer: Int }

pub type Verdict =
  | placed(Placing)
  | withdrawn
  | too_early
  | expired
  | topic_only
  | no_block
  | crowded_out(Crowd)

pub fn explain(page: Edition, id: Str, story: Story) -> Verdict {
  if placing(page, id) is some(found) { return :placed(found) }

  match story.status(page.at) {
    :withdrawn => :withdrawn
    :scheduled => :too_early
    :expired => :expired
    :live if story.is_topic_only => :topic_only
    :live if not page.places.any(it => it.slot.takes(story.topic_id)) => :no_block
    :live => :crowded_out(Crowd(page, story.topic_id))
  }
}

pub fn placing(page: Edition, id: Str) -> Placing? {
  place = try page.places.first_where(it => it.story_id == id)
  Placing {
    block_title: place.slot.block_title,
    position: place.slot.position,
    is_pinned: place.is_pinned(),
  }
}

fn Crowd.new(page: Edition, topic_id: Str) -> Crowd {
  claim result.is_tally_of(page.places, topic_id)

  var crowd = Crowd { block_titles: [], pinned: 0, newer: 0 }
  for place in page.places {
    if not place.slot.takes(topic_id) { continue }
    if place.slot.position == 0 { crowd.block_titles.push(place.slot.block_title) }
    if place.is_pinned() { crowd.pinned += 1 } else { crowd.newer += 1 }
  }

  crowd
}

// Whichever verdict a story gets is true of the page, down to the names and counts that staff are
// told.
pub proof fn saved_verdicts_are_true(page: Edition, db: State, id: Text, story: Story) {
  require page.is_page_of(db) and db.story(id) == story
  claim explain(page, id, story).is_true_of(page, db, id)

  // Each place is a position of some block, so the page's rules apply to it.
  prove every i in 0..page.places.size {
    any b in 0..db.layout.blocks.size {
      page.places[i].slot.is_at(db.layout.blocks[b], page.places[i].slot.position)
        and page.places[i].story_id == page.rows(db.layout)[b][page.places[i].slot.position]
    }
  }

  // Each block has a place, so "no place takes it" means that no block does.
  prove every b in 0..db.layout.blocks.size {
    page.places.get(db.layout.start_of(b) + 0) is some(place)
      and place.slot.is_at(db.layout.blocks[b], 0)
  }

  // A live story that's meant for the page and is off it is neither pinned nor higher up, so it
  // lost to newer ones.
  prove if story.is_live(page.at)
      and not story.is_topic_only
      and not page.places.any(it => it.story_id == id) {
    is_outranked(page, db, id, story.topic_id)
  } by {
    prove every row in page.rows(db.layout) {
      every placed in row { placed != id }
    }

    prove not page_rules.holds_a_position(db, id, page.at)
  }
}

// ## Words for the claims

pub spec fn Verdict.is_true_of(self, page: Edition, db: State, id: Text) -> Bool {
  story = db.story(id) else return false
  is_on_page = any place in page.places { place.story_id == id }
  has_block = any block in db.layout.blocks { page_rules.suits(db, block, id, page.at) }
  (self is :placed(_)) == is_on_page and match self {
    :placed(told) => access.is_for_readers(db, id, page.at) and any place in page.places {
      place.story_id == id
        and told.block_title == place.slot.block_title
        and told.position == place.slot.position
        and told.is_pinned == (place.slot.holder_id == id)
    }
    :withdrawn => story.withdrawal is not none
    :too_early => story.withdrawal is none and page.at < story.appears_at
    :expired => story.withdrawal is none and page.at >= story.expires_at
    :topic_only => access.is_for_readers(db, id, page.at) and story.is_topic_only
    :no_block =>
      access.is_for_readers(db, id, page.at) and not story.is_topic_only and not has_block
    :crowded_out(crowd) => has_block
      and is_outranked(page, db, id, story.topic_id)
      and crowd.is_tally_of(page.places, story.topic_id)
  }
}

// Every position that could take the story holds a pinned story or a newer one.
spec fn is_outranked(page: Edition, db: State, id: Text, topic_id: Str) -> Bool {
  every place in page.places {
    if place.slot.takes(topic_id) {
      place.is_pinned() or page_rules.is_newer(db, place.story_id, id)
    }
  }
}

spec fn Crowd.is_tally_of(self, places: [Place], topic_id: Str) -> Bool {
  @pinned == places.count(it => it.slot.takes(topic_id) and it.is_pinned())
    and @newer == places.count(it => it.slot.takes(topic_id) and not it.is_pinned())
    and @block_titles == places
      .filter(it => it.slot.takes(topic_id) and it.slot.position == 0)
      .map(it => it.slot.block_title)
}
