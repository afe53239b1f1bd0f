// Says where a story is on the page, or why it was left off.
import ./assembly { Stories, is_newer }
import ./edition { Edition, Place }
import ./layout { Slot }
import ./story { Story }

// `position` counts from 0.
pub data Placing { block_title: Text, position: Int, is_pinned: Bool }

// The blocks that a story could have gone in, and how many of their stories are there for each
// cause.
pub data Crowd { block_titles: List<Text>, pinned: Int, newer: Int }

pub type Verdict = placed(Placing) | withdrawn | too_early | expired | no_block | crowded_out(Crowd)

pub fn explain(page: Edition, id: Str, story: Story) -> Verdict {
  if placing(page, id) is some(found) { return :placed(found) }

  match story.status(page.at) {
    :withdrawn => :withdrawn
    :scheduled => :too_early
    :expired => :expired
    :live if not page.places.any(it => it.slot.takes(story.topic_id)) => :no_block
    :live => :crowded_out(Crowd(page, story.topic_id))
  }
}

pub fn placing(page: Edition, id: Str) -> Placing? {
  place = try page.places.first_where(it => it.story_id == id)
  Placing {
    block_title: place.slot.block_title,
    position: place.slot.position,
    is_pinned: place.is_pinned(),
  }
}

fn Crowd.new(page: Edition, topic_id: Str) -> Crowd {
  var crowd = Crowd { block_titles: [], pinned: 0, newer: 0 }
  for place in page.places {
    if not place.slot.takes(topic_id) { continue }
    if place.slot.position == 0 { crowd.block_titles.push(place.slot.block_title) }
    if place.is_pinned() { crowd.pinned += 1 } else { crowd.newer += 1 }
  }

  crowd
}

// Whichever verdict a story gets is true of the page that was assembled.
pub proof fn verdicts_are_true(
  slots: [Slot],
  stories: Stories,
  at: Moment,
  id: Text,
  story: Story,
) {
  require stories.get(id) == story

  spec page = Edition(slots, stories, at)

  claim (explain(page, id, story) is :placed(_))
    == any place in page.places { place.story_id == id }
  claim if explain(page, id, story) is :no_block | :crowded_out(_) { story.is_live(at) }
  claim if explain(page, id, story) is :crowded_out(_) {
    any slot in slots { slot.takes(story.topic_id) }
  }

  claim match explain(page, id, story) {
    :placed(_) => story.withdrawal is none and story.appears_at <= at < story.expires_at
    :withdrawn => story.withdrawal is not none
    :too_early => at < story.appears_at
    :expired => at >= story.expires_at
    :no_block => every slot in slots { not slot.takes(story.topic_id) }
    :crowded_out(_) => every place in page.places {
      if place.slot.takes(story.topic_id) {
        (place.story_id is not none and place.story_id == place.slot.pin)
          or is_newer(stories, place.story_id, id)
      }
    }
  }
}
