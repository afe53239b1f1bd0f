// The front page at any time, for staff, with the stories that it leaves off and why.
import server/backend { Now, User }
import ./access
import ./blocks { ListedBlock }
import ./edition { Edition, Place }
import ./layout { Block }
import ./paper { Section }
import ./paper_rules
import ./pins { Spot }
import ./schedule { Pin }
import ./state { State }
import ./stories { Brief }
import ./story { Status }
import ./verdict { Verdict }

// Whether a pin holds its position at the time that's shown, or else why not.
pub type Standing = holds | ended | withdrawn | expired | not_begun | too_early | overtaken

// `is_over` says that its Until has really come, which only a preview of the past shows.
pub data DeskPin { pin: Pin, story: Brief, standing: Standing, is_over: Bool }

// `pins` are in order of From.
pub data DeskPlace { spot: Spot, story: Brief?, is_pinned: Bool, pins: List<DeskPin> }

pub data DeskBlock { block: ListedBlock, places: List<DeskPlace> }
pub data Explained { story: Brief, verdict: Verdict }

// `sections` is what readers would be sent.
pub data Preview {
  now: Moment,
  at: Moment,
  blocks: List<DeskBlock>,
  left_off: List<Explained>,
  sections: List<Section>,
}

// With no time, this gives the page as it is now.
export query preview(user: User, db: State, now: Now, time: Moment?) -> Preview {
  spec at = time else now
  claim if succeeds and db.is_valid() { paper_rules.is_front_page(result.sections, db, at) }
  claim if succeeds and db.is_valid() {
    every it in result.left_off { it.is_true_of(Edition.of(db, at), db) }
  }

  claim if succeeds and db.is_valid() {
    lists_all_that_missed(result.left_off, Edition.of(db, at), db)
  }

  page = Edition.of(db, time else now)
  Preview {
    // These are rounded so that the answer, which is followed, doesn't change every second.
    now: now.round_down(1m),
    at: page.at.round_down(1m),
    blocks: db.layout.blocks.map(block => DeskBlock {
      block: blocks.listed(db, block.without_ended_pins(now)),
      places: page.places_in(block.id)
        .map(place => desk_place(db, user, block, place, page.at, now)),
    }),
    left_off: left_off(db, user, page),
    sections: paper.sections(db, page),
  }
}

fn desk_place(
  db: State,
  user: User,
  block: Block,
  place: Place,
  at: Moment,
  now: Moment,
) -> DeskPlace {
  slot = place.slot
  pins = block.pins[slot.position]
  listed = pins.sorted_by(pin => pin.times.order()).map(pin => {
    story = stories.brief(db, user, pin.story_id, at)
    DeskPin {
      pin,
      story,
      standing: standing(pin, story.status, place, at),
      is_over: pin.times.has_ended(now),
    }
  })

  DeskPlace {
    spot: Spot { block_id: slot.block_id, position: slot.position, pins },
    story: place.story_id.map(id => stories.brief(db, user, id, at)),
    is_pinned: place.is_pinned(),
    pins: listed.filter(it => not it.is_over or it.standing is :holds),
  }
}

// Of several reasons, this gives one that waiting wouldn't cure.
fn standing(pin: Pin, status: Status, place: Place, at: Moment) -> Standing {
  if pin.times.has_ended(at) { return :ended }
  match status {
    :withdrawn => :withdrawn
    :expired => :expired
    :scheduled | :live if not pin.times.has_begun(at) => :not_begun
    :scheduled => :too_early
    :live => if place.slot.holder_id == pin.story_id { :holds } else { :overtaken }
  }
}

// This lists the stories that someone might have expected to see, newest first. Any other story's
// own screen has its verdict.
fn left_off(db: State, user: User, page: Edition) -> List<Explained> {
  claim if succeeds and page.is_page_of(db) {
    every it in result { it.is_true_of(page, db) }
  }

  claim if succeeds and page.is_page_of(db) { lists_all_that_missed(result, page, db) }

  var nearby = edition.unexpired(db, page.at - 24h)
  nearby.retain((_, saved) => saved.appears_at <= page.at + 24h * 7)
  briefs = stories.newest_first(nearby.keys().map(id => stories.brief(db, user, id, page.at)))
  prove every id, _ in nearby {
    any it in briefs { it.id == id }
  }

  briefs.map(it => explained(db, user, page, it)).filter(it => it.verdict is not :placed(_))
}

fn explained(db: State, user: User, page: Edition, story: Brief) -> Explained {
  claim succeeds == (db.story(story.id) is not none)
  claim if succeeds { result.story == story }
  claim if succeeds and page.is_page_of(db) { result.verdict.is_true_of(page, db, story.id) }

  saved = access.any_story(db, user, story.id)
  found = verdict.explain(page, story.id, saved)
  prove if page.is_page_of(db) { found.is_true_of(page, db, story.id) } by {
    verdict.saved_verdicts_are_true(page, db, story.id, saved)
  }

  Explained { story, verdict: found }
}

pub data Answer { now: Moment, at: Moment, explained: Explained }

export query why(user: User, db: State, now: Now, id: Text, time: Moment?) -> Answer {
  claim succeeds == (db.story(id) is not none)
  claim if succeeds and db.is_valid() {
    result.explained.story.id == id
      and result.explained.is_true_of(Edition.of(db, time else now), db)
  }

  page = Edition.of(db, time else now)
  story = stories.brief(db, user, id, page.at)
  Answer {
    now: now.round_down(1m),
    at: page.at.round_down(1m),
    explained: explained(db, user, page, story),
  }
}

// ## Words for the claims

// A reason is put into words from the verdict and the story's topic and times.
spec fn Explained.is_true_of(self, page: Edition, db: State) -> Bool {
  @verdict.is_true_of(page, db, @story.id) and @story.has_saved_topic_and_times(db)
}

// From a week before a story appears until a day after it expires, it's on the page or in the list.
spec fn lists_all_that_missed(listed: [Explained], page: Edition, db: State) -> Bool {
  every id: Text {
    if db.story(id) is some(saved)
        and saved.appears_at <= page.at + 168h
        and page.at - 24h < saved.expires_at {
      (any place in page.places { place.story_id == id }) != any it in listed { it.story.id == id }
    }
  }
}
