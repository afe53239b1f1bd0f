// What it means for a reply to readers to be right. None of this runs.
import server/backend { Now }
import ./access
import ./layout { Block, Layout }
import ./page_rules { Row }
import ./paper { Section, Teaser }
import ./schedule { Pin }
import ./state { State }

// A teaser is of a live story, and all that's in it is that story's own.
pub spec fn is_teaser_for_readers(shown: Teaser, db: State, at: Moment) -> Bool {
  access.is_for_readers(db, shown.id, at)
    and db.story(shown.id) is some(saved)
    and access.words_of(db, shown.id) is some(words)
    and shown.headline == words.headline
    and shown.summary == words.summary
    and shown.topic.id == saved.topic_id
    and shown.topic.name == db.topics.row(saved.topic_id)
    and shown.author == (db.names.row(saved.author_id) else "Someone")
    and shown.appears_at == saved.appears_at
}

pub spec fn has_live_story(db: State, topic_id: Str, at: Moment) -> Bool {
  any id: Text {
    access.is_for_readers(db, id, at) and db.story(id)?.topic_id == topic_id
  }
}

// ## The front page

pub spec fn is_front_page(shown: [Section], db: State, at: Moment) -> Bool {
  follows_layout(shown, db.layout) and page_rules.follows_the_rules(rows(shown, db.layout), db, at)
}

// This and the next two lemmas restate three of the rules about the reply itself, in case `rows`
// misreads it.
pub proof fn no_story_is_shown_twice(
  shown: [Section],
  db: State,
  at: Moment,
  i: Size,
  p: Size,
  j: Size,
  q: Size,
) {
  require db.is_valid() and is_front_page(shown, db, at)
  require i < shown.size and p < shown[i].teasers.size
  require j < shown.size and q < shown[j].teasers.size
  claim if shown[i].teasers[p] is some(it) and shown[j].teasers[q]?.id == it.id {
    i == j and p == q
  }

  prove every k in 0..shown.size {
    every l in 0..k { shown[k].id != shown[l].id }
  }

  prove shown_at(shown, shown[i].id, p) == shown[i].teasers[p]?.id
  prove shown_at(shown, shown[j].id, q) == shown[j].teasers[q]?.id

  if db.layout.blocks.find_where(it => it.id == shown[i].id) is some(b)
      and db.layout.blocks.find_where(it => it.id == shown[j].id) is some(c) {
    prove rows(shown, db.layout)[b][p] == shown[i].teasers[p]?.id
    prove rows(shown, db.layout)[c][q] == shown[j].teasers[q]?.id
  }
}

pub proof fn the_latest_live_pin_is_shown(
  shown: [Section],
  db: State,
  at: Moment,
  b: Size,
  p: Size,
  pin: Pin,
) {
  require db.is_valid() and is_front_page(shown, db, at)
  require b < db.layout.blocks.size and p < db.layout.blocks[b].pins.size
  require db.layout.blocks[b].pins[p].has(pin)
  require page_rules.is_latest_in_force(db, db.layout.blocks[b].pins[p], pin, at)
  claim any it in shown {
    it.id == db.layout.blocks[b].id and p < it.teasers.size and it.teasers[p]?.id == pin.story_id
  }

  prove rows(shown, db.layout)[b][p] == pin.story_id
  prove shown_at(shown, db.layout.blocks[b].id, p) == pin.story_id
}

pub proof fn only_a_pin_shows_a_ticked_story(
  shown: [Section],
  db: State,
  at: Moment,
  i: Size,
  p: Size,
) {
  require db.is_valid() and is_front_page(shown, db, at)
  require i < shown.size and p < shown[i].teasers.size
  claim if shown[i].teasers[p] is some(it) and db.story(it.id)?.is_topic_only == true {
    any block in db.layout.blocks {
      block.id == shown[i].id
        and p < block.pins.size
        and page_rules.holder(db, block.pins[p], at) == it.id
    }
  }
}

// Which story readers get in each position depends only on the layout, the live stories and the
// time. So a story that's early or withdrawn leaves no gap or other trace there.
pub proof fn same_stories_same_front(db: State, other_db: State, now: Now) {
  require db.is_valid() and other_db.is_valid() and db.layout == other_db.layout
  require page_rules.have_same_live_stories(db, other_db, now)
  claim if paper.front(db, now) returns shown and paper.front(other_db, now) returns other {
    rows(shown, db.layout) == rows(other, other_db.layout)
  }

  if paper.front(db, now) returns shown and paper.front(other_db, now) returns other {
    page_rules.only_one_page(
      rows(shown, db.layout),
      db,
      rows(other, other_db.layout),
      other_db,
      now,
    )
  }
}

// Each section is one of the blocks, and they're in the layout's order.
pub spec fn follows_layout(shown: [Section], layout: Layout) -> Bool {
  every i in 0..shown.size {
    any b in 0..layout.blocks.size {
      is_section_of(shown[i], layout.blocks[b]) and every j in 0..i {
        any c in 0..b { shown[j].id == layout.blocks[c].id }
      }
    }
  }
}

pub spec fn is_section_of(shown: Section, block: Block) -> Bool {
  (shown.id, shown.title, shown.style, shown.topic_id)
      == (block.id, block.title, block.style, block.topic_id)
    and 1 <= shown.teasers.size <= block.pins.size
    and shown.teasers[shown.teasers.size - 1] is not none
}

// The story that readers get in a position, which is none if that or its block was left out.
pub spec fn shown_at(shown: [Section], block_id: Str, position: Int) -> Text? {
  story_at(shown.first_where(it => it.id == block_id), position)
}

pub spec fn story_at(shown: Section?, position: Int) -> Text? {
  (try (try shown).teasers.get(position))?.id
}

pub spec fn rows(shown: [Section], layout: Layout) -> List<Row> {
  claim page_rules.fits(result, layout)
  claim every b in 0..result.size {
    every p in 0..result[b].size { result[b][p] == shown_at(shown, layout.blocks[b].id, p) }
  }

  layout.blocks.map(block => range_list(0, block.pins.size).map(p => shown_at(shown, block.id, p)))
}
