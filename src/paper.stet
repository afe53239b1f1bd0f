// All that readers are sent. They need no account, and can't choose the time.
import calls
import server/backend { Now }
import ./access
import ./account
import ./edition { Edition }
import ./layout { Block, Style }
import ./masthead { Masthead }
import ./page_rules
import ./paper_rules { follows_layout, is_section_of, is_teaser_for_readers, shown_at, story_at }
import ./state { State }
import ./topics { Topic }

pub data Teaser {
  key id: Text,
  headline: Text,
  summary: Text,
  topic: Topic,
  author: Text,
  appears_at: Moment,
}

// A block as readers get it. An empty position is kept if a pinned story comes after it.
pub data Section {
  key id: Text,
  title: Text,
  style: Style,
  topic_id: Text?,
  teasers: List<Teaser?>,
}

// What goes at the top of each page.
pub data Head { masthead: Masthead, now: Moment, topics: List<Topic> }

pub data FullStory { teaser: Teaser, body: Text, updated_at: Moment? }
pub data TopicPage { name: Text, teasers: List<Teaser> }

export query front(db: State, now: Now) -> List<Section> by anyone {
  claim succeeds and every block in result {
    every placed in block.teasers {
      if placed is some(shown) { is_teaser_for_readers(shown, db, now) }
    }
  }

  claim if db.is_valid() { succeeds and paper_rules.is_front_page(result, db, now) }

  sections(db, Edition.of(db, now))
}

pub fn sections(db: State, current: Edition) -> List<Section> {
  claim every shown in result {
    every placed in shown.teasers {
      if placed is some(it) { is_teaser_for_readers(it, db, current.at) }
    }
  }

  claim if current.is_page_of(db) { follows_layout(result, db.layout) }
  claim if current.is_page_of(db) {
    paper_rules.rows(result, db.layout) == current.rows(db.layout)
  }

  var shown = List<Section>()
  for done, block in db.layout.blocks {
    invariant if current.is_page_of(db) { follows_layout(shown, db.layout) }
    invariant every it in shown {
      any b in 0..done { it.id == db.layout.blocks[b].id }
    }

    invariant if current.is_page_of(db) {
      every b in 0..done {
        every p in 0..db.layout.blocks[b].pins.size {
          shown_at(shown, db.layout.blocks[b].id, p) == current.rows(db.layout)[b][p]
        }
      }
    }

    prove if current.is_page_of(db) {
      current.places_in(block.id).map(place => place.story_id) == current.rows(db.layout)[done]
    } by {
      edition.places_are_its_row(current, db.layout, done)
    }

    if section(db, current, block) is some(found) { shown.push(found) }
  }

  shown
}

// Returns none for a block that has no stories.
fn section(db: State, current: Edition, block: Block) -> Section? {
  spec row = current.places_in(block.id).map(place => place.story_id)
  claim if result is some(shown) {
    shown.id == block.id and every placed in shown.teasers {
      if placed is some(it) { is_teaser_for_readers(it, db, current.at) }
    }
  }

  // Each story keeps its position, and only the empty ones at the end are dropped.
  claim if db.is_valid() and row.size == block.pins.size and every placed in row {
    placed is not some(id) or access.is_for_readers(db, id, current.at)
  } {
    (if result is some(shown) { is_section_of(shown, block) })
      and every p in 0..row.size { row[p] == story_at(result, p) }
  }

  var teasers = current.places_in(block.id).map(place => teaser(db, try place.story_id, current.at))
  teasers.truncate((try teasers.find_last_where(it => it is not none)) + 1)
  Section {
    id: block.id,
    title: block.title,
    style: block.style,
    topic_id: block.topic_id,
    teasers,
  }
}

fn teaser(db: State, id: Str, at: Moment) -> Teaser? {
  claim if result is some(shown) { shown.id == id and is_teaser_for_readers(shown, db, at) }
  claim if db.is_valid() and access.is_for_readers(db, id, at) { result is not none }

  (saved, article) = try access.published(db, id, at)
  Teaser {
    id,
    headline: article.headline,
    summary: article.summary,
    topic: Topic { id: saved.topic_id, name: topics.name_of(db, saved.topic_id) },
    author: account.name_of(db, saved.author_id),
    appears_at: saved.appears_at,
  }
}

// The refusal is the same whether a story is early, expired, withdrawn or never existed.
export query full_story(db: State, now: Now, id: Text) -> FullStory by anyone {
  claim if succeeds { access.is_for_readers(db, id, now) }
  claim if db.is_valid() and access.is_for_readers(db, id, now) { succeeds }
  claim if fails {
    fails calls.CallError(refusal) and refusal == calls.not_found("This story isn't available.")
  }

  claim if succeeds {
    result.teaser.id == id
      and is_teaser_for_readers(result.teaser, db, now)
      and result.body == access.words_of(db, id)?.body
  }

  in_full(db, id, now) else fail calls.not_found("This story isn't available.")
}

fn in_full(db: State, id: Str, now: Moment) -> FullStory? {
  (saved, article) = try access.published(db, id, now)
  FullStory { teaser: try teaser(db, id, now), body: article.body, updated_at: saved.updated_at() }
}

// A topic that has no live story is left out, since its name could give away one that's coming.
export query head(db: State, now: Now) -> Head by anyone {
  claim succeeds and every topic in result.topics {
    paper_rules.has_live_story(db, topic.id, now) and topic.name == db.topics.row(topic.id)
  }

  claim succeeds and every id: Text {
    if db.is_valid() and paper_rules.has_live_story(db, id, now) {
      any topic in result.topics { topic.id == id }
    }
  }

  live_stories = edition.unexpired(db, now).values().filter(saved => saved.is_live(now))
  Head {
    masthead: Masthead.of(db),
    now: now.round_down(1m),
    topics: topics.by_name(db).filter(topic => live_stories.any(it => it.topic_id == topic.id)),
  }
}

// Every live story of a topic, including those that the front page had no room for.
export query topic_page(db: State, now: Now, id: Text) -> TopicPage by anyone {
  claim if succeeds {
    result.name == db.topics.row(id) and every shown in result.teasers {
      is_teaser_for_readers(shown, db, now) and shown.topic.id == id
    }
  }

  claim if succeeds and db.is_valid() {
    every story_id: Text {
      if access.is_for_readers(db, story_id, now) and db.story(story_id)?.topic_id == id {
        any shown in result.teasers { shown.id == story_id }
      }
    }
  }

  claim if succeeds {
    every i in 1..result.teasers.size {
      page_rules.is_newer(db, result.teasers[i - 1].id, result.teasers[i].id)
    }
  }

  // The refusal is the same whether a topic's stories are hidden, or there's no such topic.
  claim if db.is_valid() { succeeds == paper_rules.has_live_story(db, id, now) }
  claim if fails {
    fails calls.CallError(refusal)
      and refusal == calls.not_found("There are no stories on this topic right now.")
  }

  var teasers = List<Teaser>()
  stories = edition.unexpired(db, now)
  for story_id, saved in stories {
    invariant every other: Text {
      if db.is_valid()
          and access.is_for_readers(db, other, now)
          and db.story(other)?.topic_id == id {
        _rest.has(other) or any shown in teasers { shown.id == other }
      }
    }

    invariant every shown in teasers {
      is_teaser_for_readers(shown, db, now) and shown.topic.id == id and not _rest.has(shown.id)
    }

    invariant every i in 0..teasers.size {
      every j in 0..i { teasers[i].id != teasers[j].id }
    }

    if saved.topic_id == id and teaser(db, story_id, now) is some(found) { teasers.push(found) }
  }

  if teasers.is_empty() {
    fail calls.not_found("There are no stories on this topic right now.")
  }

  teasers.sort_by(it => (it.appears_at, it.id[..]))
  TopicPage { name: topics.name_of(db, id), teasers: teasers.reversed() }
}
