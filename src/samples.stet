// A made-up harbor town's paper, for trying the app out.
import calls
import server/backend { Staff, Tx, User }
import ../share/places { place_name }
import ./access
import ./desk_log
import ./layout { Block, Settings }
import ./roles
import ./schedule { Pin }
import ./state { State }
import ./story { Article, Story }
import ./topics

// Each line has a topic, the hours from now at which the story appears and expires, a headline and
// a summary.
const listing: Str = embed "sample_stories.txt"

const disclaimer = "This is a sample story, and nothing in it is true."

export query may_load(user: User, db: State) -> Bool { access.is_admin(user) and is_blank(db) }

// There can be no stories without a topic.
fn is_blank(db: State) -> Bool { db.topics.size() == 0 and db.layout.blocks.is_empty() }

export mutation load(admin: Staff, edit db: State, edit tx: Tx) {
  roles.check_at_least(admin.role, :admin)
  if not is_blank(db) {
    fail calls.invalid("The sample can only be loaded into an empty paper.")
  }

  var topic_ids = Map<Text, Text>()
  for name in ["City", "Sport", "Business", "Culture"] {
    // A new topic leaves the paper valid.
    invariant if (old db).is_valid() { db.is_valid() }
    invariant every _, id in topic_ids { db.topics.row(id) is not none }

    id = tx.new_id()
    db.topics.insert(id, name)
    topic_ids[name] = id
  }

  for settings in sample_blocks(topic_ids) {
    // Each block has a new id, and one of those topics.
    invariant if (old db).is_valid() { db.is_valid() }

    db.layout.add(Block(tx.new_id(), settings))
  }

  for number, line in listing.lines() {
    invariant if (old db).is_valid() { db.is_valid() }

    id = add_story(edit db, edit tx, line, topic_ids)
    if number == 0 {
      db.layout.add_pin(0, 0, Pin { story_id: id })
      place = place_name(db.layout.blocks[0].title, 0)
      desk_log.write(edit db, edit tx, "Pinned to {place}", id)
    }
  }
}

fn sample_blocks(topic_ids: Map<Text, Text>) -> List<Settings> {
  [
    Settings { title: "Top stories", size: 3, style: :lead },
    Settings { title: "Around town", topic_id: topic_ids.get("City"), size: 4, style: :columns },
    Settings { title: "Sport", topic_id: topic_ids.get("Sport"), size: 3, style: :headlines },
    Settings { title: "Business", topic_id: topic_ids.get("Business"), size: 3, style: :headlines },
    Settings { title: "Culture", topic_id: topic_ids.get("Culture"), size: 3, style: :headlines },
  ]
}

fn add_story(edit db: State, edit tx: Tx, line: Str, topic_ids: Map<Text, Text>) -> Text {
  [topic, from, until, headline, summary] =
    line.split_text(" | ").list() else panic("each sample has five parts")

  id = tx.new_id()
  saved = Story {
    author_id: tx.user_id,
    topic_id: topic_ids.get(topic) else panic("each sample has one of the topics"),
    appears_at: hours_from(tx.now, from),
    expires_at: hours_from(tx.now, until),
  }

  topics.check_exists(db, saved.topic_id)
  db.stories.insert(id, saved)
  db.articles.insert(id, state.for_staff(Article { headline, summary, body: disclaimer }))
  desk_log.write(edit db, edit tx, "Loaded a sample story", id)
  id
}

fn hours_from(now: Moment, hours: Str) -> Moment {
  now.round_down(1h) + 1h * (hours.to_int() else panic("each sample's times are numbers"))
}
