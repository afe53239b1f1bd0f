// The topics that stories are filed under, and that blocks fill themselves from.
import calls { Edit, Seen }
import text_search
import server/backend { Staff, Tx, User }
import ./desk_log
import ./spelling
import ./state { State }

pub type TopicName = state.TopicName
pub data Topic { key id: Text, name: TopicName }

pub fn name_of(db: State, id: Str) -> TopicName {
  db.topics.get(id) else panic("a topic that's in use isn't removed")
}

pub fn check_exists(db: State, id: Str) {
  if not db.topics.has(id) {
    fail calls.invalid("Choose one of the topics.", field: "topic_id")
  }
}

export query list(_: User, db: State) -> List<Topic> { by_name(db) }

pub fn by_name(db: State) -> List<Topic> {
  claim every topic in result { topic.name == db.topics.row(topic.id) }
  claim every id: Text {
    db.topics.row(id) is none or any topic in result { topic.id == id }
  }

  topics = db.topics.all().map(row => Topic { id: row.key(), name: row.value() })
  topics.sorted_by(topic => text_search.fold(topic.name.trim()))
}

export mutation add(_: Staff, edit db: State, edit tx: Tx, name: TopicName) -> Text {
  id = tx.new_id()
  check_name_is_free(db, id, name)
  db.topics.insert(id, name)
  desk_log.write(edit db, edit tx, "Added the topic {name}")
  id
}

export mutation rename(
  _: Staff,
  edit db: State,
  edit tx: Tx,
  id: Text,
  name: Edit<TopicName>,
) -> TopicName {
  old_name = db.topics.get(id) else fail calls.not_found("That topic has been removed.")
  new_name = name.over(old_name)
  if new_name == old_name { return new_name }

  check_name_is_free(db, id, new_name)
  db.topics.put(id, new_name)
  desk_log.write(edit db, edit tx, "Renamed the topic {old_name} to {new_name}")
  new_name
}

export mutation remove(_: Staff, edit db: State, edit tx: Tx, seen: Seen<Topic>) {
  id = seen.value.id
  name = db.topics.get(id) else return
  seen.check_unchanged(Topic { id, name })
  if db.stories.count_by(it => it.topic, id) > 0 {
    fail calls.invalid("{name} has stories, so it can be renamed but not removed.")
  }

  if db.layout.blocks.first_where(it => it.topic_id == id) is some(block) {
    fail calls.invalid("The block {block.title} is filled from {name}. Change that first.")
  }

  db.topics.remove(id)
  desk_log.write(edit db, edit tx, "Removed the topic {name}")
}

fn check_name_is_free(db: State, id: Str, name: Str) {
  for other in by_name(db) {
    if other.id != id and spelling.looks_same(other.name, name) {
      fail calls.invalid("There's already a topic called {other.name}.", field: "name")
    }
  }
}
