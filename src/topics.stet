// The topics that stories are filed under, and that blocks fill themselves from.
import calls
import text_search
import unicode
import server/backend { Staff, Tx, User }
import ./desk_log
import ./state { State }

pub type TopicName = state.TopicName
pub data Topic { key id: Text, name: TopicName }

pub fn name_of(db: State, id: Str) -> TopicName {
  db.topics.get(id) else panic("a topic that's in use isn't removed")
}

pub fn check_exists(db: State, id: Str) {
  if not db.topics.has(id) {
    fail calls.invalid("Choose one of the topics.", field: "topic_id")
  }
}

export query list(_: User, db: State) -> List<Topic> { by_name(db) }

pub fn by_name(db: State) -> List<Topic> {
  topics = db.topics.all().map(row => Topic { id: row.key(), name: row.value() })
  topics.sorted_by(topic => text_search.fold(topic.name.trim()))
}

export mutation add(_: Staff, edit db: State, edit tx: Tx, name: TopicName) -> Text {
  id = tx.new_id()
  check_name_is_free(db, id, name)
  db.topics.insert(id, name)
  desk_log.write(edit db, edit tx, "Added the topic {name}")
  id
}

fn check_name_is_free(db: State, id: Str, name: Str) {
  for other in by_name(db) {
    if other.id != id and unicode.name_key(other.name) == unicode.name_key(name) {
      fail calls.invalid("There's already a topic called {other.name}.", field: "name")
    }
  }
}
