// Arranging the front page's blocks.
import calls { Edit, Seen }
import server/backend { Staff, Tx, User }
import ./layout { Block, Settings }
import ./state { State }
import ./topics

pub data ListedBlock { key id: Text, settings: Settings, topic: Text?, pin_count: Int }

pub fn listed(db: State, block: Block) -> ListedBlock {
  ListedBlock {
    id: block.id,
    settings: block.settings(),
    topic: block.topic_id.map(id => topics.name_of(db, id)),
    pin_count: block.pins.count(pin => pin is not none),
  }
}

export query list(_: User, db: State) -> List<ListedBlock> {
  db.layout.blocks.map(block => listed(db, block))
}

export mutation add(_: Staff, edit db: State, edit tx: Tx, settings: Settings) -> Text {
  check_topic(db, settings)
  id = tx.new_id()
  db.layout.add(Block(id, settings))
  id
}

export mutation change(_: Staff, edit db: State, id: Text, edited: Edit<Settings>) -> Settings {
  index = db.layout.index_of(id)
  block = db.layout.blocks[index]
  settings = edited.over(block.settings())
  check_topic(db, settings)
  db.layout.blocks[index] = block.with_settings(settings)
  settings
}

export mutation move(_: Staff, edit db: State, id: Text, above: Text?) { db.layout.move(id, above) }

// Its pins go with it, so this is refused if it has gained one since the editor looked.
export mutation remove(_: Staff, edit db: State, seen: Seen<ListedBlock>) {
  index = db.layout.index_of(seen.value.id)
  seen.check_unchanged(listed(db, db.layout.blocks[index]))
  _ = db.layout.blocks.remove(index)
}

fn check_topic(db: State, settings: Settings) {
  if settings.topic_id is some(id) { topics.check_exists(db, id) }
}
