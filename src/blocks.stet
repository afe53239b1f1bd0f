// Arranging the front page's blocks.
import calls { Edit, Seen }
import server/backend { Now, Staff, Tx, User }
import ./desk_log
import ./layout { Block, Settings }
import ./pins { log_removal }
import ./schedule { Pin }
import ./state { State }
import ./topics

pub data ListedBlock { key id: Text, settings: Settings, topic: Text?, pins: List<List<Pin>> }

pub fn listed(db: State, block: Block) -> ListedBlock {
  ListedBlock {
    id: block.id,
    settings: block.settings(),
    topic: block.topic_id.map(id => topics.name_of(db, id)),
    pins: block.pins,
  }
}

export query list(_: User, db: State, now: Now) -> List<ListedBlock> {
  db.layout.blocks.map(block => listed(db, block.without_ended_pins(now)))
}

export mutation add(_: Staff, edit db: State, edit tx: Tx, settings: Settings) -> Text {
  claim if succeeds {
    every block in old db.layout.blocks { db.layout.has_pins_of(block, tx.now) }
  }

  check_topic(db, settings)
  id = tx.new_id()
  db.layout.add(Block(id, settings))
  desk_log.write(edit db, edit tx, "Added the block {describe(db, settings)}")
  id
}

export mutation change(
  _: Staff,
  edit db: State,
  edit tx: Tx,
  id: Text,
  edited: Edit<Settings>,
) -> Settings {
  claim if succeeds {
    every block in old db.layout.blocks { db.layout.has_pins_of(block, tx.now) }
  }

  index = db.layout.index_of(id)
  block = db.layout.blocks[index]
  settings = edited.over(block.settings())
  if settings == block.settings() { return settings }

  check_topic(db, settings)
  db.layout.blocks[index] = block.with_settings(settings, tx.now)
  desk_log.write(edit db, edit tx, "Changed the block {block.title} to {describe(db, settings)}")
  settings
}

export mutation move(_: Staff, edit db: State, edit tx: Tx, id: Text, above: Text?) {
  claim if succeeds {
    every block in old db.layout.blocks { db.layout.has_pins_of(block, tx.now) }
  }

  db.layout.move(id, above)
  index = db.layout.index_of(id)
  title = db.layout.blocks[index].title
  desk_log.write(edit db, edit tx, "Moved the block {title} to priority {index + 1}")
}

// Its pins go with it, so this is refused if they have changed since the editor looked.
export mutation remove(_: Staff, edit db: State, edit tx: Tx, seen: Seen<ListedBlock>) {
  claim if succeeds {
    every block in old db.layout.blocks {
      block.id == seen.value.id or db.layout.has_pins_of(block, tx.now)
    }
  }

  // Whichever block the editor was shown, that's just how the removed one was, apart from pins that
  // have ended.
  claim if succeeds {
    every shown: Block {
      if is_listed_as(old db, shown, seen.value) {
        any block in old db.layout.blocks {
          block.without_ended_pins(tx.now) == shown.without_ended_pins(tx.now)
        }
      }
    }
  }

  index = db.layout.index_of(seen.value.id)
  pins = seen.value.pins.map(it => schedule.unended(it, tx.now))
  current = listed(db, db.layout.blocks[index].without_ended_pins(tx.now))
  Seen.of(ListedBlock { ..seen.value, pins }).check_unchanged(current)
  removed = db.layout.blocks.remove(index)
  desk_log.write(edit db, edit tx, "Removed the block {removed.title}")
  for gone in removed.all_pins() { log_removal(edit db, edit tx, gone, "with its block") }
}

fn describe(db: State, settings: Settings) -> Text {
  topic = settings.topic_id.map(id => topics.name_of(db, id)) else "any topic"
  "{settings.title} ({topic}, {settings.size.with_noun("story", "stories")})"
}

fn check_topic(db: State, settings: Settings) {
  if settings.topic_id is some(id) { topics.check_exists(db, id) }
}

// ## Words for the claims

// A block whose topic doesn't exist can't be listed at all.
spec fn is_listed_as(db: State, block: Block, entry: ListedBlock) -> Bool {
  (if block.topic_id is some(id) { db.topics.row(id) is not none }) and listed(db, block) == entry
}
