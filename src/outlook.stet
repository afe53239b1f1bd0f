// The next 24 hours, so that an editor can go home knowing what the page will do.
import server/backend { Now, User }
import ../share/places { place_name }
import ./access
import ./edition { Place }
import ./forecast { Forecast, Spell }
import ./layout { Block }
import ./state { State }
import ./stories { Brief }
import ./verdict { Placing }

// One story's time in a position, or a time when the position is empty.
pub data Bar { from: Moment, until: Moment, story_id: Text?, headline: Text, is_pinned: Bool }

// There's a lane for each of the block's positions.
pub data BlockLanes { key id: Text, title: Text, lanes: List<List<Bar>> }

// A time in which a block has at least one empty position. It has no end if it outlasts the
// forecast.
pub data Shortage { block_title: Text, from: Moment, until: Moment? }

// A pin whose story won't be live at its From. The story's status is for that time.
pub data UnreadyPin { place: Text, from: Moment, story: Brief }

// `never_shown` has the stories that are meant for the page and are live at some point, but don't
// reach it.
pub data Outlook {
  from: Moment,
  until: Moment,
  blocks: List<BlockLanes>,
  never_shown: List<Brief>,
  unready_pins: List<UnreadyPin>,
}

pub data Stay { from: Moment, until: Moment?, placing: Placing }

fn next_day(db: State, now: Moment) -> Forecast {
  from = now.round_down(1m)
  Forecast(db.layout, edition.unexpired(db, from), from, from + 24h)
}

export query day(user: User, db: State, now: Now) -> Outlook {
  coming = next_day(db, now)
  Outlook {
    from: coming.from,
    until: coming.until,
    blocks: db.layout.blocks.map(block => block_lanes(db, user, coming, block)),
    never_shown: never_shown(db, user, coming),
    unready_pins: unready_pins(db, user, now),
  }
}

fn block_lanes(db: State, user: User, coming: Forecast, block: Block) -> BlockLanes {
  first = db.layout.blocks[..db.layout.index_of(block.id)].sum(above => above.pins.size)
  lanes = List.filled_by(block.pins.size, position => {
    coming.follow(page => copy page.places[first + position]).map(spell => bar(db, user, spell))
  })

  BlockLanes { id: block.id, title: block.title, lanes }
}

fn bar(db: State, user: User, spell: Spell<Place>) -> Bar {
  Spell { from, until, value: place } = spell
  headline = place.story_id.map(id => access.headline(db, user, id)) else "Empty"
  Bar { from, until, story_id: place.story_id, headline, is_pinned: place.is_pinned() }
}

fn never_shown(db: State, user: User, coming: Forecast) -> List<Brief> {
  shown = coming.shown_ids()
  var missed = edition.unexpired(db, coming.from)
  missed.retain(
    (id, saved) => saved.withdrawal is none
      and not saved.is_topic_only
      and saved.appears_at < coming.until
      and not shown.has(id)
  )
  stories.newest_first(missed.keys().map(id => stories.brief(db, user, id, coming.from)))
}

// Those whose From is in the next 24 hours, soonest first.
fn unready_pins(db: State, user: User, now: Moment) -> List<UnreadyPin> {
  var found = List<UnreadyPin>()
  for placed in db.layout.all_pins() {
    from = placed.pin.times.from else continue
    if not now < from <= now + 24h { continue }
    story = stories.brief(db, user, placed.pin.story_id, from)
    if story.status is :live { continue }
    found.push(UnreadyPin { place: place_name(placed.block_title, placed.position), from, story })
  }

  found.sorted_by(it => it.from)
}

// The soonest comes first.
export query shortages(_: User, db: State, now: Now) -> List<Shortage> {
  coming = next_day(db, now)
  var found = List<Shortage>()
  for block in db.layout.blocks {
    spells = coming.follow(page => page.has_gap_in(block.id))
    for spell in spells.filter(it => it.value) {
      found.push(Shortage {
        block_title: block.title,
        from: spell.from,
        until: coming.end_of(spell),
      })
    }
  }

  found.sorted_by(shortage => shortage.from)
}

// Where one story will be. A stay that outlasts the forecast has no end.
export query stays(_: User, db: State, now: Now, id: Text) -> List<Stay> {
  coming = next_day(db, now)
  coming.follow(page => verdict.placing(page, id)).filter_map(spell => Stay {
    from: spell.from,
    until: coming.end_of(spell),
    placing: try spell.value,
  })
}
