// Who did what, so that each shift can see what the last one changed.
import fields
import extra/data_table { Query, ServerPage }
import server/backend { Tx, User }
import ./access
import ./account
import ./schedule { Times }
import ./state { LogEntry, State }

pub data Line {
  key id: Text,
  at: Moment,
  who: Text,
  what: Text,
  times: Times,
  story_id: Text?,
  headline: Text,
}

pub Line is fields.Fields

pub fn write(
  edit db: State,
  edit tx: Tx,
  what: Text,
  story_id: Text? = none,
  times: Times = Times {},
) {
  entry = LogEntry { at: tx.now, user_id: tx.user_id, story_id, what: state.for_staff(what), times }
  db.log.insert(tx.new_id(), entry)
}

// Both this and `about_story` give the latest first.
export query list(user: User, db: State, query: Query) -> ServerPage<Line> {
  page = query.page_of(db.log.all().reversed().keys())
  rows = db.log.get_all(page.rows).map(((id, entry)) => line(db, user, id, entry))
  ServerPage { rows, total: page.total, query: page.query }
}

export query about_story(user: User, db: State, id: Text) -> List<Line> {
  entries = db.log.all_with_key(it => it.story, id).reversed()
  entries.map(row => line(db, user, row.key(), row.value()))
}

fn line(db: State, user: User, id: Str, entry: LogEntry) -> Line {
  Line {
    id,
    at: entry.at,
    who: account.name_of(db, entry.user_id),
    what: access.unseal(user, entry.what),
    times: entry.times,
    story_id: entry.story_id,
    headline: entry.story_id.map(story_id => access.headline(db, user, story_id)) else "",
  }
}
