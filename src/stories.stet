// Stories as staff see them, whether or not they're live.
import fields
import text_search
import extra/data_table { Query, ServerPage }
import server/backend { Now, User }
import ./access
import ./account
import ./state { State }
import ./story { Status, Story }
import ./topics
import ./withdrawals { Version }

// What a list shows of a story. Its status is for the time that was asked about.
pub data Brief {
  key id: Text,
  headline: Text,
  topic: Text,
  author: Text,
  appears_at: Moment,
  expires_at: Moment,
  status: Status,
}

pub Brief is fields.Fields

pub fn brief(db: State, user: User, id: Str, at: Moment) -> Brief {
  claim succeeds == (db.story(id) is not none)
  claim if succeeds { result.id == id and result.has_saved_topic_and_times(db) }

  saved = access.any_story(db, user, id)
  Brief {
    id,
    headline: access.headline(db, user, id),
    topic: topics.name_of(db, saved.topic_id),
    author: account.name_of(db, saved.author_id),
    appears_at: saved.appears_at,
    expires_at: saved.expires_at,
    status: saved.status(at),
  }
}

pub fn newest_first(briefs: [Brief]) -> List<Brief> {
  claim is_permutation(result, briefs)

  briefs.sorted_by(it => (it.appears_at, it.id[..])).reversed()
}

pub data Details { brief: Brief, summary: Text, body: Text, version: Version, may_edit: Bool }

export query details(user: User, db: State, now: Now, id: Text) -> Details {
  saved = access.any_story(db, user, id)
  article = access.article(db, user, id)
  Details {
    brief: brief(db, user, id, now),
    summary: article.summary,
    body: article.body,
    version: Version(id, saved),
    may_edit: access.may_edit(user, saved),
  }
}

export query list(user: User, db: State, now: Now, query: Query) -> ServerPage<Brief> {
  var found = filtered(db, user, query, now)
  words = query.search_words()
  if not words.is_empty() {
    found.retain(((id, saved)) => has_words(db, user, id, saved, words))
  }

  order = query.order("-appears_at")
  is_by_expiry = order.field == "expires_at"
  found.sort_by(((_, saved)) => if is_by_expiry { saved.expires_at } else { saved.appears_at })
  if order.is_descending { found.reverse() }

  page = query.page_of(found)
  rows = page.rows.map(((id, _)) => brief(db, user, id, now))
  ServerPage { rows, total: page.total, query: page.query }
}

fn filtered(db: State, user: User, query: Query, now: Moment) -> List<(Text, Story)> {
  (topic_ids, statuses) = (query.filter_values("topic"), query.filter_values("status"))
  is_only_mine = query.filter_value("mine") == "yes"
  var found = access.every_story(db, user)
  found.retain(((_, saved)) => {
    (topic_ids.is_empty() or topic_ids.has(saved.topic_id))
      and (statuses.is_empty() or statuses.has(saved.status(now).name))
      and (not is_only_mine or saved.author_id == user.id)
  })

  found
}

fn has_words(db: State, user: User, id: Str, saved: Story, words: [Text]) -> Bool {
  text = text_search.fold("{access.headline(db, user, id)} {account.name_of(db, saved.author_id)}")
  words.all(word => text.contains(word))
}

// ## Words for the claims

pub spec fn Brief.has_saved_topic_and_times(self, db: State) -> Bool {
  db.story(@id) is some(saved)
    and @topic == db.topics.row(saved.topic_id)
    and @appears_at == saved.appears_at
    and @expires_at == saved.expires_at
}
