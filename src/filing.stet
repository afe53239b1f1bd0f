// Filing a story, and editing it.
import calls { Edit }
import server/backend { Now, Tx, User }
import ../share/dating
import ./access
import ./desk_log
import ./page_rules
import ./state { State }
import ./story { Article, Body, Headline, Story, Summary }
import ./time_locks { Locks }
import ./topics

// What a reporter fills in.
pub data Filing {
  headline: Headline,
  summary: Summary,
  body: Body,
  topic_id: Text,
  appears_at: Moment,
  expires_at: Moment,
  is_topic_only: Bool = false,
}

pub fn Filing.new(saved: Story, article: Article) -> Filing {
  Article { headline, summary, body } = article
  Story { topic_id, appears_at, expires_at, is_topic_only, .. } = saved
  Filing { headline, summary, body, topic_id, appears_at, expires_at, is_topic_only }
}

fn Filing.article(self) -> Article {
  Article { headline: @headline, summary: @summary, body: @body }
}

fn Filing.has_same_words_as(self, other: Filing) -> Bool {
  @headline == other.headline and @summary == other.summary and @body == other.body
}

fn Filing.has_same_times_as(self, other: Filing) -> Bool {
  @appears_at == other.appears_at and @expires_at == other.expires_at
}

// With `asks_first`, this and `revise` refuse an earliest time that may be a slip in the date.
export mutation add(
  user: User,
  edit db: State,
  edit tx: Tx,
  filing: Filing,
  asks_first: Bool = false,
) -> Text {
  claim if succeeds { has_times_of(db.stories.row(result), filing, tx.now) }
  claim if succeeds {
    db.stories.row(result)?.is_topic_only == filing.is_topic_only
  }

  claim if succeeds and asks_first { filing.appears_at >= tx.now - 10m }

  Filing { topic_id, appears_at, expires_at, is_topic_only, .. } = checked(db, filing, none, tx.now)
  new = Story { author_id: user.id, topic_id, appears_at, expires_at, is_topic_only }
  if asks_first { check_for_slip(filing.appears_at, none, new, tx.now) }

  id = tx.new_id()
  db.stories.insert(id, new)
  db.articles.insert(id, state.for_staff(filing.article()))
  for line in log_lines(none, filing) { desk_log.write(edit db, edit tx, line, id) }
  id
}

export query to_edit(user: User, db: State, id: Text) -> Filing {
  Filing(access.story_to_edit(db, user, id), access.article(db, user, id))
}

export query locks(user: User, db: State, now: Now, id: Text) -> Locks {
  access.locks_for(db, user, id, now)
}

export mutation revise(
  user: User,
  edit db: State,
  edit tx: Tx,
  id: Text,
  change: Edit<Filing>,
  asks_first: Bool = false,
) -> Filing {
  claim if succeeds {
    any Edit<Filing>.over(_, _, _) returned typed {
      has_times_of(db.stories.row(id), typed, tx.now)
    }
  }

  // The box is saved as it was left, and changing it changes nothing else.
  claim if succeeds {
    any Edit<Filing>.over(_, _, _) returned typed {
      db.stories.row(id)?.is_topic_only == typed.is_topic_only
        and if is_as_saved_but_for_the_box(typed, old db, id) {
          sets_only_the_box(old db, db, id, typed.is_topic_only)
        }
    }
  }

  // A time that's well past doesn't give readers the story without a question.
  claim if succeeds and asks_first {
    any Edit<Filing>.over(_, _, _) returned typed {
      if is_new_and_well_past(typed, old db, id, tx.now) and access.is_for_readers(db, id, tx.now) {
        access.is_for_readers(old db, id, tx.now)
      }
    }
  }

  // The locks and that question refuse no more than they should.
  claim if fails {
    not any Edit<Filing>.over(_, _, _) returned typed {
      is_fair(old db, user, id, typed, tx.now)
        and not (asks_first and calls_for_a_question(typed, old db, id, tx.now))
    }
  }

  // Editing a story doesn't restore it, even if it's an editor who does so.
  claim db.stories.row(id)?.withdrawal == (old db).stories.row(id)?.withdrawal

  saved = access.story_to_edit(db, user, id)
  was = Filing(saved, access.article(db, user, id))
  typed = change.over(was)
  access.locks_for(db, user, id, tx.now).check(saved, typed.appears_at, typed.expires_at)
  filing = checked(db, typed, saved, tx.now)
  if filing == was { return filing }

  new = revised(saved, was, filing, user, tx.now)
  if asks_first { check_for_slip(typed.appears_at, saved, new, tx.now) }

  db.stories.put(id, new)
  db.articles.put(id, state.for_staff(filing.article()))
  for line in log_lines(was, filing) { desk_log.write(edit db, edit tx, line, id) }
  filing
}

// Returns the filing as it should be saved, or fails with a message for the field that's wrong.
fn checked(db: State, typed: Filing, saved: Story?, now: Moment) -> Filing {
  topics.check_exists(db, typed.topic_id)

  // A story that has expired can still be corrected.
  if typed.expires_at <= now and typed.expires_at != saved?.expires_at {
    fail calls.invalid("That time has already passed.", field: "expires_at")
  }

  appears_at = dating.without_backdating(typed.appears_at, saved?.appears_at, now)
  if typed.expires_at <= appears_at {
    fail calls.invalid("A story has to expire after it appears.", field: "expires_at")
  }

  Filing { ..typed, appears_at }
}

// The story as an edit leaves it, marked if its words have changed or an editor has retimed it.
fn revised(saved: Story, was: Filing, filing: Filing, user: User, now: Moment) -> Story {
  Filing { topic_id, appears_at, expires_at, is_topic_only, .. } = filing
  revised_at: Moment? = if filing.has_same_words_as(was) { saved.revised_at } else { now }
  is_retimed = saved.is_retimed or (access.is_editor(user) and not filing.has_same_times_as(was))
  Story { ..saved, topic_id, appears_at, expires_at, is_topic_only, revised_at, is_retimed }
}

// How far past a typed time can be before it's asked about. It's a rule of its own, and needn't
// equal time_locks.stet's `grace_minutes`, which is how long a writer has to redate a story.
const slip_margin = 10m

// An earliest time that's well past may be a slip in the date. So if it would give readers a story
// that they can't open now, this fails, and the form asks whether that's meant.
fn check_for_slip(typed: Moment, saved: Story?, new: Story, now: Moment) {
  is_released = new.is_live(now) and saved?.is_live(now) != true
  if is_released and typed != saved?.appears_at and typed < now - slip_margin {
    fail calls.invalid(
      "That time has passed, so readers would get the story at once.",
      field: "appears_at",
    ).with_code(dating.may_be_a_slip)
  }
}

// What the log says of a save, in order. `was` is none for a new story.
fn log_lines(was: Filing?, filing: Filing) -> List<Text> {
  var lines = List<Text>()
  if was is some(before) {
    parts = changed_parts(before, filing)
    if not parts.is_empty() { lines.push("Changed {parts.join(" and ")}") }
  } else {
    lines.push("Filed the story")
  }

  if filing.is_topic_only != (was?.is_topic_only else false) {
    lines.push("{if filing.is_topic_only { "Ticked" } else { "Cleared" }} “Topic page only”")
  }

  lines
}

fn changed_parts(was: Filing, filing: Filing) -> List<Text> {
  var parts = List<Text>()
  if not filing.has_same_words_as(was) { parts.push("the words") }
  if filing.topic_id != was.topic_id { parts.push("the topic") }
  if not filing.has_same_times_as(was) { parts.push("the times") }
  parts
}

// Ticking or clearing the box never changes when readers can open a story. The claims in paper.stet
// say that `is_for_readers` decides that, by its link and under its topic alike.
pub proof fn readers_keep_every_story(before: State, after: State, id: Text, is_ticked: Bool) {
  require sets_only_the_box(before, after, id, is_ticked)
  claim every other: Text {
    after.story(other)?.topic_id == before.story(other)?.topic_id and every at: Moment {
      access.is_for_readers(after, other, at) == access.is_for_readers(before, other, at)
    }
  }
}

// Ticking the box and then clearing it leaves the front page as it would have been, at every hour.
pub proof fn clearing_undoes_ticking(first: State, ticked: State, cleared: State, id: Text) {
  require first.story(id)?.is_topic_only == false
  require sets_only_the_box(first, ticked, id, true)
    and sets_only_the_box(ticked, cleared, id, false)
  claim every at: Moment { page_rules.have_same_page(first, cleared, at) }
}

// ## Words for the claims

spec fn is_as_saved_but_for_the_box(typed: Filing, db: State, id: Text) -> Bool {
  db.stories.row(id) is some(was)
    and (typed.topic_id, typed.appears_at, typed.expires_at)
      == (was.topic_id, was.appears_at, was.expires_at)
    and access.words_of(db, id) is some(words)
    and (typed.headline, typed.summary, typed.body) == (words.headline, words.summary, words.body)
}

// So the story isn't re-dated, updated or marked as retimed, and no pin goes.
spec fn sets_only_the_box(before: State, after: State, id: Text, is_ticked: Bool) -> Bool {
  before.story(id) is some(was)
    and after.story(id) == Story { ..was, is_topic_only: is_ticked }
    and (every other: Text { other == id or after.story(other) == before.story(other) })
    and (every any_id: Text {
      access.words_of(after, any_id) == access.words_of(before, any_id)
    })
    and after.layout == before.layout
}

// A story is saved with the embargo and the expiration that were typed. Its earliest time may be
// later than that only if it has passed.
spec fn has_times_of(row: Story?, typed: Filing, now: Moment) -> Bool {
  row is some(saved)
    and typed.appears_at <= saved.appears_at <= max(typed.appears_at, now)
    and saved.expires_at == typed.expires_at
}

spec fn is_new_and_well_past(typed: Filing, db: State, id: Text, now: Moment) -> Bool {
  typed.appears_at != db.stories.row(id)?.appears_at and typed.appears_at < now - 10m
}

// Readers can't open the story now, and could once this was saved.
spec fn calls_for_a_question(typed: Filing, db: State, id: Text, now: Moment) -> Bool {
  is_new_and_well_past(typed, db, id, now)
    and not access.is_for_readers(db, id, now)
    and db.stories.row(id)?.withdrawal is none
    and now < typed.expires_at
}

// An edit that has to be accepted, if it's by someone who may edit the story and isn't out of date.
spec fn is_fair(db: State, user: User, id: Text, typed: Filing, now: Moment) -> Bool {
  was = db.stories.row(id) else return false
  (same_start, same_end) = (typed.appears_at == was.appears_at, typed.expires_at == was.expires_at)
  has_a_run = (same_start and same_end) or max(typed.appears_at, now) < typed.expires_at
  writer_may = if was.is_retimed or page_rules.is_pinned(db.layout, id, now) {
    same_end and (same_start or now < was.appears_at < typed.appears_at)
  } else {
    same_start or was.appears_at > now - 10m
  }

  db.topics.row(typed.topic_id) is not none and has_a_run and (access.is_editor(user) or writer_may)
}
