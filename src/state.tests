// These tests break each rule on purpose. The mutations never do, so nothing else would notice if a
// rule were weakened or removed.
import ./layout { block_of, top_with }
import ./schedule { pin_of }
import ./story { hour, story_about, withdrawn }

// Ann has filed two stories about the city, and one has been withdrawn.
fn sample_state() -> State {
  var sample = State {}
  sample.topics.insert("city", "City")
  file(edit sample, "flood", story_about("city", 0, 9))
  file(edit sample, "rumor", withdrawn(story_about("city", 0, 9)))
  sample.log.insert("1", entry_by("ann", "Filed the story"))
  sample
}

fn entry_by(user_id: Str, what: Text) -> LogEntry {
  LogEntry { at: Moment.epoch(), user_id, story_id: none, what: for_staff(what) }
}

fn file(edit db: State, id: Str, saved: Story) {
  db.stories.put(id, saved)
  db.articles.put(id, words("News"))
}

fn words(headline: Str) -> Private<Article> {
  for_staff(Article { headline, summary: "", body: "More follows." })
}

// Eve is an editor, and everyone else is a reporter.
fn is_allowed(user_id: Str, make_edit: fn(edit State), now: Moment = Moment.epoch()) -> Bool {
  is_allowed_in(sample_state(), user_id, make_edit, now)
}

fn is_allowed_in(before: State, user_id: Str, make_edit: fn(edit State), now: Moment) -> Bool {
  role: Role = if user_id == "eve" { :editor } else { :reporter }
  var after = copy before, tx = saved_state.fake_tx(user_id, now, role.rank())
  make_edit(edit after)
  saved_state.run_rules(before, after, edit tx)
  tx.broken_rule is none
}

fn is_only_for_editors(make_edit: fn(edit State)) -> Bool {
  is_allowed("eve", make_edit) and not is_allowed("ann", make_edit)
}

test "only an editor sets someone else's name" {
  expect is_allowed("ann", db => db.names.put("ann", "Ann"))
  expect is_only_for_editors(db => db.names.put("bo", "Bo"))
}

test "nobody is given a colleague's name" {
  (name, may) = each(("Anna", true), ("Ann", false), ("ANN", false))
  expect may == is_allowed("eve", db => {
    db.names.put("ann", "Ann")
    db.names.put("bo", name)
  })
}

test "two people who already share a name don't stop other changes" {
  var before = State {}, tx = saved_state.fake_tx("ann", hour(0), Role.reporter.rank())
  for id in ["first", "second"] { before.names.put(id, "Admin") }
  var after = copy before
  after.names.put("ann", "Ann")
  saved_state.run_rules(before, after, edit tx)
  expect tx.broken_rule is none
}

test "a new name has no stray character, but one that's already saved may stay" {
  expect not is_allowed(each("ann", "eve"), db => db.names.put("ann", "Ann\u{2800}"))

  var before = sample_state()
  before.names.put("ann", "Ann\u{2800}")
  expect is_allowed_in(before, "bo", db => db.names.put("bo", "Bo"), hour(0))
  expect is_allowed_in(before, "ann", db => db.names.put("ann", "Ann"), hour(0))
  expect not is_allowed_in(before, "ann", db => db.names.put("ann", "Anna\u{2800}"), hour(0))
}

test "only an editor changes the topics and the masthead" {
  expect is_only_for_editors(db => { db.motto = "Lit all night" })
  expect is_only_for_editors(db => db.topics.put("sport", "Sport"))
  expect is_only_for_editors(db => db.topics.put("city", "Town"))
}

test "a story keeps its writer's name, and isn't deleted" {
  anns = story_about("city", 0, 9)
  expect is_allowed("ann", db => file(edit db, "fire", anns))
  expect not is_allowed(each("bo", "eve"), db => file(edit db, "fire", anns))
  expect not is_allowed("eve", db => db.stories.put("flood", Story { ..anns, author_id: "eve" }))
  expect not is_allowed("eve", db => {
    db.stories.remove("flood")
    db.articles.remove("flood")
  })
}

test "a reporter changes only their own stories" {
  (user_id, may) = each(("ann", true), ("eve", true), ("bo", false))
  moved = Story { ..story_about("city", 1, 9), is_retimed: user_id == "eve" }
  expect is_allowed(user_id, db => db.stories.put("flood", moved)) == may
  expect is_allowed(user_id, db => db.articles.put("flood", words("Other news"))) == may
}

test "only an editor withdraws or restores a story" {
  expect is_only_for_editors(db => db.stories.put("flood", withdrawn(story_about("city", 0, 9))))
  expect is_only_for_editors(db => db.stories.put("rumor", story_about("city", 0, 9)))
}

test "nobody backdates a story, or gives it an expiration that has passed" {
  (user_id, now) = (each("ann", "eve"), hour(3) + 30s)
  (id, from, until, may) = each(
    ("fire", 3, 9, true),
    ("fire", 2, 9, false),
    ("flood", 0, 4, true),
    ("flood", 1, 9, user_id == "eve"),  // It's too late for Ann to redate it.
    ("flood", -1, 9, false),
    ("flood", 0, 3, false),
  )
  author_id = if id == "fire" { user_id } else { "ann" }
  is_retimed = id == "flood" and user_id == "eve"
  saved = Story { ..story_about("city", from, until), author_id, is_retimed }
  expect is_allowed(user_id, db => file(edit db, id, saved), now) == may
}

test "only an admin's first stories, in a paper that had no topics, may be dated in the past" {
  (role, is_new) = (each(Role.editor, Role.admin), each(true, false))
  before = if is_new { State {} } else { sample_state() }
  var after = copy before, tx = saved_state.fake_tx("ann", hour(3), role.rank())
  after.topics.put("sport", "Sport")
  file(edit after, "derby", story_about("sport", 1, 9))
  saved_state.run_rules(before, after, edit tx)
  expect (tx.broken_rule is none) == (role is :admin and is_new)
}

test "a reporter can only postpone the desk's times, and only before the story's time has come" {
  var before = sample_state()
  was = Story { ..story_about("city", 3, 9), is_retimed: each(true, false) }
  file(edit before, "verdict", was)
  if not was.is_retimed {
    before.layout.blocks.push(top_with([[], [pin_of("verdict", each(none, 20), none)]]))
  }

  (now, from, until, may) = each(
    (hour(1), 4, 9, true),
    (hour(1), 2, 9, false),
    (hour(1), 3, 8, false),
    (hour(1), 4, 10, false),
    (hour(3) - 1ms, 4, 9, true),
    (hour(3), 4, 9, false),
    (hour(10), 3, 12, false),
  )
  saved = Story { ..was, appears_at: hour(from), expires_at: hour(until) }
  expect is_allowed_in(before, "ann", db => db.stories.put("verdict", saved), now) == may
  expect is_allowed_in(before, "eve", db => db.stories.put("verdict", retimed(saved)), now)
}

test "a pin that has ended leaves a story's times to its writer" {
  var before = sample_state()
  before.layout.blocks.push(top_with([[pin_of("flood", 1, 3)]]))
  (now, may) = each((hour(0), false), (hour(3) - 1us, false), (hour(3), true))
  longer = story_about("city", 0, 12)
  expect is_allowed_in(before, "ann", db => db.stories.put("flood", longer), now) == may
}

fn retimed(saved: Story) -> Story { Story { ..saved, is_retimed: true } }

test "a story is marked as retimed just when an editor changes a time, and stays so" {
  (same, moved) =
    (story_about("city", 0, 9), each(story_about("city", 1, 9), story_about("city", 0, 8)))
  expect is_only_for_editors(db => db.stories.put("flood", retimed(moved)))
  expect not is_allowed("eve", db => db.stories.put("flood", moved))
  expect not is_allowed("eve", db => db.stories.put("flood", retimed(same)))
  expect not is_allowed("ann", db => file(edit db, "fire", retimed(same)))

  var before = sample_state()
  before.stories.put("flood", retimed(same))
  expect not is_allowed_in(before, each("ann", "eve"), db => db.stories.put("flood", same), hour(0))
}

test "only an editor redates a story after 10 minutes" {
  (age, may) = each((10m - 1ms, true), (10m, false), (2h, false))
  moved = story_about("city", 3, 9)
  expect is_allowed("ann", db => db.stories.put("flood", moved), hour(0) + age) == may
  expect is_allowed("eve", db => db.stories.put("flood", retimed(moved)), hour(0) + age)
}

test "a story has its topic and its words" {
  expect not is_allowed("ann", db => file(edit db, "fire", story_about("gossip", 0, 9)))
  expect not is_allowed("eve", db => db.topics.remove("city"))
  expect not is_allowed("ann", db => db.stories.put("fire", story_about("city", 0, 9)))
  expect not is_allowed("ann", db => db.articles.remove("flood"))
}

test "only an editor changes the blocks, and each one's topic exists" {
  expect is_only_for_editors(db => db.layout.blocks.push(block_of("town", "city", [none])))
  expect not is_allowed("eve", db => db.layout.blocks.push(block_of("talk", "gossip", [none])))
}

test "each block has its own id" {
  (id, may) = each(("town", true), ("top", false))
  blocks: List<Block> = [block_of("top", none, [none]), block_of(id, none, [none])]
  expect is_allowed("eve", db => db.layout.blocks.extend(blocks)) == may
}

test "nobody rewrites the log, or signs another's name" {
  expect is_allowed("ann", db => db.log.put("2", entry_by("ann", "Went home")))
  expect not is_allowed("eve", db => db.log.put("2", entry_by("ann", "Went home")))
  expect not is_allowed("ann", db => db.log.put("1", entry_by("ann", "Went home")))
  expect not is_allowed(each("ann", "eve"), db => db.log.remove("1"))
}

fn may_pin(top: List<Pin>, town: List<Pin>) -> Bool {
  is_allowed("eve", db => {
    db.layout.blocks = [top_with([top]), Block { ..top_with([[], town]), id: "town" }]
  })
}

test "a pinned story exists, and has one pin running at a time" {
  always = pin_of("flood", none, none)
  expect may_pin([always], [pin_of("rumor", none, none)])
  expect not may_pin([always], [pin_of(each("flood", "unknown"), none, none)])

  (from, may) = each((3, false), (4, true))
  (first, second) = (pin_of("flood", none, 4), pin_of("flood", from, none))
  expect may_pin([second, pin_of("rumor", 1, 2)], [first]) == may
  expect may_pin([second, first], []) == may
}

test "a position has at most six pins, each with its own From" {
  (count, may) = each((6, true), (7, false))
  expect may_pin(List.filled_by(count, i => pin_of("flood", i, i + 1)), []) == may
  from: Int? = each(none, 2)
  expect not may_pin([pin_of("flood", from, 4), pin_of("rumor", from, 5)], [])
}
