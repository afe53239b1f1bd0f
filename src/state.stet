// What the server saves, and the rules that it follows. Rows are held in memory, and each change is
// synced to a log on disk before the reply is sent.
import server/members
import server/private_rows { Private }
import server/saved_state { Tx }
import server/store
import ./access { is_for_readers }
import ./layout { Block, Layout }
import ./masthead { Motto, PaperName }
import ./page_rules
import ./roles { Role }
import ./schedule { Pin, Times, max_pins }
import ./spelling
import ./story { Article, Story }

// A form shows the message that follows each `where`.
pub type UserName = Text
  where not it.is_blank() and it.char_count() <= 100, "Enter a name of up to 100 characters."

pub type TopicName = Text
  where not it.is_blank() and it.char_count() <= 30, "Enter a topic of up to 30 characters."

// `expiry` lets a page be assembled without reading the stories of the past.
pub data StoryIndexes { expiry: store.Index<Moment>, topic: store.Index<Text> }

pub StoryIndexes is store.Indexes<Text, Story> {
  fn add_keys(edit self, _id: Text, saved: Story) {
    @expiry.add(saved.expires_at)
    @topic.add(saved.topic_id)
  }
}

// `what` may give the reason for a withdrawal, so it's private too. `times` are those of the pin
// that it's about. They're kept apart from the words, so that each device can show them in its
// zone.
pub data LogEntry {
  at: Moment,
  user_id: Text,
  story_id: Text?,
  what: Private<Text>,
  times: Times = Times {},
}

pub data LogIndexes { story: store.Index<Text> }

pub LogIndexes is store.Indexes<Text, LogEntry> {
  fn add_keys(edit self, _id: Text, entry: LogEntry) {
    if entry.story_id is some(id) { @story.add(id) }
  }
}

// Only access.stet can look inside a row that's wrapped like this.
pub fn for_staff<T>(take row: T) -> Private<T> { Private("staff", row) }

pub type State {
  // By user id. Show these to others, and not email addresses.
  pub names: store.Table<Text, UserName> = store.Table(),
  pub topics: store.Table<Text, TopicName> = store.Table(),  // by id
  pub stories: store.Table<Text, Story, store.InMemory, StoryIndexes> = store.Table(),  // by id
  pub articles: store.Table<Text, Private<Article>> = store.Table(),  // by story id
  pub layout: Layout = Layout {},
  pub paper_name: PaperName = "The Front Page",
  pub motto: Motto = "",
  pub log: store.Table<Text, LogEntry, store.InMemory, LogIndexes> = store.Table(),  // by id
}

pub State is store.Tables

pub const database = saved_state.Database<State>.new()

// Users sign in with an email address that they've shown is theirs. Their session is in a cookie.
pub const store_options: saved_state.Options = saved_state.Options {
  members: members.Options {
    token_transport: :cookie,
    names: :confirmed_emails,
    // Any admin can demote or disable the rest, so that one who leaves can be removed.
    top_role: Role.admin.rank(),
  },
}

pub State is saved_state.Stored {
  keeps_members = true
  keeps_jobs = true
  staff_role = Role.editor.rank()  // The lowest rank for an export that takes `Staff`.

  // This runs after every change, whichever mutation or job made it. If a rule is broken,
  // nothing is saved. state.tests breaks each one on purpose.
  fn rules(before: State, after: State, edit tx: Tx) {
    // A new field won't compile until it's listed here, so that nobody forgets to give it a rule.
    State {
      names: _,
      topics: _,
      stories: _,
      articles: _,
      layout: _,
      paper_name: _,
      motto: _,
      log: _,
    } = after

    only_editors_name_others(before, after, edit tx)
    names_are_distinct(before, after, edit tx)
    names_have_no_stray_character(before, after, edit tx)
    only_editors_change_topics(before, after, edit tx)
    only_editors_change_the_layout(before, after, edit tx)
    bylines_stay(before, after, edit tx)
    reporters_change_only_their_own(before, after, edit tx)
    only_editors_withdraw(before, after, edit tx)
    nothing_is_backdated(before, after, edit tx)
    retiming_is_recorded(before, after, edit tx)
    reporters_only_postpone_desk_times(before, after, edit tx)
    only_editors_redate_old_stories(before, after, edit tx)
    log_is_honest(before, after, edit tx)

    // These three are only proved, and never run. A test that breaks a rule on purpose can't meet
    // them, so it has `skips_proof` set. package.stet lets no route set that.
    if not tx.skips_proof {
      proved require if before.is_valid() { after.is_valid() }
      proved require is_editor(tx) or undoes_no_pin(before, after, tx.now)
      proved require is_editor(tx) or lifts_no_desk_limit(before, after, tx.now)
    }
  }

  // These run after every change too, and a new release tests them on the rows that it starts with.
  // Most need only `guard_rule`, since `rules` proves the same of each change as `is_valid`.
  fn invariants(before: State, after: State, edit checks: saved_state.Checks) {
    State { topics, stories, articles, layout, .. } = after

    topics_exist = stories.all_new_values(
      before.stories,
      saved => saved.topic_id,
      id => topics.has(id),
    )
      and topics.all_changes(before.topics, (id, _, _) => {
        topics.has(id) or stories.count_by(it => it.topic, id) == 0
      })

    kept_topics_exist = checks.keeps_rule("a story's topic exists", topics_exist)
    proved require kept_topics_exist

    have_words = stories.all_changes(
      before.stories,
      (id, _, _) => stories.has(id) == articles.has(id),
    ) and articles.all_changes(before.articles, (id, _, _) => stories.has(id) == articles.has(id))
    checks.guard_rule("a story has its words", have_words)

    blocks_have_topics =
      layout.blocks.all(block => block.topic_id is not some(id) or topics.has(id))
    checks.guard_rule("a block's topic exists", blocks_have_topics)

    // Two blocks with one id would each show the other's stories too.
    block_ids = layout.blocks.map(block => copy block.id)
    checks.guard_rule("each block has its own id", Set.of(block_ids).size == block_ids.size)

    pins = layout.all_pins().map(placed => copy placed.pin)
    checks.guard_rule("a pinned story exists", pins.all(pin => stories.has(pin.story_id)))
    checks.guard_rule("no story has two pins running at once", are_apart(pins))
    checks.guard_rule(
      "a position has at most six pins, each with its own From",
      layout.blocks.all(block => block.pins.all(are_orderly)),
    )
  }
}

// ## The rules
// These judge the mutations, so keep them apart from that code, however alike they look.
//
// `guard_rule` and `keeps_rule` both check a rule on every change. To have it proved of every route
// as well, the prover needs two lines: `kept = tx.keeps_rule(…)` and `proved require kept`.

fn is_editor(tx: Tx) -> Bool { tx.role >= Role.editor.rank() }

fn only_editors_name_others(before: State, after: State, edit tx: Tx) {
  only_own = after.names.all_changes(before.names, (user_id, _, _) => user_id == tx.user_id)
  kept = tx.keeps_rule("only an editor sets someone else's name", is_editor(tx) or only_own)
  proved require kept
}

// This rule and the next are only guarded, since nothing tells the prover which names spelling.stet
// accepts. They aren't invariants, since the names that an earlier release saved have to stay.
fn names_are_distinct(before: State, after: State, edit tx: Tx) {
  differ = after.names.all_new_values(
    before.names,
    name => name,
    name => {
      after.names.all().values().count(other => spelling.looks_same(other, name)) == 1
    },
  )

  tx.guard_rule("nobody is given a colleague's name", differ)
}

fn names_have_no_stray_character(before: State, after: State, edit tx: Tx) {
  are_plain = after.names.all_new_values(
    before.names,
    name => name,
    name => spelling.stray_character(name) is none,
  )

  tx.guard_rule("a new name has no stray character", are_plain)
}

fn only_editors_change_topics(before: State, after: State, edit tx: Tx) {
  are_same = after.topics.all_changes(before.topics, (_, _, _) => false)
  kept = tx.keeps_rule("only an editor changes the topics", is_editor(tx) or are_same)
  proved require kept
}

fn only_editors_change_the_layout(before: State, after: State, edit tx: Tx) {
  is_same = after.layout == before.layout
    and after.paper_name == before.paper_name
    and after.motto == before.motto
  kept =
    tx.keeps_rule("only an editor changes blocks, pins and the masthead", is_editor(tx) or is_same)
  proved require kept
}

fn bylines_stay(before: State, after: State, edit tx: Tx) {
  stay = after.stories.all_changes(before.stories, (_, old_story, new_story) => {
    new_story is some(saved) and saved.author_id == (old_story?.author_id else tx.user_id)
  })

  kept = tx.keeps_rule("a story keeps its writer's name, and isn't deleted", stay)
  proved require kept
}

fn reporters_change_only_their_own(before: State, after: State, edit tx: Tx) {
  only_own = after.stories.all_old_rows(before.stories, saved => saved.author_id == tx.user_id)
    and after.articles.all_changes(before.articles, (id, _, _) => {
      after.stories.get(id)?.author_id == tx.user_id
    })

  kept = tx.keeps_rule("a reporter changes only their own stories", is_editor(tx) or only_own)
  proved require kept
}

fn only_editors_withdraw(before: State, after: State, edit tx: Tx) {
  are_same = after.stories.all_changes(before.stories, (_, old_story, new_story) => {
    old_story?.withdrawal == new_story?.withdrawal
  })

  kept = tx.keeps_rule("only an editor withdraws or restores a story", is_editor(tx) or are_same)
  proved require kept
}

fn nothing_is_backdated(before: State, after: State, edit tx: Tx) {
  // The sample's stories are dated in the past, and come with the paper's first topics.
  is_sample = tx.role >= Role.admin.rank() and before.topics.size() == 0
  none_backdated = after.stories.all_changes(before.stories, (_, old_story, new_story) => {
    new_story is not some(saved) or not is_backdated(saved, old_story, tx.now)
  })

  kept = tx.keeps_rule("a story isn't backdated", is_sample or none_backdated)
  proved require kept
}

// Whether a change has moved a story's earliest time back into the past, or given it an expiration
// that has passed.
fn is_backdated(saved: Story, before: Story?, now: Moment) -> Bool {
  is_earlier = before is not some(was) or saved.appears_at < was.appears_at
  (is_earlier and saved.appears_at < now.round_down(1m))
    or (saved.expires_at != before?.expires_at and saved.expires_at <= now)
}

fn retiming_is_recorded(before: State, after: State, edit tx: Tx) {
  is_recorded = after.stories.all_changes(before.stories, (_, old_story, new_story) => {
    saved = new_story else return true
    was = old_story else return not saved.is_retimed
    times_differ = (saved.appears_at, saved.expires_at) != (was.appears_at, was.expires_at)
    saved.is_retimed == (was.is_retimed or (is_editor(tx) and times_differ))
  })

  kept = tx.keeps_rule("a story records whether an editor has retimed it", is_recorded)
  proved require kept
}

fn reporters_only_postpone_desk_times(before: State, after: State, edit tx: Tx) {
  only_postponed = after.stories.all_changes(before.stories, (id, old_story, new_story) => {
    (some(was), some(saved)) = (old_story, new_story) else return true
    are_the_desks = was.is_retimed or before.layout.is_pinned(id, tx.now)
    not are_the_desks or is_at_most_postponed(was, saved, tx.now)
  })

  kept =
    tx.keeps_rule("a reporter can only postpone the desk's times", is_editor(tx) or only_postponed)
  proved require kept
}

// Whether a change has left a story's times alone, or has only extended an embargo that's still on.
fn is_at_most_postponed(was: Story, saved: Story, now: Moment) -> Bool {
  saved.expires_at == was.expires_at
    and (saved.appears_at == was.appears_at or now < was.appears_at < saved.appears_at)
}

fn only_editors_redate_old_stories(before: State, after: State, edit tx: Tx) {
  dates_stay = after.stories.all_changes(before.stories, (_, old_story, new_story) => {
    (some(was), some(saved)) = (old_story, new_story) else return true
    saved.appears_at == was.appears_at or was.appears_at > tx.now - 10m
  })

  kept =
    tx.keeps_rule("only an editor redates a story after 10 minutes", is_editor(tx) or dates_stay)
  proved require kept
}

fn log_is_honest(before: State, after: State, edit tx: Tx) {
  only_adds_own = after.log.all_changes(before.log, (_, old_entry, new_entry) => {
    old_entry is none and new_entry?.user_id == tx.user_id
  })

  kept = tx.keeps_rule("nobody rewrites the log, or signs another's name", only_adds_own)
  proved require kept
}

// ## Helpers for the invariants

// This sorts the pins, since comparing every two would slow each change.
fn are_apart(pins: [Pin]) -> Bool {
  sorted = pins.sorted_by(pin => (pin.story_id[..], pin.times.order()))
  for i in 1..sorted.size {
    (earlier, later) = (sorted[i - 1], sorted[i])
    if earlier.story_id == later.story_id and not earlier.times.ends_before(later.times) {
      return false
    }
  }

  true
}

fn are_orderly(pins: [Pin]) -> Bool {
  pins.size <= max_pins
    and pins.all(pin => pins.count(other => other.times.from == pin.times.from) == 1)
}

// ## Words for the claims

// A claim's texts have no limit on their size, and a table's keys do.
pub spec fn State.story(self, id: Str) -> Story? {
  if id.size <= Size.max_items() { @stories.row(id) } else { none }
}

// Every story has the same embargo and expiration in both.
pub spec fn State.has_same_times_as(self, other: State) -> Bool {
  every id: Text {
    @stories.row(id)?.appears_at == other.stories.row(id)?.appears_at
      and @stories.row(id)?.expires_at == other.stories.row(id)?.expires_at
  }
}

// The same stories are "Topic page only" in both.
pub spec fn State.has_same_ticks_as(self, other: State) -> Bool {
  every id: Text {
    @stories.row(id)?.is_topic_only == other.stories.row(id)?.is_topic_only
  }
}

// A live pinned story holds its position for as long as it would have, and an expired one stays
// away.
spec fn undoes_no_pin(before: State, after: State, now: Moment) -> Bool {
  after.layout == before.layout and every id: Text {
    if page_rules.is_pinned(before.layout, id, now) and before.story(id) is some(was) {
      every at: Moment {
        (if is_for_readers(before, id, now) and is_for_readers(before, id, at) {
          is_for_readers(after, id, at)
        }) and (if was.expires_at <= now <= at { not is_for_readers(after, id, at) })
      }
    }
  }
}

// If a story's times are the desk's, readers can't open it at any new time, and it expires when it
// did.
spec fn lifts_no_desk_limit(before: State, after: State, now: Moment) -> Bool {
  every id: Text {
    if before.story(id) is some(was)
        and (was.is_retimed or page_rules.is_pinned(before.layout, id, now)) {
      after.story(id)?.expires_at == was.expires_at and every at: Moment {
        if is_for_readers(after, id, at) { is_for_readers(before, id, at) }
      }
    }
  }
}

// `rules` proves those two of each change by a reporter. So none takes a live story out of a
// position that it holds or is due to hold, not even by letting another story's pin in.
pub proof fn holders_stay(before: State, after: State, now: Moment, at: Moment, b: Size, p: Size) {
  require before.is_valid() and now <= at
  require undoes_no_pin(before, after, now) and lifts_no_desk_limit(before, after, now)
  require b < before.layout.blocks.size and p < before.layout.blocks[b].pins.size

  spec pins = before.layout.blocks[b].pins[p]
  claim if page_rules.holder(before, pins, at) is some(id) and is_for_readers(before, id, now) {
    page_rules.holder(after, after.layout.blocks[b].pins[p], at) == id
  }
}

// This is true of a new paper, and `rules` proves that every change keeps it true. So the claims
// about the page can rely on it. `invariants` tests the same of rows that another release saved.
pub spec fn State.is_valid(self) -> Bool {
  @layout.has_distinct_ids()
    and @layout.has_no_overlapping_pins()
    and @layout.has_orderly_pins()
    and (every block in @layout.blocks { @has_all_that_is_in(block) })
    and (every id: Text { (@stories.row(id) is none) == (@articles.row(id) is none) })
    and every id: Text {
      if @stories.row(id) is some(saved) { @topics.row(saved.topic_id) is not none }
    }
}

spec fn State.has_all_that_is_in(self, block: Block) -> Bool {
  (if block.topic_id is some(id) { @topics.row(id) is not none }) and every pins in block.pins {
    every pin in pins { @stories.row(pin.story_id) is not none }
  }
}

pub proof fn new_state_is_valid() { claim State {}.is_valid() }
