// The newsroom that scenes begin with, and the chores that they share.
import calls { CallError, Edit, Seen }
import test_tabs { BrowserTab, open_blank_tab }
import time
import extra/data_table { Query }
import server/scenarios { TestClient, anonymous, wait }
import ./account { joined }
import ./blocks { ListedBlock }
import ./desk
import ./desk_log
import ./filing { Filing }
import ./layout { Settings }
import ./paper
import ./people { invited }
import ./pins { Spot }
import ./schedule { Pin, Times }
import ./stories
import ./topics
import ./withdrawals { Version }

// Eve is an editor and Ann is a reporter. The other two fields are the ids of topics.
pub data Newsroom { eve: TestClient, ann: TestClient, city: Text, sport: Text }

// It's just after 9 AM, and the page has no blocks.
pub fn Newsroom.new() -> Newsroom {
  (eve, _) = invited("Eve", :editor)
  (city, sport) = (eve.send(Server.topics.add("City")), eve.send(Server.topics.add("Sport")))
  Newsroom { eve, ann: joined("Ann"), city, sport }
}

// The same with the block Top, which has two positions and takes any topic.
pub fn Newsroom.with_top() -> Newsroom {
  room = Newsroom()
  _ = room.add_block("Top", none, 2)
  room
}

// The same again, once the clock has reached an hour.
pub fn Newsroom.at(hour: Int) -> Newsroom {
  room = Newsroom.with_top()
  wait_until(oclock(hour))
  room
}

// ## The clock

// An hour of the day that a scene starts on. The next day's go on from 24, so 6 AM is 30.
pub fn oclock(hour: Int) -> Moment { (time.parse("2027-03-01T00:00:00Z") else never) + 1h * hour }

pub fn hours(from: Int?, until: Int?) -> Times {
  Times { from: from.map(oclock), until: until.map(oclock) }
}

pub fn wait_until(at: Moment) { wait(at - Clock.now()) }

// ## Stories

pub fn filing_of(headline: Str, topic_id: Str, from: Int = 9, until: Int = 48) -> Filing {
  Filing {
    headline,
    summary: "{headline}, in brief.",
    body: "{headline}, in full.\n\nMore follows.",
    topic_id,
    appears_at: oclock(from),
    expires_at: oclock(until),
  }
}

// Has Ann file a story, and returns its id.
pub fn Newsroom.file(self, headline: Str, topic_id: Str, from: Int = 9, until: Int = 48) -> Text {
  @ann.send(Server.filing.add(filing_of(headline, topic_id, from, until)))
}

pub fn Newsroom.saved(self, id: Str) -> Filing { @ann.send(Server.filing.to_edit(id)) }

// The call that would make an edit, for a scene that sends it late or in a race.
pub fn Newsroom.revision(self, id: Str, change: fn(edit Filing)) -> calls.ExportCall<Filing> {
  was = @saved(id)
  var typed = copy was
  change(edit typed)
  Server.filing.revise(id, Edit.of(was, typed))
}

// Makes an edit, which has to be saved just as it was typed.
pub fn Newsroom.revise(self, who: TestClient, id: Str, change: fn(edit Filing)) {
  var typed = @saved(id)
  change(edit typed)
  reply = who.send(@revision(id, change))
  expect reply == typed and @saved(id) == typed
}

pub fn Newsroom.withdraw(self, id: Str) { @eve.send(Server.withdrawals.withdraw(id, "Untrue")) }

pub fn Newsroom.seen_version(self, id: Str) -> Seen<Version> {
  Seen.of(@eve.send(Server.stories.details(id)).version)
}

pub fn Newsroom.restore(self, id: Str) { @eve.send(Server.withdrawals.restore(@seen_version(id))) }

// Whether readers can open a story. Its link and its topic's page have to agree.
pub fn Newsroom.is_readable(self, id: Str) -> Bool {
  (reader, topic_id) = (anonymous(), @saved(id).topic_id)
  opens = reader.post_call(Server.paper.full_story(id)).status() == 200
  is_listed = reader.send(Server.paper.head()).topics.any(it => it.id == topic_id)
    and reader.send(Server.paper.topic_page(topic_id)).teasers.any(it => it.id == id)
  expect is_listed == opens
  opens
}

// ## Blocks and pins

// Has Eve add a block below the others, and returns its id.
pub fn Newsroom.add_block(self, title: Str, topic_id: Text?, size: Int) -> Text {
  @eve.send(Server.blocks.add(Settings { title, topic_id, size }))
}

// The highest block. The chores below take a position in it, which counts from 0.
pub fn Newsroom.top(self) -> ListedBlock { copy @ann.send(Server.blocks.list())[0] }

// Those that haven't ended, in the order that they were made.
pub fn Newsroom.pins(self, position: Int) -> List<Pin> { @top().pins[position] }

pub fn Newsroom.seen_spot(self, position: Int) -> Seen<Spot> {
  Seen.of(@eve.send(Server.desk.preview(none)).blocks[0].places[position].spot)
}

pub fn Newsroom.pin(self, position: Int, story_id: Str, times: Times = Times {}) {
  @eve.send(Server.pins.pin(@seen_spot(position), story_id, times))
}

pub fn Newsroom.unpin(self, position: Int, story_id: Str, times: Times = Times {}) {
  @eve.send(Server.pins.unpin(@seen_spot(position), Pin { story_id, times }))
}

pub fn Newsroom.retime(self, position: Int, story_id: Str, was: Times, times: Times) {
  @eve.send(Server.pins.retime(@seen_spot(position), Pin { story_id, times: was }, times))
}

// ## The log

// Each line's headline, words and times. The latest comes first.
pub fn Newsroom.log(self) -> List<(Text, Text, Times)> {
  lines = @eve.send(Server.desk_log.list(Query {})).rows
  lines.map(line => (copy line.headline, copy line.what, line.times))
}

pub fn Newsroom.log_size(self) -> Int { @eve.send(Server.desk_log.list(Query {})).total }

// Who did what to one story. The latest comes first.
pub fn Newsroom.history(self, id: Str) -> List<(Text, Text)> {
  @ann.send(Server.desk_log.about_story(id)).map(line => (copy line.who, copy line.what))
}

// ## Screens

pub const start_field = "Earliest time to appear"

pub fn edit_form(who: TestClient, id: Str) -> BrowserTab { who.open_tab("/desk/stories/{id}/edit") }

// Every such tab is in one browser, where nobody is signed in at first.
pub fn tab_in(zone: Str, path: Str) -> BrowserTab {
  tab = open_blank_tab()
  tab.set_time_zone(zone)
  tab.visit(path)
  tab
}

// ## Refusals

// Returns why a change is refused. It mustn't save or log anything.
pub fn Newsroom.refusal(self, change: fn() fails CallError) -> CallError {
  before = @snapshot()
  change() catch refused {
    expect @snapshot() == before
    return refused
  }

  panic("the change was accepted")
}

data Snapshot {
  filings: List<Filing>,
  spots: List<Spot>,
  log: List<(Text, Text, Times)>,
  log_size: Int,
}

fn Newsroom.snapshot(self) -> Snapshot {
  places = @eve.send(Server.desk.preview(none)).blocks.flat_map(block => copy block.places)
  Snapshot {
    filings: @eve.send(Server.stories.list(Query {})).rows.map(row => @saved(row.id)),
    spots: places.map(place => copy place.spot),
    log: @log(),
    log_size: @log_size(),
  }
}
