// Planning a night with pins that have their own times. Each scene begins at 10 PM, and the hours
// go on from 24, so 6 AM is 30.
import calls { CallError, Edit, Seen }
import extra/data_table { Query }
import server/scenarios { wait }
import ./blocks
import ./desk
import ./desk_log
import ./filing { Filing }
import ./newsroom { Newsroom, oclock }
import ./pins { Spot }
import ./schedule { Pin, Times }
import ./stories
import ./withdrawals

// `top` is the id of the only block, which has two positions. The rest are stories' ids.
pub data Night {
  room: Newsroom,
  top: Text,
  bridge: Text,
  fair: Text,
  bake_sale: Text,
  budget: Text,
}

// Bridge is pinned to the first position with no times, and everything expires at 8 PM tomorrow.
pub fn Night.new() -> Night {
  room = Newsroom()
  night = Night {
    top: room.add_block("Top", none, 2),
    bridge: room.file("Bridge", room.city, from: 19, until: 44),
    fair: room.file("Fair", room.city, from: 20, until: 44),
    bake_sale: room.file("Bake sale", room.city, from: 21, until: 44),
    budget: room.file("Budget", room.city, from: 30, until: 44),
    room,
  }

  wait_until(oclock(22))
  night.pin(0, night.bridge, Times {})
  night
}

// Budget is also pinned there, from 6 AM.
pub fn Night.with_morning_lead() -> Night {
  night = Night()
  night.pin(0, night.budget, hours(30, none))
  night
}

pub fn wait_until(at: Moment) { wait(at - Clock.now()) }

pub fn hours(from: Int?, until: Int?) -> Times {
  Times { from: from.map(oclock), until: until.map(oclock) }
}

pub fn Night.spot(self, position: Int) -> Seen<Spot> {
  Seen.of(@room.eve.send(Server.desk.preview(none)).blocks[0].places[position].spot)
}

// Those that haven't ended, in the order that they were made.
pub fn Night.pins(self, position: Int) -> List<Pin> {
  @room.ann.send(Server.blocks.list())[0].pins[position]
}

pub fn Night.pin(self, position: Int, story_id: Str, times: Times) {
  @room.eve.send(Server.pins.pin(@spot(position), story_id, times))
}

pub fn Night.unpin(self, position: Int, story_id: Str, times: Times) {
  @room.eve.send(Server.pins.unpin(@spot(position), Pin { story_id, times }))
}

pub fn Night.retime(self, position: Int, story_id: Str, was: Times, times: Times) {
  @room.eve.send(Server.pins.retime(@spot(position), Pin { story_id, times: was }, times))
}

// Has Ann edit a story.
pub fn Night.revise(self, id: Str, change: fn(edit Filing)) {
  was = @room.ann.send(Server.filing.to_edit(id))
  var typed = copy was
  change(edit typed)
  _ = @room.ann.send(Server.filing.revise(id, Edit.of(was, typed)))
}

pub fn Night.withdraw(self, id: Str) { @room.eve.send(Server.withdrawals.withdraw(id, "Untrue")) }

pub fn Night.restore(self, id: Str) {
  version = @room.eve.send(Server.stories.details(id)).version
  @room.eve.send(Server.withdrawals.restore(Seen.of(version)))
}

// The latest comes first.
pub fn Night.log(self) -> List<(Text, Text, Times)> {
  lines = @room.eve.send(Server.desk_log.list(Query {})).rows
  lines.map(line => (copy line.headline, copy line.what, line.times))
}

// Returns why a change is refused. It mustn't save or log anything.
pub fn Night.refusal(self, change: fn() fails CallError) -> Text {
  before = (@spot(0).value, @spot(1).value, @log())
  change() catch e {
    expect (@spot(0).value, @spot(1).value, @log()) == before
    return e.message
  }

  panic("the change was accepted")
}
