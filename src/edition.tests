// Plays a shift on the real server and on a plain model. The proofs say that the page is right for
// what's saved, and this checks that what's saved is what the staff asked for.
import calls { Edit, Seen }
import random
import server/scenarios { anonymous, kill, start, wait }
import ./assembly { plain_page }
import ./blocks
import ./desk
import ./filing
import ./layout { Settings }
import ./main { play }
import ./newsroom { Newsroom, filing_of, oclock }
import ./outlook
import ./paper
import ./pins { spot }
import ./schedule { Pin }
import ./stories
import ./story { Story, withdrawn }
import ./withdrawals

// The model keeps no blocks, but only the slots from the top of the page down.
data Shift { room: Newsroom, hour: Int = 9, slots: List<Slot> = [], filed: Stories = Stories() }

type Step =
  | file
  | revise
  | revise_as_editor
  | withdraw_or_restore
  | pin
  | unpin
  | move
  | wait
  | restart

test "readers, the desk and the outlook agree with a plain model after each step" (seed: u32)
    with scenarios {
  set_time_limit(5m)
  play(() => {
    var shift = Shift { room: Newsroom() }, dice = random.new(seed)
    shift.add_block("Top", none)
    shift.add_block("Town", copy shift.room.city)
    shift.add_block("Back", copy shift.room.sport)

    var steps = List<Step>()
    for _ in 0..3 { steps.extend(Step.all + [:file, :pin, :revise]) }
    dice.shuffle(edit steps)
    for step in [Step.file] + steps {
      shift.act(step, edit dice)
      shift.check_front()
      shift.check_desk(oclock(shift.hour + dice.below(4)) + 30m)
    }
  })
}

fn Shift.add_block(edit self, title: Str, topic_id: Text?) {
  block_id = @room.add_block(title, topic_id, 2)
  for position in 0..2 {
    @slots.push(Slot { block_id, block_title: title, position, topic_id, pin: none })
  }
}

fn Shift.act(edit self, step: Step, edit dice: random.Rng) {
  from = @hour + dice.below(3) - 1
  topic_id = if dice.below(2) == 0 { @room.city } else { @room.sport }
  typed = filing_of("News", topic_id, from, until: max(from, @hour) + 1 + dice.below(3))
  (i, other) = (dice.below(@slots.size), dice.below(@slots.size + 2))
  match step {
    :file => @file(typed)
    :revise => @revise(typed, is_editor: false, edit dice)
    :revise_as_editor => @revise(typed, is_editor: true, edit dice)
    :withdraw_or_restore => @withdraw_or_restore(@any_id(edit dice))
    :pin => @pin(i, @any_id(edit dice))
    :unpin => {
      @room.eve.send(Server.pins.unpin(@spot(i), Pin { story_id: @slots[i].pin else "" }))
      @slots[i].pin = none
    }
    :move => @move(copy @slots[i].block_id, above: copy @slots.get(other)?.block_id)
    :wait => {
      wait(1h)
      @hour += 1
    }
    :restart => {
      kill()
      start([])
    }
  }
}

fn Shift.any_id(self, edit dice: random.Rng) -> Text { @filed.keys()[dice.below(@filed.size)] }

fn Shift.spot(self, i: Int) -> Seen<pins.Spot> {
  spot(@slots[i].block_id, @slots[i].position, @slots[i].pin)
}

fn Shift.file(edit self, typed: filing.Filing) {
  appears_at = max(typed.appears_at, oclock(@hour))
  id = @room.ann.send(Server.filing.add(typed))
  @filed[id] = Story {
    author_id: "ann",
    topic_id: typed.topic_id,
    appears_at,
    expires_at: typed.expires_at,
  }
}

// Edits some story, and leaves each of its times alone half of the time.
fn Shift.revise(edit self, take typed: filing.Filing, is_editor: Bool, edit dice: random.Rng) {
  id = @any_id(edit dice)
  was = @filed.get(id) else never
  if dice.below(2) == 0 { typed.appears_at = was.appears_at }
  if dice.below(2) == 0 { typed.expires_at = was.expires_at }

  who = if is_editor { @room.eve } else { @room.ann }
  revision = Server.filing.revise(id, Edit.of(who.send(Server.filing.to_edit(id)), typed))
  appears_at = max(typed.appears_at, min(was.appears_at, oclock(@hour)))
  if typed.expires_at <= appears_at or not (is_editor or @may_ann_set_times(id, typed)) {
    expect who.send(revision) fails e and e.kind is :invalid
    return
  }

  _ = who.send(revision)
  moved = Story { ..was, appears_at, expires_at: typed.expires_at }
  is_retimed = was.is_retimed or (is_editor and moved != was)
  @filed[id] = Story { ..moved, topic_id: typed.topic_id, is_retimed }
}

// A shift goes by whole hours, so a time before this hour is over 10 minutes past.
fn Shift.may_ann_set_times(self, id: Str, typed: filing.Filing) -> Bool {
  was = @filed.get(id) else never
  if was.appears_at < oclock(@hour) and typed.appears_at != was.appears_at { return false }
  if not was.is_retimed and not @slots.any(slot => slot.pin == id) { return true }
  is_postponed = oclock(@hour) < was.appears_at < typed.appears_at
  typed.expires_at == was.expires_at and (typed.appears_at == was.appears_at or is_postponed)
}

fn Shift.withdraw_or_restore(edit self, id: Str) {
  was = @filed.get(id) else never
  if was.withdrawal is none {
    @room.eve.send(Server.withdrawals.withdraw(id, "Untrue"))
    @filed[id] = withdrawn(was)
  } else {
    version = @room.eve.send(Server.stories.details(id)).version
    @room.eve.send(Server.withdrawals.restore(Seen.of(version)))
    @filed[id] = Story { ..was, withdrawal: none }
  }
}

fn Shift.pin(edit self, i: Int, id: Str) {
  pinning = Server.pins.pin(@spot(i), id)
  saved = @filed.get(id) else never
  if saved.withdrawal is not none or saved.expires_at <= oclock(@hour) {
    expect @room.eve.send(pinning) fails e and e.kind is :invalid
    return
  }

  @room.eve.send(pinning)
  for edit slot in @slots {
    if slot.pin == id { slot.pin = none }
  }

  @slots[i].pin = id
}

fn Shift.move(edit self, block_id: Str, above: Text?) {
  @room.eve.send(Server.blocks.move(block_id, above))
  if above == block_id { return }

  moved = @slots.filter(slot => slot.block_id == block_id)
  rest = @slots.filter(slot => slot.block_id != block_id)
  cut = rest.find_where(slot => slot.block_id == above) else rest.size
  @slots = rest[..cut] + moved + rest[cut..]
}

fn Shift.check_front(self) {
  var expected = List<(Text, Int, Text)>(), sent = List<(Text, Int, Text)>()
  for i, placed in plain_page(@slots, @filed, oclock(@hour)) {
    if placed is some(id) { expected.push((@slots[i].block_id, @slots[i].position, id)) }
  }

  for section in anonymous().send(Server.paper.front()) {
    for position, placed in section.teasers {
      if placed is some(teaser) { sent.push((section.id, position, teaser.id)) }
    }
  }

  expect sent == expected
}

fn Shift.check_desk(self, at: Moment) {
  page = plain_page(@slots, @filed, at)
  places = @room.ann.send(Server.desk.preview(at)).blocks.flat_map(block => copy block.places)
  expect places.map(place => copy place.story?.id) == page
  for i, place in places {
    pin = @slots[i].pin
    expect place.spot == @spot(i).value
    expect place.is_pinned == (pin is not none and page[i] == pin)
    expect place.pins.first_where(it => it.standing is not :holds)?.story.id
      == if page[i] == pin { none } else { pin }
  }

  lanes = @room.ann.send(Server.outlook.day()).blocks.flat_map(block => copy block.lanes)
  bars = lanes.flat_map(lane => lane.filter(bar => bar.from <= at < bar.until))
  expect bars.map(bar => copy bar.story_id) == page
}
