// Plays a shift on the real server and on a plain model. The proofs say that the page is right for
// what's saved, and this checks that what's saved is what the staff asked for.
import calls { Edit, Seen }
import random
import server/scenarios { anonymous, kill, start, wait }
import ./assembly { plain_page }
import ./blocks
import ./desk
import ./filing
import ./layout { Settings }
import ./main { play }
import ./newsroom { Newsroom, filing_of, hours, oclock }
import ./outlook
import ./paper
import ./pins { Spot }
import ./schedule { Pin }
import ./story { Story, withdrawn }

// The model keeps no blocks, but only the slots from the top of the page down. Its pins are in one
// list, and it forgets each when it ends.
data Shift {
  room: Newsroom,
  hour: Int = 9,
  slots: List<Slot> = [],
  filed: Stories = Stories(),
  planned: List<Planned> = [],
}

// A pin, in whole hours.
data Planned { block_id: Text, position: Int, story_id: Text, from: Int?, until: Int? }

fn Planned.is_in(self, slot: Slot) -> Bool {
  @block_id == slot.block_id and @position == slot.position
}

fn Planned.runs(self, hour: Int) -> Bool { (@from else 0) <= hour < (@until else 1000) }
fn Planned.pin(self) -> Pin { Pin { story_id: @story_id, times: hours(@from, @until) } }

type Step =
  | file
  | revise
  | revise_as_editor
  | tick_or_clear
  | withdraw_or_restore
  | pin
  | retime
  | unpin
  | move
  | wait
  | restart

test "readers, the desk and the outlook agree with a plain model after each step" (seed: u32)
    with scenarios {
  set_time_limit(5m)
  play(() => {
    var shift = Shift { room: Newsroom() }, dice = random.new(seed)
    shift.add_block("Top", none)
    shift.add_block("Town", copy shift.room.city)
    shift.add_block("Back", copy shift.room.sport)

    var steps = List<Step>()
    for _ in 0..3 { steps.extend(Step.all + [:file, :pin, :pin, :pin, :revise]) }
    dice.shuffle(edit steps)
    for step in [Step.file] + steps {
      shift.act(step, edit dice)
      shift.check_front()
      shift.check_desk(shift.hour + dice.below(4))
    }
  })
}

fn Shift.add_block(edit self, title: Str, topic_id: Text?) {
  block_id = @room.add_block(title, topic_id, 2)
  for position in 0..2 {
    @slots.push(Slot { block_id, block_title: title, position, topic_id, holder_id: none })
  }
}

fn Shift.act(edit self, step: Step, edit dice: random.Rng) {
  from = @hour + dice.below(3) - 1
  topic_id = if dice.below(2) == 0 { @room.city } else { @room.sport }
  var typed = filing_of("News", topic_id, from, until: max(from, @hour) + 1 + dice.below(3))
  typed.is_topic_only = dice.below(4) == 0
  (i, other) = (dice.below(@slots.size), dice.below(@slots.size + 2))
  match step {
    :file => @file(typed)
    :revise => @revise(typed, is_editor: false, edit dice)
    :revise_as_editor => @revise(typed, is_editor: true, edit dice)
    :tick_or_clear => @tick_or_clear(@any_id(edit dice), is_editor: dice.below(2) == 0)
    :withdraw_or_restore => @withdraw_or_restore(@any_id(edit dice))
    :pin => {
      // Most go in the first two positions, so that they meet.
      Slot { block_id, position, .. } = @slots[if dice.below(3) == 0 { i } else { i % 2 }]
      story_id = @any_id(edit dice)
      @pin(Planned {
        block_id,
        position,
        story_id,
        from: @any_time(edit dice),
        until: @any_time(edit dice)?.checked_add(1),
      })
    }
    :retime => if not @planned.is_empty() {
      was = copy @planned[dice.below(@planned.size)]
      moved = if dice.below(2) == 0 { was.from } else { @any_time(edit dice) }
      @retime(was, Planned { ..was, from: moved, until: @any_time(edit dice) })
    }
    :unpin => if not @planned.is_empty() {
      chosen = dice.below(@planned.size)
      @room.eve.send(Server.pins.unpin(@spot(@planned[chosen]), @planned[chosen].pin()))
      _ = @planned.remove(chosen)
    }
    :move => @move(copy @slots[i].block_id, above: copy @slots.get(other)?.block_id)
    :wait => {
      wait(1h)
      @hour += 1
      @planned.retain(it => (it.until else 1000) > @hour)
    }
    :restart => {
      kill()
      start([])
    }
  }
}

fn Shift.any_id(self, edit dice: random.Rng) -> Text { @filed.keys()[dice.below(@filed.size)] }

fn Shift.any_time(self, edit dice: random.Rng) -> Int? {
  if dice.below(5) < 2 { none } else { @hour + dice.below(4) }
}

fn Shift.spot(self, near: Planned) -> Seen<Spot> {
  Planned { block_id, position, .. } = near
  here = @planned.filter(it => it.block_id == block_id and it.position == position)
  Seen.of(Spot { block_id, position, pins: here.map(it => it.pin()) })
}

fn Shift.is_live(self, id: Str, hour: Int) -> Bool {
  saved = @filed.get(id) else never
  saved.withdrawal is none and saved.appears_at <= oclock(hour) < saved.expires_at
}

fn Shift.file(edit self, typed: filing.Filing) {
  appears_at = max(typed.appears_at, oclock(@hour))
  id = @room.ann.send(Server.filing.add(typed))
  @filed[id] = Story {
    author_id: "ann",
    topic_id: typed.topic_id,
    appears_at,
    expires_at: typed.expires_at,
    is_topic_only: typed.is_topic_only,
  }
}

// Edits some story, and leaves each of its times alone half of the time.
fn Shift.revise(edit self, take typed: filing.Filing, is_editor: Bool, edit dice: random.Rng) {
  id = @any_id(edit dice)
  was = @filed.get(id) else never
  if dice.below(2) == 0 { typed.appears_at = was.appears_at }
  if dice.below(2) == 0 { typed.expires_at = was.expires_at }

  who = if is_editor { @room.eve } else { @room.ann }
  revision = Server.filing.revise(id, Edit.of(who.send(Server.filing.to_edit(id)), typed))
  appears_at = max(typed.appears_at, min(was.appears_at, oclock(@hour)))
  if typed.expires_at <= appears_at or not (is_editor or @may_ann_set_times(id, typed)) {
    expect who.send(revision) fails e and e.kind is :invalid
    return
  }

  _ = who.send(revision)
  moved = Story { ..was, appears_at, expires_at: typed.expires_at }
  is_retimed = was.is_retimed or (is_editor and moved != was)
  @filed[id] = Story {
    ..moved,
    topic_id: typed.topic_id,
    is_retimed,
    is_topic_only: typed.is_topic_only,
  }
}

// A shift goes by whole hours, so a time before this hour is over 10 minutes past.
fn Shift.may_ann_set_times(self, id: Str, typed: filing.Filing) -> Bool {
  was = @filed.get(id) else never
  if was.appears_at < oclock(@hour) and typed.appears_at != was.appears_at { return false }
  if not was.is_retimed and not @planned.any(it => it.story_id == id) { return true }
  is_postponed = oclock(@hour) < was.appears_at < typed.appears_at
  typed.expires_at == was.expires_at and (typed.appears_at == was.appears_at or is_postponed)
}

// Whatever state the story is in, this is accepted, and changes nothing else.
fn Shift.tick_or_clear(edit self, id: Str, is_editor: Bool) {
  was = @filed.get(id) else never
  is_topic_only = not was.is_topic_only
  who = if is_editor { @room.eve } else { @room.ann }
  @room.revise(who, id, it => { it.is_topic_only = is_topic_only })
  @filed[id] = Story { ..was, is_topic_only }
}

fn Shift.withdraw_or_restore(edit self, id: Str) {
  was = @filed.get(id) else never
  if was.withdrawal is none {
    @room.withdraw(id)
    @filed[id] = withdrawn(was)
  } else {
    @room.restore(id)
    @filed[id] = Story { ..was, withdrawal: none }
  }
}

fn Shift.pin(edit self, new: Planned) {
  kept = @planned.filter(it => {
    is_here = it.block_id == new.block_id and it.position == new.position
    has_expired = (@filed.get(it.story_id) else never).expires_at <= oclock(@hour)
    is_displaced = new.from is none and it.runs(@hour) and (is_here or it.story_id == new.story_id)
    not is_displaced and not (is_here and has_expired)
  })

  pinning = Server.pins.pin(@spot(new), new.story_id, new.pin().times)
  if (new.from else 1000) > @hour and @fits(new, kept) {
    @room.eve.send(pinning)
    @planned = kept + [copy new]
  } else {
    expect @room.eve.send(pinning) fails e and e.kind is :invalid
  }
}

fn Shift.retime(edit self, was: Planned, new: Planned) {
  others = @planned.filter(it => it != was)
  may_move = new.from == was.from or ((was.from else 0) > @hour and (new.from else 0) > @hour)
  retiming = Server.pins.retime(@spot(was), was.pin(), new.pin().times)
  if new == was {
    @room.eve.send(retiming)
  } else if may_move and @fits(new, others) {
    @room.eve.send(retiming)
    @planned = others + [copy new]
  } else {
    expect @room.eve.send(retiming) fails e and e.kind is :invalid
  }
}

// This tries each coming hour in turn, where the server compares the ends.
fn Shift.fits(self, new: Planned, others: [Planned]) -> Bool {
  running = List.filled_by(24, i => @hour + i).filter(hour => new.runs(hour))
  here = others.filter(it => it.block_id == new.block_id and it.position == new.position)
  running.any(hour => @is_live(new.story_id, hour))
    and here.size < 6
    and here.all(it => it.from != new.from)
    and not others.any(it => it.story_id == new.story_id and running.any(hour => it.runs(hour)))
}

fn Shift.pins_in(self, slot: Slot) -> List<Planned> {
  @planned.filter(it => it.is_in(slot)).sorted_by(it => it.from else 0)
}

fn Shift.holder(self, slot: Slot, hour: Int) -> Planned? {
  @pins_in(slot).last_where(it => it.runs(hour) and @is_live(it.story_id, hour))
}

fn Shift.page(self, hour: Int) -> List<Text?> {
  held = @slots.map(slot => Slot { ..slot, holder_id: @holder(slot, hour)?.story_id })
  plain_page(held, @filed, oclock(hour))
}

fn Shift.move(edit self, block_id: Str, above: Text?) {
  @room.eve.send(Server.blocks.move(block_id, above))
  if above == block_id { return }

  moved = @slots.filter(slot => slot.block_id == block_id)
  rest = @slots.filter(slot => slot.block_id != block_id)
  cut = rest.find_where(slot => slot.block_id == above) else rest.size
  @slots = rest[..cut] + moved + rest[cut..]
}

fn Shift.check_front(self) {
  var expected = List<(Text, Int, Text)>(), sent = List<(Text, Int, Text)>()
  for i, placed in @page(@hour) {
    if placed is some(id) { expected.push((@slots[i].block_id, @slots[i].position, id)) }
  }

  for section in anonymous().send(Server.paper.front()) {
    for position, placed in section.teasers {
      if placed is some(teaser) { sent.push((section.id, position, teaser.id)) }
    }
  }

  expect sent == expected
}

fn Shift.check_desk(self, hour: Int) {
  (page, at) = (@page(hour), oclock(hour) + 30m)
  places = @room.ann.send(Server.desk.preview(at)).blocks.flat_map(block => copy block.places)
  expect places.map(place => copy place.story?.id) == page
  for i, place in places {
    (slot, holder) = (@slots[i], @holder(@slots[i], hour))
    expect (place.spot.block_id, place.spot.position) == (slot.block_id, slot.position)
    expect place.is_pinned == (holder is not none)
    expect place.pins.map(it => copy it.pin) == @pins_in(slot).map(it => it.pin())
    for j, planned in @pins_in(slot) {
      saved = @filed.get(planned.story_id) else never
      expect match place.pins[j].standing {
        :holds => holder == planned
        :ended => (planned.until else 1000) <= hour
        :withdrawn => saved.withdrawal is not none
        :expired => saved.expires_at <= at
        :not_begun => hour < (planned.from else 0)
        :too_early => at < saved.appears_at
        :overtaken => (holder?.from else 0) > (planned.from else 0)
      }
    }
  }

  lanes = @room.ann.send(Server.outlook.day()).blocks.flat_map(block => copy block.lanes)
  bars = lanes.flat_map(lane => lane.filter(bar => bar.from <= at < bar.until))
  expect bars.map(bar => copy bar.story_id) == page
  expect bars.map(bar => bar.is_pinned) == places.map(place => place.is_pinned)
}
