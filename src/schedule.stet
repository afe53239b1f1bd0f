// A position's pins, when each of them runs, and which one holds the position.
import ./assembly { Stories }

// A pin runs from `from` until just before `until`. A time that's none sets no limit.
pub data Times { from: Moment? = none, until: Moment? = none }

pub data Pin { story_id: Text, times: Times = Times {} }

pub const max_pins = 6

pub fn Times.has_begun(self, at: Moment) -> Bool { @from is not some(from) or from <= at }
pub fn Times.has_ended(self, at: Moment) -> Bool { @until is some(until) and until <= at }
pub fn Times.is_running(self, at: Moment) -> Bool { @has_begun(at) and not @has_ended(at) }

pub fn Times.ends_before(self, other: Times) -> Bool {
  other.from is some(from) and @has_ended(from)
}

pub fn Times.overlaps(self, other: Times) -> Bool {
  not @ends_before(other) and not other.ends_before(self)
}

// Whether a pin goes when a new one is made in its position, or for its story.
pub fn Times.gives_way_to(self, new: Times, now: Moment) -> Bool {
  @has_ended(now) or (new.from is none and @has_begun(now))
}

// Puts pins in order of From, where a blank one is the earliest.
pub fn Times.order(self) -> (Bool, Moment) { (@from is not none, @from else Moment.epoch()) }

// A pin that has ended stays saved until it's in the way, but counts for nothing.
pub fn unended(pins: [Pin], now: Moment) -> List<Pin> {
  pins.filter(pin => not pin.times.has_ended(now))
}

pub fn Pin.is_in_force(self, stories: Stories, at: Moment) -> Bool {
  @times.is_running(at) and stories.get(@story_id) is some(story) and story.is_live(at)
}

// Returns the latest to begin of the pins that are running and whose story is live.
pub fn holder(pins: [Pin], stories: Stories, at: Moment) -> Pin? {
  claim if result is some(it) { pins.has(it) and it.is_in_force(stories, at) }
  claim every pin in pins {
    if pin.is_in_force(stories, at) { result is some(it) and pin.times.order() <= it.times.order() }
  }

  var latest: Pin? = none
  for pin in pins {
    if not pin.is_in_force(stories, at) { continue }
    if latest is not some(it) or it.times.order() < pin.times.order() { latest = pin }
  }

  latest
}
