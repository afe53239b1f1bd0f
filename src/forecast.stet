// Works out every change that the page will go through, if nobody touches it.
import ./assembly { Stories }
import ./edition { Edition }
import ./layout { Layout }

// Each edition lasts until the next one's time, and the last until `until`. The forms only give
// whole minutes, so a change that comes sooner than that after another is shown a little late.
pub type Forecast { editions: List<Edition>, pub readonly from: Moment, pub readonly until: Moment }

pub fn Forecast.new(layout: Layout, stories: Stories, from: Moment, until: Moment) -> Forecast {
  // However many stories there are, it assembles at most one edition for each minute.
  claim every i in 0..result.editions.size { from + 1m * i <= result.editions[i].at < until }

  var editions = List<Edition>(), at = from
  while at < until {
    page = Edition(layout.slots(stories, at), stories, at)
    at = max(next_change(page, layout, stories) else until, at + 1m)
    editions.push(page)
  }

  Forecast { editions, from, until }
}

// A page can only change when a story's time comes, one that's on it expires, or a pin begins or
// ends.
fn next_change(page: Edition, layout: Layout, stories: Stories) -> Moment? {
  var times = page.places.filter_map(place => stories.get(try place.story_id)?.expires_at)
  for _, story in stories {
    if story.status(page.at) is :scheduled { times.push(story.appears_at) }
  }

  for block in layout.blocks {
    for pins in block.pins {
      for pin in pins {
        if pin.times.from is some(from) and from > page.at { times.push(from) }
        if pin.times.until is some(until) and until > page.at { times.push(until) }
      }
    }
  }

  times.min()
}

// A stretch of time in which something about the page has one value.
pub data Spell<T> { from: Moment, until: Moment, value: T }

// Follows one thing about the page, such as the story in a position, from start to end.
pub fn Forecast.follow<T: Owned + Equal>(self, value_of: fn(Edition) -> T) -> List<Spell<T>> {
  var spells = List<Spell<T>>()
  for page in @editions {
    value = value_of(page)
    if edit spells.last() is some(latest) {
      if latest.value == value { continue }
      latest.until = page.at
    }

    spells.push(Spell { from: page.at, until: @until, value })
  }

  spells
}

// Returns none for a spell that's still going on when the forecast stops.
pub fn Forecast.end_of<T>(self, spell: Spell<T>) -> Moment? {
  if spell.until < @until { spell.until } else { none }
}

pub fn Forecast.shown_ids(self) -> Set<Text> {
  Set.of(@editions.flat_map(page => page.places.filter_map(place => copy place.story_id)))
}
