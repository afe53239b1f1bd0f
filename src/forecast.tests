import ./assembly { Drawn, sample_layout, sample_stories }
import ./layout { block_of }
import ./schedule { pin_of }
import ./story { Story, hour, story_about }

test "a position's spells are as long as they can be" {
  forecast = Forecast(sample_layout(), sample_stories(), hour(9), hour(40))
  lead = forecast.follow(page => Text(page.places[0].story_id else "-"))
  expect lead.map(it => (it.from, it.until, copy it.value))
    == [(hour(9), hour(18), "derby"), (hour(18), hour(30), "budget"), (hour(30), hour(40), "-")]
}

type Hour = Int where 0 <= it <= 6
data DrawnPin { slot: Hour, story: Hour, from: Hour?, until: Hour? }

// Each slot is a block of its own.
fn layout_of(slots: [layout.Slot], timed: [DrawnPin]) -> Layout {
  var blocks = slots.map(slot => block_of("top", slot.topic_id, [slot.holder_id]))
  for it in timed {
    if it.slot < blocks.size {
      blocks[it.slot].pins[0].push(pin_of("{it.story}", it.from, it.until))
    }
  }

  Layout { blocks }
}

test "a forecast has the page that's assembled at each hour" (drawn: Drawn, timed: List<DrawnPin>) {
  (planned, stories) = (layout_of(drawn.slots(), timed), drawn.stories())
  spells = Forecast(planned, stories, hour(0), hour(6)).follow(page => copy page.places)
  for number in 0..6 {
    at = hour(number)
    foreseen = spells.filter(it => it.from <= at < it.until).map(it => copy it.value)
    expect foreseen == [Edition(planned.slots(stories, at), stories, at).places]
  }
}

test "a change that comes within a minute of another is shown a minute after that one" {
  var stories = sample_stories()
  stories["flash"] = Story { ..story_about("city", 18, 24), appears_at: hour(18) + 20s }
  lead = Forecast(sample_layout(), stories, hour(18), hour(19))
    .follow(page => copy page.places[0].story_id)
  expect lead.map(it => (it.from, Text(it.value else "-")))
    == [(hour(18), "budget"), (hour(18) + 1m, "flash")]
}
