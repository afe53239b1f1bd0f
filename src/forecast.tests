import ./assembly { Drawn, sample_slots, sample_stories }
import ./story { Story, hour, story_about }

test "a position's spells are as long as they can be" {
  forecast = Forecast(sample_slots(), sample_stories(), hour(9), hour(40))
  lead = forecast.follow(page => Text(page.places[0].story_id else "-"))
  expect lead.map(it => (it.from, it.until, copy it.value))
    == [(hour(9), hour(18), "derby"), (hour(18), hour(30), "budget"), (hour(30), hour(40), "-")]
}

test "a forecast has the page that's assembled at each hour" (drawn: Drawn) {
  (slots, stories) = (drawn.slots(), drawn.stories())
  spells = Forecast(slots, stories, hour(0), hour(6)).follow(page => copy page.places)
  for number in 0..6 {
    at = hour(number)
    foreseen = spells.filter(it => it.from <= at < it.until).map(it => copy it.value)
    expect foreseen == [Edition(slots, stories, at).places]
  }
}

test "a change that comes within a minute of another is shown a minute after that one" {
  var stories = sample_stories()
  stories["flash"] = Story { ..story_about("city", 18, 24), appears_at: hour(18) + 20s }
  lead = Forecast(sample_slots(), stories, hour(18), hour(19))
    .follow(page => copy page.places[0].story_id)
  expect lead.map(it => (it.from, Text(it.value else "-")))
    == [(hour(18), "budget"), (hour(18) + 1m, "flash")]
}
