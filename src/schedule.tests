import ./assembly { sample_stories }
import ./story { hour }

pub fn pin_of(story_id: Str, from: Int?, until: Int?) -> Pin {
  Pin { story_id, times: Times { from: from.map(hour), until: until.map(hour) } }
}

fn holders(pins: [Pin], times: [Moment]) -> Text {
  times.map(at => holder(pins, sample_stories(), at)?.story_id else "-").join(" ")
}

test "a pin runs from its From until just before its Until" {
  times = [hour(6) - 1us, hour(6), hour(8) - 1us, hour(8)]
  expect holders([pin_of("derby", 6, 8)], times) == "- derby derby -"
}

// Budget is live from 18 until 30, the rumor has been withdrawn, and the others expire at 24.
test "the latest to begin holds the position, of the running pins of live stories" {
  var pins: List<Pin> = [
    pin_of("derby", 6, 8),
    pin_of("bridge", none, none),
    pin_of("budget", 10, none),
    pin_of("rumor", 12, none),
  ]

  if each(true, false) { pins.reverse() }
  expect holders(pins, [0, 5, 7, 13, 18, 30].map(hour)) == "- bridge derby bridge budget -"
}

test "a blank From is earlier than any other" {
  pins = [pin_of("bridge", none, none), pin_of("derby", -80_000, none)]
  expect holders(pins, [hour(9)]) == "derby"
}
