// The stories that timed_pins.tests and pin_screens.tests plan a night with.
import ./newsroom { Newsroom, hours, oclock, wait_until }

pub data NightIds { bridge: Text, fair: Text, bake_sale: Text, budget: Text }

// It's 10 PM, and Bridge is pinned to Top's first position with no times. Budget is due at 6 AM,
// and everything expires at 8 PM tomorrow.
pub fn night() -> (Newsroom, NightIds) {
  room = Newsroom.with_top()
  ids = NightIds {
    bridge: room.file("Bridge", room.city, from: 19, until: 44),
    fair: room.file("Fair", room.city, from: 20, until: 44),
    bake_sale: room.file("Bake sale", room.city, from: 21, until: 44),
    budget: room.file("Budget", room.city, from: 30, until: 44),
  }

  wait_until(oclock(22))
  room.pin(0, ids.bridge)
  (room, ids)
}

// Budget is also pinned there, from 6 AM.
pub fn night_with_morning_lead() -> (Newsroom, NightIds) {
  (room, ids) = night()
  room.pin(0, ids.budget, hours(30, none))
  (room, ids)
}
