// "Pin it here" on a position whose story has just changed. Each scene begins at 2 PM.
import calls { Edit }
import test_tabs { BrowserTab, becomes_true, css }
import server/scenarios { wait }
import ./blocks
import ./filing { Filing }
import ./layout { Settings }
import ./main { play }
import ./newsroom { Newsroom, filing_of, oclock, wait_until }
import ./schedule { Pin }

with scenarios, test_tabs

data AfternoonIds { bridge: Text, fair: Text }

// Bridge and Fair are in Top's two positions, and Seals is left off.
fn afternoon() -> (Newsroom, AfternoonIds) {
  room = Newsroom.with_top()
  _ = room.file("Seals", room.city)
  (fair, bridge) = (room.file("Fair", room.city), room.file("Bridge", room.city))
  wait_until(oclock(14))
  (room, AfternoonIds { bridge, fair })
}

fn headlines(tab: BrowserTab) -> List<Text> { tab.texts(css(".holder .headline")) }

fn wait_for_lead(tab: BrowserTab, headline: Str) {
  expect becomes_true(2m, () => headlines(tab).first() == headline)
}

fn is_told(tab: BrowserTab, position: Int) -> Bool {
  tab.is_visible("Top, position {position} has just changed, so nothing was pinned.")
}

test "a click that lands just after another story has taken the position pins nothing" {
  play(() => {
    (room, _) = afternoon()
    tab = room.eve.open_tab("/desk")
    due = Filing { ..filing_of("Road works", room.city), appears_at: oclock(14) + each(1m, 0m) }
    road_works = room.ann.send(Server.filing.add(due))
    logged = room.log_size()
    wait_for_lead(tab, "Road works")
    wait(150ms)
    tab.click("Pin Road works here")
    expect room.top().pins == [[], []] and room.log_size() == logged and is_told(tab, 1)

    wait(3s)
    tab.click("Pin Road works here")
    expect room.top().pins == [[Pin { story_id: road_works }], []]
  })
}

test "the first click pins a story that has been in its position for a minute" {
  play(() => {
    (room, _) = afternoon()
    tab = room.eve.open_tab("/desk")
    road_works = room.file("Road works", room.city, from: 14)
    wait(1m)
    tab.click("Pin Road works here")
    expect room.top().pins == [[Pin { story_id: road_works }], []]
  })
}

test "the first click pins on a Desk that has only just been opened" {
  play(() => {
    (room, _) = afternoon()
    tab = room.eve.open_tab("/desk")
    tab.click("Log")
    road_works = room.file("Road works", room.city, from: 14)
    if each(true, false) { tab.click("Desk") } else { tab.visit("/desk") }
    tab.click("Pin Road works here")
    expect room.top().pins == [[Pin { story_id: road_works }], []]
  })
}

// ## Any change

type Change =
  | newer_filed
  | lead_withdrawn
  | second_withdrawn
  | lead_reworded
  | block_enlarged
  | unpinned_by_her
  | left_a_preview
  | came_back

// Opens Eve's Desk and makes the change. Also returns the headlines that it showed just before.
fn desk_after(room: Newsroom, ids: AfternoonIds, change: Change) -> (BrowserTab, List<Text>) {
  if change is :unpinned_by_her { room.pin(0, ids.fair) }
  tab = room.eve.open_tab("/desk")
  if change is :left_a_preview {
    _ = room.file("Budget", room.city, from: 15)
    tab.click("Preview 3:00 PM")
  }

  wait(5s)
  before = headlines(tab)
  match change {
    :newer_filed => { _ = room.file("Road works", room.city, from: 14) }
    :lead_withdrawn => room.withdraw(ids.bridge)
    :second_withdrawn => room.withdraw(ids.fair)
    :lead_reworded => room.revise(room.eve, ids.bridge, it => { it.headline = "Bridge!" })
    :block_enlarged => {
      was = Settings { title: "Top", topic_id: none, size: 2 }
      _ = room.eve.send(Server.blocks.change(room.top().id, Edit.of(was, Settings {
        ..was,
        size: 3,
      })))
    }
    :unpinned_by_her => tab.click("Unpin Fair, with no times")
    :left_a_preview => tab.click("Now")
    :came_back => {
      tab.click("Log")
      _ = room.file("Road works", room.city, from: 14)
      tab.back()
    }
  }

  expect becomes_true(10s, () => headlines(tab) != before)
  (tab, before)
}

test "a click pins just when the story has been shown in that position for two seconds" {
  set_time_limit(5m)
  play(() => {
    (room, ids) = afternoon()
    (tab, before) = desk_after(room, ids, each(Change.all))
    after = headlines(tab)
    at = each(0..after.size)

    // The test sees a change a little after it's drawn, so it can't aim closer to two seconds.
    delay = each(0s, 1.7s, 2.1s)
    wait(delay)
    tab.click("Pin {after[at]} here")
    was_seen = delay > 2s or before.get(at) == after[at].replace("!", "")
    expect tab.texts(css(".pinned .holder .headline")) == if was_seen { [after[at]] } else { [] }
    expect room.top().pins.count(it => not it.is_empty()) == if was_seen { 1 } else { 0 }
    expect is_told(tab, at + 1) != was_seen
  })
}
