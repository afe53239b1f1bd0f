// "Pin it here" on a position whose story has just changed. Each scene begins at 2 PM.
import calls { Edit }
import test_tabs { BrowserTab, becomes_true, css }
import extra/data_table { Query }
import server/scenarios { wait }
import ./blocks
import ./desk_log
import ./filing { Filing }
import ./layout { Settings }
import ./main { play }
import ./newsroom { Newsroom, filing_of, oclock, wait_until }
import ./pins { spot }
import ./schedule { Pin }
import ./withdrawals

with scenarios, test_tabs

// `top` is the id of the only block, which has two positions. Bridge and Fair are in them, and
// Seals is left off.
data Afternoon { room: Newsroom, top: Text, bridge: Text, fair: Text }

fn Afternoon.new() -> Afternoon {
  room = Newsroom()
  (top, _) = (room.add_block("Top", none, 2), room.file("Seals", room.city))
  (fair, bridge) = (room.file("Fair", room.city), room.file("Bridge", room.city))
  wait_until(oclock(14))
  Afternoon { room, top, bridge, fair }
}

fn Afternoon.file(self, headline: Str, due: Moment) -> Text {
  @room.ann.send(Server.filing.add(Filing { ..filing_of(headline, @room.city), appears_at: due }))
}

fn Afternoon.log_size(self) -> Int { @room.eve.send(Server.desk_log.list(Query {})).total }
fn Afternoon.pins(self) -> List<List<Pin>> { copy @room.eve.send(Server.blocks.list())[0].pins }

fn headlines(tab: BrowserTab) -> List<Text> { tab.texts(css(".holder .headline")) }

fn wait_for_lead(tab: BrowserTab, headline: Str) {
  expect becomes_true(2m, () => headlines(tab).first() == headline)
}

fn is_told(tab: BrowserTab, position: Int) -> Bool {
  tab.is_visible("Top, position {position} has just changed, so nothing was pinned.")
}

test "a click that lands just after another story has taken the position pins nothing" {
  play(() => {
    day = Afternoon()
    tab = day.room.eve.open_tab("/desk")
    road_works = day.file("Road works", oclock(14) + each(1m, 0m))
    logged = day.log_size()
    wait_for_lead(tab, "Road works")
    wait(150ms)
    tab.click("Pin Road works here")
    expect day.pins() == [[], []] and day.log_size() == logged and is_told(tab, 1)

    wait(3s)
    tab.click("Pin Road works here")
    expect day.pins() == [[Pin { story_id: road_works }], []]
  })
}

test "the first click pins a story that has been in its position for a minute" {
  play(() => {
    day = Afternoon()
    tab = day.room.eve.open_tab("/desk")
    road_works = day.file("Road works", oclock(14))
    wait(1m)
    tab.click("Pin Road works here")
    expect day.pins() == [[Pin { story_id: road_works }], []]
  })
}

test "the first click pins on a Desk that has only just been opened" {
  play(() => {
    day = Afternoon()
    tab = day.room.eve.open_tab("/desk")
    tab.click("Log")
    road_works = day.file("Road works", oclock(14))
    if each(true, false) { tab.click("Desk") } else { tab.visit("/desk") }
    tab.click("Pin Road works here")
    expect day.pins() == [[Pin { story_id: road_works }], []]
  })
}

// ## Any change

type Change =
  | newer_filed
  | lead_withdrawn
  | second_withdrawn
  | lead_reworded
  | block_enlarged
  | unpinned_by_her
  | left_a_preview
  | came_back

// Opens Eve's Desk and makes the change. Also returns the headlines that it showed just before.
fn Afternoon.desk_after(self, change: Change) -> (BrowserTab, List<Text>) {
  eve = @room.eve
  if change is :unpinned_by_her { eve.send(Server.pins.pin(spot(@top, 0), @fair)) }
  tab = eve.open_tab("/desk")
  if change is :left_a_preview {
    _ = @file("Budget", oclock(15))
    tab.click("Preview 3:00 PM")
  }

  wait(5s)
  before = headlines(tab)
  match change {
    :newer_filed => { _ = @file("Road works", oclock(14)) }
    :lead_withdrawn => eve.send(Server.withdrawals.withdraw(@bridge, "Untrue"))
    :second_withdrawn => eve.send(Server.withdrawals.withdraw(@fair, "Untrue"))
    :lead_reworded => {
      was = eve.send(Server.filing.to_edit(@bridge))
      _ = eve.send(Server.filing.revise(@bridge, Edit.of(was, Filing {
        ..was,
        headline: "Bridge!",
      })))
    }
    :block_enlarged => {
      was = Settings { title: "Top", topic_id: none, size: 2 }
      _ = eve.send(Server.blocks.change(@top, Edit.of(was, Settings { ..was, size: 3 })))
    }
    :unpinned_by_her => tab.click("Unpin Fair, with no times")
    :left_a_preview => tab.click("Now")
    :came_back => {
      tab.click("Log")
      _ = @file("Road works", oclock(14))
      tab.back()
    }
  }

  expect becomes_true(10s, () => headlines(tab) != before)
  (tab, before)
}

test "a click pins just when the story has been shown in that position for two seconds" {
  set_time_limit(5m)
  play(() => {
    day = Afternoon()
    (tab, before) = day.desk_after(each(Change.all))
    after = headlines(tab)
    at = each(0..after.size)

    // The test sees a change a little after it's drawn, so it can't aim closer to two seconds.
    delay = each(0s, 1.7s, 2.1s)
    wait(delay)
    tab.click("Pin {after[at]} here")
    was_seen = delay > 2s or before.get(at) == after[at].replace("!", "")
    expect tab.texts(css(".pinned .holder .headline")) == if was_seen { [after[at]] } else { [] }
    expect day.pins().count(it => not it.is_empty()) == if was_seen { 1 } else { 0 }
    expect is_told(tab, at + 1) != was_seen
  })
}
