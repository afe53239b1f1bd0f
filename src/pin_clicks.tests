// "Pin it here" on a position whose story has just changed. Each scene begins at 2 PM.
import test_tabs { BrowserTab, becomes_true, css }
import extra/data_table { Query }
import server/scenarios { wait }
import ./blocks
import ./desk_log
import ./filing { Filing }
import ./main { play }
import ./newsroom { Newsroom, filing_of, oclock }
import ./night { wait_until }
import ./schedule { Pin }

with scenarios, test_tabs

// `top` is the id of the only block, which has two positions. Bridge and Fair are in them, and
// Seals is left off.
data Afternoon { room: Newsroom, top: Text, bridge: Text, fair: Text }

fn Afternoon.new() -> Afternoon {
  room = Newsroom()
  (top, _) = (room.add_block("Top", none, 2), room.file("Seals", room.city))
  (fair, bridge) = (room.file("Fair", room.city), room.file("Bridge", room.city))
  wait_until(oclock(14))
  Afternoon { room, top, bridge, fair }
}

fn Afternoon.file(self, headline: Str, due: Moment) -> Text {
  @room.ann.send(Server.filing.add(Filing { ..filing_of(headline, @room.city), appears_at: due }))
}

fn Afternoon.log_size(self) -> Int { @room.eve.send(Server.desk_log.list(Query {})).total }
fn Afternoon.pins(self) -> List<List<Pin>> { copy @room.eve.send(Server.blocks.list())[0].pins }

fn headlines(tab: BrowserTab) -> List<Text> { tab.texts(css(".holder .headline")) }

fn wait_for_lead(tab: BrowserTab, headline: Str) {
  expect becomes_true(2m, () => headlines(tab).first() == headline)
}

fn is_told(tab: BrowserTab, position: Int) -> Bool {
  tab.is_visible("Top, position {position} has just changed, so nothing was pinned.")
}

test "a click that lands just after another story has taken the position pins nothing" {
  play(() => {
    day = Afternoon()
    tab = day.room.eve.open_tab("/desk")
    road_works = day.file("Road works", oclock(14) + each(1m, 0m))
    logged = day.log_size()
    wait_for_lead(tab, "Road works")
    wait(150ms)
    tab.click("Pin Road works here")
    expect day.pins() == [[], []] and day.log_size() == logged and is_told(tab, 1)

    wait(3s)
    tab.click("Pin Road works here")
    expect day.pins() == [[Pin { story_id: road_works }], []]
  })
}

test "the first click pins a story that has been in its position for a minute" {
  play(() => {
    day = Afternoon()
    tab = day.room.eve.open_tab("/desk")
    road_works = day.file("Road works", oclock(14))
    wait(1m)
    tab.click("Pin Road works here")
    expect day.pins() == [[Pin { story_id: road_works }], []]
  })
}

test "the first click pins on a Desk that has only just been opened" {
  play(() => {
    day = Afternoon()
    tab = day.room.eve.open_tab("/desk")
    tab.click("Log")
    road_works = day.file("Road works", oclock(14))
    if each(true, false) { tab.click("Desk") } else { tab.visit("/desk") }
    tab.click("Pin Road works here")
    expect day.pins() == [[Pin { story_id: road_works }], []]
  })
}
