// What the newsroom's screens show of pins that have times, and how an editor sets them there.
import test_tabs { BrowserTab, css }
import server/scenarios { wait }
import ./main { play }
import ./newsroom { oclock }
import ./night { Night, hours, wait_until }
import ./paper { front_headlines }

with scenarios, test_tabs

fn listed(tab: BrowserTab) -> List<Text> { tab.texts(css(".place .pin p")) }
fn standings(tab: BrowserTab) -> List<Text> { tab.texts(css(".place .standing")) }

const holds = "This pin holds the position."
const not_begun = "This pin hasn't begun."
const overtaken = "A pin with a later From holds the position."

test "the desk lists a position's pins in order of From, and says which holds at the time shown" {
  play(() => {
    night = Night.with_morning_lead()
    night.pin(0, night.fair, hours(23, 25))
    tab = night.room.ann.open_tab("/desk")
    expect listed(tab) == [
      "Bridge, with no times. {holds}",
      "Fair, from 11:00 PM until Mar 2, 1:00 AM. {not_begun}",
      "Budget, from Mar 2, 6:00 AM. {not_begun}",
    ]
    expect tab.count(css(".place button")) == 0

    tab.click("Preview 11:00 PM")
    expect standings(tab) == [overtaken, holds, not_begun]
      and tab.texts(css(".holds a")) == ["Fair"]
    tab.click("Preview 6:00 AM")
    expect standings(tab) == [overtaken, "This pin will have ended by then.", holds]
    night.withdraw(night.budget)
    wait(5s)
    expect standings(tab)
      == [holds, "This pin will have ended by then.", "The story has been withdrawn."]
  })
}

test "a story whose pin hasn't begun is an ordinary one, even in that position" {
  play(() => {
    night = Night()
    night.pin(1, night.bake_sale, hours(24, 25))
    wait_until(oclock(23))
    tab = night.room.ann.open_tab("/desk")
    expect tab.texts(css(".place .headline")) == ["Bridge", "Bake sale"]
    expect tab.texts(css(".pinned .headline")) == ["Bridge"]
      and standings(tab) == [holds, not_begun]
    expect tab.has_text(
      css(".left-off li", showing: "Fair"),
      "with 1 pinned story and 1 newer story",
    )
  })
}

test "a pin that has ended is only listed where it explains a preview of the past" {
  play(() => {
    night = Night()
    night.pin(0, night.fair, hours(23, 24))
    wait_until(oclock(24))
    expect night.room.eve.open_tab("/desk/layout").has_text(css(".block-summary"), "· 1 pinned")
    tab = night.room.eve.open_tab("/desk")
    expect standings(tab) == [holds]
    tab.type("Time to preview", "2027-03-01T22:30")
    expect standings(tab) == [holds]
    tab.type("Time to preview", "2027-03-01T23:30")
    expect standings(tab) == [overtaken, holds] and tab.count(css(".holds button")) == 0
  })
}

test "an editor removes any one of a position's pins" {
  play(() => {
    night = Night.with_morning_lead()
    for times in [hours(23, 24), hours(25, 26)] { night.pin(0, night.fair, times) }
    tab = night.room.eve.open_tab("/desk")
    tab.click("Unpin Fair, from 11:00 PM until Mar 2, 12:00 AM")
    expect front_headlines() == ["Bridge", "Bake sale"]
    tab.click("Unpin Bridge, with no times")
    expect night.pins(0).map(it => it.times) == [hours(30, none), hours(25, 26)]
  })
}
