// What the newsroom's screens show of pins that have times, and how an editor sets them there.
import calls { Edit, Seen }
import test_tabs { BrowserTab, css, role }
import server/scenarios { wait }
import ./blocks
import ./layout { Settings }
import ./main { play }
import ./newsroom { Newsroom, hours, oclock, wait_until }
import ./night { night, night_with_morning_lead }
import ./paper { front_headlines }
import ./schedule { Pin, Times }

with scenarios, test_tabs

fn listed(tab: BrowserTab) -> List<Text> { tab.texts(css(".place .pin p")) }
fn standings(tab: BrowserTab) -> List<Text> { tab.texts(css(".place .standing")) }

const holds = "This pin holds the position."
const not_begun = "This pin hasn't begun."
const overtaken = "A pin with a later From holds the position."

test "the desk lists a position's pins in order of From, and says which holds at the time shown" {
  play(() => {
    (room, ids) = night_with_morning_lead()
    room.pin(0, ids.fair, hours(23, 25))
    tab = room.ann.open_tab("/desk")
    expect listed(tab) == [
      "Bridge, with no times. {holds}",
      "Fair, from 11:00 PM until Mar 2, 1:00 AM. {not_begun}",
      "Budget, from Mar 2, 6:00 AM. {not_begun}",
    ]
    expect tab.count(css(".place button")) == 0

    tab.click("Preview 11:00 PM")
    expect standings(tab) == [overtaken, holds, not_begun]
      and tab.texts(css(".holds a")) == ["Fair"]
    tab.click("Preview 6:00 AM")
    expect standings(tab) == [overtaken, "This pin will have ended by then.", holds]
    room.withdraw(ids.budget)
    wait(5s)
    expect standings(tab)
      == [holds, "This pin will have ended by then.", "The story has been withdrawn."]
  })
}

test "a story whose pin hasn't begun is an ordinary one, even in that position" {
  play(() => {
    (room, ids) = night()
    room.pin(1, ids.bake_sale, hours(24, 25))
    wait_until(oclock(23))
    tab = room.ann.open_tab("/desk")
    expect tab.texts(css(".place .headline")) == ["Bridge", "Bake sale"]
    expect tab.texts(css(".pinned .headline")) == ["Bridge"]
      and standings(tab) == [holds, not_begun]
    expect tab.has_text(
      css(".left-off li", showing: "Fair"),
      "with 1 pinned story and 1 newer story",
    )
  })
}

test "a pin that has ended is only listed where it explains a preview of the past" {
  play(() => {
    (room, ids) = night()
    room.pin(0, ids.fair, hours(23, 24))
    wait_until(oclock(24))
    expect room.eve.open_tab("/desk/layout").has_text(css(".block-summary"), "· 1 pinned")
    tab = room.eve.open_tab("/desk")
    expect standings(tab) == [holds]
    tab.type("Time to preview", "2027-03-01T22:30")
    expect standings(tab) == [holds]
    tab.type("Time to preview", "2027-03-01T23:30")
    expect standings(tab) == [overtaken, holds] and tab.count(css(".holds button")) == 0
  })
}

test "an editor removes any one of a position's pins" {
  play(() => {
    (room, ids) = night_with_morning_lead()
    for times in [hours(23, 24), hours(25, 26)] { room.pin(0, ids.fair, times) }
    tab = room.eve.open_tab("/desk")
    tab.click("Unpin Fair, from 11:00 PM until Mar 2, 12:00 AM")
    expect front_headlines() == ["Bridge", "Bake sale"]
    tab.click("Unpin Bridge, with no times")
    expect room.pins(0).map(it => it.times) == [hours(30, none), hours(25, 26)]
  })
}

test "the outlook warns of each pin that begins within a day, if its story won't be live then" {
  play(() => {
    (room, ids) = night_with_morning_lead()
    late = room.file("Late", room.city, from: 50, until: 60)
    for times in [hours(46, 51), hours(52, none)] { room.pin(1, late, times) }
    room.pin(0, room.file("Later", room.city, from: 50, until: 60), hours(47, none))
    room.pin(1, ids.fair, hours(23, 24))
    room.pin(1, ids.bake_sale, hours(26, none))
    tab = room.ann.open_tab("/desk/outlook")
    too_late = "Late is pinned to Top, position 2 from Mar 2, 10:00 PM, but can't appear before Mar 3, 2:00 AM."
    expect tab.texts(css(".unready-pins div")) == [too_late]

    room.revise(room.ann, ids.budget, it => { it.appears_at = oclock(31) })
    room.withdraw(ids.fair)
    room.revise(room.eve, ids.bake_sale, it => { it.expires_at = oclock(26) })
    wait(5s)
    expect tab.texts(css(".unready-pins div")) == [
      "Fair is pinned to Top, position 2 from 11:00 PM, but has been withdrawn.",
      "Bake sale is pinned to Top, position 2 from Mar 2, 2:00 AM, but its run ends at Mar 2, 2:00 AM.",
      "Budget is pinned to Top, position 1 from Mar 2, 6:00 AM, but can't appear before Mar 2, 7:00 AM.",
      too_late,
    ]

    tab.close()
    wait_until(oclock(23))
    expect room.ann.open_tab("/desk/outlook").texts(css(".unready-pins strong"))
      == ["Bake sale", "Budget", "Late", "Later"]
  })
}

// ## The dialog

fn choose(tab: BrowserTab, headline: Str, position: Int) {
  tab.click("More for Top, position {position}")
  tab.click("Choose a story to pin…")
  tab.type("Find a story", headline)
  tab.press("enter")
}

fn typed(tab: BrowserTab) -> (Text, Text) { (tab.value("From"), tab.value("Until")) }
fn is_open(tab: BrowserTab) -> Bool { tab.count(css("dialog form")) == 1 }

test "From begins as the later of the previewed time and the story's, if that's still to come" {
  play(() => {
    (room, _) = night()
    tab = room.eve.open_tab("/desk")
    starts: List<(Text, Text, Text)> = [
      ("", "Budget", "2027-03-02T06:00"),
      ("", "Fair", ""),
      ("2027-03-02T08:00", "Budget", "2027-03-02T08:00"),
      ("2027-03-02T02:00", "Budget", "2027-03-02T06:00"),
      ("2027-03-02T02:00", "Fair", "2027-03-02T02:00"),
      ("2027-03-01T21:00", "Fair", ""),
      ("2027-03-01T21:00", "Budget", "2027-03-02T06:00"),
    ]

    for (previewed, headline, from) in starts {
      if previewed != "" { tab.type("Time to preview", previewed) }
      choose(tab, headline, 1)
      expect typed(tab) == (from, "")
      tab.type("Until", "2027-03-02T12:00")
      tab.click("Cancel")
    }

    expect room.pins(0).size == 1
  })
}

test "an editor sets the morning's lead from the list of stories that were left off" {
  play(() => {
    (room, ids) = night()
    tab = room.eve.open_tab("/desk")
    tab.click("Pin Budget")
    tab.click(role(:menuitem, name: "Top"))
    tab.click("Position 1…")
    expect tab.texts(css("dialog h2")) == ["Pin “Budget” to Top, position 1"]
    expect tab.texts(css("dialog .pin p")) == ["Bridge, with no times. {holds}"]
    tab.click("Save pin")
    expect not is_open(tab) and room.pins(0).map(it => it.times) == [Times {}, hours(30, none)]

    // Her own change doesn't stop her next one, once she has had time to see it.
    tab.click("Unpin Bridge, with no times")
    wait(2s)
    tab.click("Pin Bake sale here")
    expect room.pins(0).map(it => copy it.story_id) == [ids.budget, ids.bake_sale]
  })
}

test "one click pins a story where it stands now, but in a preview it offers the times" {
  play(() => {
    (room, ids) = night()
    tab = room.eve.open_tab("/desk")
    tab.click("Preview 8:00 AM")
    tab.click("Pin Budget here")
    expect typed(tab) == ("2027-03-02T08:00", "") and tab.is_visible("This position has no pins.")
    tab.type("Until", "2027-03-02T09:00")
    tab.click("Save pin")
    tab.click("Now")
    wait(2s)
    tab.click("Pin Bake sale here")
    expect not is_open(tab)
      and room.pins(1)
        == [Pin { story_id: ids.budget, times: hours(32, 33) }, Pin { story_id: ids.bake_sale }]
  })
}

test "a refusal gives its reason, and the form keeps what was typed" {
  play(() => {
    (room, _) = night_with_morning_lead()
    tab = room.eve.open_tab("/desk")
    choose(tab, "Bridge", 2)
    tab.type("From", "2027-03-02T06:00")
    tab.type("Until", "2027-03-02T06:00")
    tab.click("Save pin")
    expect tab.texts(css(".field-error")) == ["Until has to be after From."]
    tab.type("Until", "2027-03-02T09:00")
    tab.click("Save pin")
    wait(5s)
    expect tab.texts(css(".form-error"))
      == ["That would overlap this story's pin in Top, position 1."]
    expect typed(tab) == ("2027-03-02T06:00", "2027-03-02T09:00") and room.pins(1) == []
  })
}

test "a seventh pin is accepted from the same form once another has ended" {
  play(() => {
    (room, ids) = night_with_morning_lead()
    for from in 23..27 { room.pin(0, ids.fair, hours(from, from + 1)) }
    wait_until(oclock(24) - 20s)
    tab = room.eve.open_tab("/desk")
    choose(tab, "Fair", 1)
    tab.type("From", "2027-03-02T03:00")
    tab.click("Save pin")
    expect tab.has_text(css("dialog"), "at most 6 pins") and tab.count(css("dialog .pin")) == 6
    wait(30s)
    expect tab.count(css("dialog .pin")) == 5
    tab.click("Save pin")
    expect not is_open(tab) and room.pins(0)[5].times == hours(27, none)
  })
}

test "an editor moves a From that's still to come, and sets and clears a running pin's Until" {
  play(() => {
    (room, ids) = night_with_morning_lead()
    tab = room.eve.open_tab("/desk")
    tab.click("Change the times of Budget, from Mar 2, 6:00 AM")
    expect typed(tab) == ("2027-03-02T06:00", "")
    tab.type("From", "2027-03-02T07:00")
    tab.click("Save pin")

    tab.click("Change the times of Bridge, with no times")
    expect tab.is_disabled("From")
    tab.type("Until", "2027-03-02T07:00")
    tab.click("Save pin")
    expect room.pins(0).map(it => it.times) == [hours(31, none), hours(none, 31)]

    tab.click("Change the times of Bridge, until Mar 2, 7:00 AM")
    tab.type("Until", "")
    tab.click("Save pin")
    expect room.pins(0)[1] == Pin { story_id: ids.bridge }
  })
}

test "a save is stopped if the pins have changed since the form showed them" {
  play(() => {
    (room, ids) = night_with_morning_lead()
    tab = room.eve.open_tab("/desk")
    tab.click("Change the times of Budget, from Mar 2, 6:00 AM")
    tab.type("From", "2027-03-02T07:00")
    is_on_its_way = each(true, false)
    if is_on_its_way {
      tab.set_network(:late_request(5s), only: "/_calls/pins/retime")
      tab.click("Save pin")
    }

    room.retime(0, ids.budget, hours(30, none), hours(30, 36))
    wait(10s)
    if not is_on_its_way { tab.click("Save pin") }
    why = if is_on_its_way { "Another editor has just changed" } else { "while you were editing" }
    expect tab.has_text(css("dialog"), why) and room.pins(0)[1].times == hours(30, 36)
    expect typed(tab) == ("2027-03-02T07:00", "2027-03-02T12:00")

    tab.click("Save pin")
    wait(10s)
    expect room.pins(0)[1].times == hours(31, 36)
  })
}

test "a new pin doesn't replace one that was made while its form was open" {
  play(() => {
    (room, ids) = night()
    tab = room.eve.open_tab("/desk")
    choose(tab, "Fair", 1)
    tab.type("Until", "2027-03-02T01:00")
    room.pin(0, ids.bake_sale)
    wait(5s)
    tab.click("Save pin")
    expect tab.count(css(".form-error")) == 1 and front_headlines()[0] == "Bake sale"
    expect typed(tab) == ("", "2027-03-02T01:00")
      and tab.texts(css("dialog .pin a")) == ["Bake sale"]
    tab.click("Save pin")
    expect front_headlines()[0] == "Fair"
  })
}

test "the form stays if its block is removed, and says so" {
  play(() => {
    (room, _) = night()
    tab = room.eve.open_tab("/desk")
    choose(tab, "Budget", 1)
    room.eve.send(Server.blocks.remove(Seen.of(room.top())))
    wait(5s)
    tab.click("Save pin")
    expect tab.texts(css(".form-error")) == ["Another editor has removed that block."]
  })
}

test "a From that's half typed isn't taken for a blank one, which would act at once" {
  play(() => {
    (room, _) = night()
    tab = room.eve.open_tab("/desk")
    choose(tab, "Fair", 1)
    for key in ["0", "3", "0", "2"] { tab.press(key) }
    tab.click("Save pin")
    expect is_open(tab) and front_headlines()[0] == "Bridge"
  })
}

test "pins that are thousands of years off are listed like any other" {
  play(() => {
    (room, _) = night()
    far = room.file("Comet", room.city, from: 22, until: 60_000_000)
    for from in [50_000_000, 50_000_001] { room.pin(1, far, hours(from, from + 1)) }
    expect standings(room.eve.open_tab("/desk")) == [holds, not_begun, not_begun]
  })
}

// ## A position's name

fn change_top(room: Newsroom, settings: Settings) {
  top = room.top()
  _ = room.eve.send(Server.blocks.change(top.id, Edit.of(top.settings, settings)))
}

test "every screen names a position by its block's present title, but the log keeps the old one" {
  play(() => {
    room = Newsroom.at(14)
    bridge = room.file("Bridge", room.city, until: 38)
    change_top(room, Settings { title: "Top", size: 12 })
    room.pin(11, bridge)
    room.pin(11, room.file("Budget", room.city, from: 30, until: 38), hours(29, none))
    change_top(room, Settings { title: "Lead", size: 12 })

    tab = room.eve.open_tab("/desk/stories/{bridge}")
    expect tab.texts(css(".reason")) == ["On the page Pinned to Lead, position 12."]
    tab.click("Outlook")
    expect tab.has_text(css(".unready-pins"), "Budget is pinned to Lead, position 12 from")
    tab.click("Desk")
    tab.click("More for Lead, position 12")
    tab.click("Choose a story to pin…")
    expect tab.texts(css("dialog h2")) == ["Pin to Lead, position 12"]
    tab.type("Find a story", "Budget")
    tab.press("enter")
    expect tab.texts(css("dialog h2")) == ["Pin “Budget” to Lead, position 12"]

    expect room.refusal(() => room.pin(0, bridge, hours(15, none))).message
      == "That would overlap this story's pin in Lead, position 12."
    expect room.log().count(line => line.1 == "Pinned to Top, position 12") == 2
  })
}
