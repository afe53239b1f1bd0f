// How the story forms keep an embargo from being broken by mistake. Each scene begins at 2 PM.
import test_tabs { BrowserTab, css }
import tzdata
import extra/data_table { Query }
import server/scenarios { anonymous, wait }
import ./account { sign_in_by_form }
import ./main { play }
import ./newsroom { Newsroom, edit_form, oclock, start_field, tab_in, wait_until }
import ./paper { front_headlines }
import ./stories

with scenarios, test_tabs

fn new_story(room: Newsroom) -> BrowserTab {
  tab = room.ann.open_tab("/desk/stories/new")
  fill_in(tab)
  tab
}

fn fill_in(tab: BrowserTab) {
  tab.type("Headline", "Verdict")
  tab.type("Story", "Guilty.")
  tab.type("Topic", "City")
}

fn save(tab: BrowserTab) { tab.click(css("main form .primary")) }
fn is_asking(tab: BrowserTab) -> Bool { tab.count(css("dialog.confirm")) == 1 }

fn is_asking_about(tab: BrowserTab, typed: Str) -> Bool {
  tab.is_visible("{typed} has passed")
    and tab.has_text(css("dialog.confirm"), "readers will get the story at once")
}

fn runs(room: Newsroom) -> List<(Moment, Moment)> {
  room.eve.send(Server.stories.list(Query {})).rows.map(it => (it.appears_at, it.expires_at))
}

fn readers_have_a_story(room: Newsroom) -> Bool {
  room.eve.send(Server.stories.list(Query {})).rows.any(it => room.is_readable(it.id))
}

// ## A slip in the date

test "a new story whose typed time is well past isn't filed until its writer agrees" {
  play(() => {
    room = Newsroom.at(14)
    (tab, logged) = (new_story(room), room.log_size())
    tab.type(start_field, "2027-03-01T06:00")
    tab.press_in(start_field, "enter")
    expect is_asking_about(tab, "Mar 1, 2027, 6:00 AM")
    tab.click("Go back")
    expect runs(room) == [] and room.log_size() == logged
    expect (tab.value("Story"), tab.value(start_field)) == ("Guilty.", "2027-03-01T06:00")

    tab.click("1 day")
    expect tab.texts(css("[aria-pressed=true]")) == ["1 day"]
    if each(false, true) { tab.reload() }
    save(tab)
    expect is_asking_about(tab, "Mar 1, 2027, 6:00 AM")
    tab.set_network(each(:ok, :lost_reply(1)))
    tab.click("Publish it now")
    wait(40s)
    expect runs(room) == [(oclock(14), oclock(38))] and readers_have_a_story(room)
    tab.visit("/desk/stories/new")
    expect not tab.screen().contains("Guilty.")
  })
}

test "a scheduled story stays so unless whoever moves it into the past agrees" {
  play(() => {
    room = Newsroom.at(14)
    anns = new_story(room)
    anns.type(start_field, "2027-03-02T06:00")
    save(anns)
    expect not is_asking(anns) and runs(room) == [(oclock(30), oclock(38))]

    (tab, logged) = (each(room.ann, room.eve).open_tab("{anns.address()}/edit"), room.log_size())
    tab.type(start_field, "2027-03-01T06:00")
    save(tab)
    expect is_asking_about(tab, "Mar 1, 2027, 6:00 AM")
    tab.press(each("escape", "enter"))
    expect not is_asking(tab) and runs(room) == [(oclock(30), oclock(38))]
    expect room.log_size() == logged and tab.value(start_field) == "2027-03-01T06:00"

    save(tab)
    tab.click("Publish it now")
    expect runs(room) == [(oclock(14), oclock(38))] and readers_have_a_story(room)
  })
}

test "no part of an edit is saved or logged until its writer agrees to its time" {
  play(() => {
    room = Newsroom.at(14)
    id = room.file("Lottery", room.city, from: 30, until: 38)
    (tab, was, logged) = (edit_form(room.ann, id), room.saved(id), room.log_size())
    tab.type("Headline", "Lottery numbers")
    tab.type("Topic", "Sport")
    tab.click("Topic page only")
    tab.type(start_field, "2027-03-01T06:00")
    save(tab)
    expect is_asking_about(tab, "Mar 1, 2027, 6:00 AM")
    expect not room.is_readable(id) and room.saved(id) == was and room.log_size() == logged

    tab.click("Publish it now")
    expect room.is_readable(id) and front_headlines() == []
    expect room.log()[..2].map(line => copy line.1)
      == ["Ticked “Topic page only”", "Changed the words and the topic and the times"]
  })
}

test "nobody is asked about a withdrawn story, which readers still can't open" {
  play(() => {
    room = Newsroom.at(14)
    id = room.file("Verdict", room.city, from: 30, until: 38)
    room.withdraw(id)
    tab = edit_form(room.eve, id)
    tab.type(start_field, "2027-03-01T06:00")
    save(tab)
    expect not is_asking(tab) and runs(room) == [(oclock(14), oclock(38))]
    expect tab.texts(css(".facts dd"))[0] == "Withdrawn" and not room.is_readable(id)
    room.restore(id)
    expect room.is_readable(id)
  })
}

test "agreeing doesn't save over an edit that a colleague made while the question was open" {
  play(() => {
    room = Newsroom.at(14)
    id = room.file("Verdict", room.city, from: 30)
    (anns, eves) = (edit_form(room.ann, id), edit_form(room.eve, id))
    anns.type("Story", "Guilty.")
    anns.type(start_field, "2027-03-01T06:00")
    save(anns)
    eves.type("Story", "Not guilty.")
    save(eves)
    wait(3s)
    anns.click("Publish it now")
    expect anns.is_visible("Not guilty.") and not readers_have_a_story(room)

    anns.click("Use theirs")
    save(anns)
    anns.click("Publish it now")
    expect anonymous().post_call(Server.paper.full_story(id)).contains("Not guilty.")
  })
}

test "nobody is asked about a time that has only just passed" {
  play(() => {
    room = Newsroom.at(14)
    tab = new_story(room)
    tab.type(start_field, "2027-03-01T13:55")
    save(tab)
    expect runs(room) == [(oclock(14), oclock(38))]
  })
}

test "nobody is asked about a time that the form suggested, however long they write" {
  play(() => {
    room = Newsroom.at(14)
    tab = new_story(room)
    wait(1h)
    is_counted = each(false, true)
    if is_counted { tab.click("1 day") }
    expect tab.value(start_field)
      == if is_counted { "2027-03-01T15:00" } else { "2027-03-01T14:00" }
    wait(2h)
    save(tab)
    expect runs(room) == [(oclock(17), oclock(if is_counted { 39 } else { 38 }))]
  })
}

test "once \"Run for\" has moved the suggestion on, the first is asked about only if it's typed" {
  play(() => {
    room = Newsroom.at(14)
    tab = new_story(room)
    tab.reload()
    wait(20m)
    tab.click("1 day")
    is_typed = each(true, false)
    if is_typed {
      tab.type(start_field, "2027-03-01T14:00")
    } else {
      tab.click("Discard")
      tab.click("Discard them all")
    }

    fill_in(tab)
    expect tab.value(start_field) == "2027-03-01T14:00"
    save(tab)
    expect is_asking(tab) == is_typed and readers_have_a_story(room) != is_typed
  })
}

test "nobody is asked about a story that readers already have" {
  play(() => {
    room = Newsroom()
    id = room.file("Flod", room.city, from: 11)
    wait_until(oclock(14))
    anns = edit_form(room.ann, id)
    anns.type("Headline", "Flood")
    save(anns)
    expect room.saved(id).headline == "Flood"

    eves = edit_form(room.eve, id)
    eves.type(start_field, "2027-03-01T12:00")
    save(eves)
    expect runs(room) == [(oclock(12), oclock(48))]
  })
}

test "a time that would be refused anyway gets its reason, and no question" {
  play(() => {
    room = Newsroom.at(14)
    tab = new_story(room)
    tab.type(start_field, "2027-03-01T06:00")
    tab.type("Expires", "2027-03-01T12:00")
    save(tab)
    expect not is_asking(tab)
      and tab.texts(css(".field-error")) == ["That time has already passed."]
  })
}

type Before = unfiled | scheduled | live | expired | withdrawn

// Types a time that's this many minutes before 2 PM, or after it if that's negative.
type MinutesAgo = Int where -30 <= it <= 30

// This goes by what readers can open before and after, and not by the story's times.
test "the form asks just when a typed time that's well past would give readers the story" (
  before: Before,
  ago: MinutesAgo,
  presses_run_for: Bool,
  dawdles: Bool,
) {
  set_time_limit(5m)
  play(() => {
    room = Newsroom()
    id: Text? = match before {
      :unfiled => none
      :scheduled => room.file("Verdict", room.city, from: 30)
      :live | :withdrawn => room.file("Verdict", room.city)
      :expired => room.file("Verdict", room.city, until: 10)
    }

    if before is :withdrawn and id is some(filed) { room.withdraw(filed) }

    wait_until(oclock(14))
    tab = if id is some(filed) { edit_form(room.eve, filed) } else { new_story(room) }
    typed = oclock(14) - 1m * ago
    tab.type(start_field, "{typed}".first_bytes(16))
    if presses_run_for { tab.click("1 day") }
    if dawdles { wait(25m) }

    // A new story's form suggests 2 PM.
    is_well_past = typed < Clock.now() - 10m and (id is not none or ago != 0)
    (had_it, was, logged) = (readers_have_a_story(room), runs(room), room.log_size())
    save(tab)
    is_asked = is_asking(tab)
    if is_asked {
      expect runs(room) == was and room.log_size() == logged
      tab.click("Publish it now")
    }

    expect is_asked == (is_well_past and not had_it and readers_have_a_story(room))
    if readers_have_a_story(room) { expect typed <= Clock.now() }
  })
}

// ## Drafts that travel

// Has Ann open a new story's form, or a scheduled one's.
fn form_in(zone: Str, room: Newsroom, is_new: Bool) -> BrowserTab {
  path = if is_new { "new" } else { "{room.file("Verdict", room.city, from: 40)}/edit" }
  tab = tab_in(zone, "/desk/stories/{path}")
  sign_in_by_form(tab, "Ann", "a-password")
  fill_in(tab)
  tab
}

fn restored_in(zone: Str, tab: BrowserTab, after: Duration) -> BrowserTab {
  path = tab.address()
  tab.close()
  wait(after)
  restored = tab_in(zone, path)
  if restored.is_visible("Continue here") { restored.click("Continue here") }
  restored
}

fn fields(tab: BrowserTab) -> (Text, Text) { (tab.value(start_field), tab.value("Expires")) }

// New York is five hours behind London, which is on UTC.
test "a draft that's restored in another zone shows its times by that zone's clock" {
  play(() => {
    room = Newsroom.at(14)
    first = form_in("America/New_York", room, is_new: each(true, false))
    first.type(start_field, "2027-03-01T18:00")
    first.type("Expires", "2027-03-02T21:00")
    if each(true, false) {
      tab = restored_in("America/Chicago", first, 5m)
      expect fields(tab) == ("2027-03-01T17:00", "2027-03-02T20:00")
      save(tab)
      expect runs(room) == [(oclock(23), oclock(50))]
    } else {
      tab = restored_in("Europe/London", first, 5m)
      expect fields(tab) == ("2027-03-01T23:00", "2027-03-03T02:00")
      tab.type(start_field, tab.value(start_field).replace(":00", ":30"))
      save(tab)
      expect runs(room) == [(oclock(23) + 30m, oclock(50))]
    }
  })
}

test "a time that the clocks skip is shown as the one that will be saved" {
  play(() => {
    room = Newsroom.at(14)
    tab = form_in("America/New_York", room, is_new: true)
    tab.type(start_field, "2027-03-14T02:30")
    expect tab.value(start_field) == "2027-03-14T02:30"  // She may be on her way to 2:30 PM.
    tab.click("6 hours")
    expect fields(tab) == ("2027-03-14T03:30", "2027-03-14T09:30")
  })
}

table Zone  | id: Str {
  new_york  | "America/New_York"
  chicago   | "America/Chicago"
  london    | "Europe/London"
  kathmandu | "Asia/Kathmandu"
  auckland  | "Pacific/Auckland"
}

// These take in the days when each zone's clocks change.
type DaysAhead = Int where 2 <= it <= 40
type Minute = Int where 0 <= it < 24 * 60

fn on_the_clock(zone: Zone, at: Moment) -> Text {
  local = (tzdata.load(zone.id) else panic("no such zone")).to_local(at)
  "{local.date}T{local.time}".first_bytes(16)
}

test "wherever a draft has been, the times that are saved are the ones that its fields showed" (
  typed_in: Zone,
  journey: (Zone, Zone?),
  when: (DaysAhead, Minute),
  is_new: Bool,
  presses_run_for: Bool,
  is_quick: Bool,
) {
  set_time_limit(5m)
  play(() => {
    room = Newsroom.at(14)
    var tab = form_in(typed_in.id, room, is_new)
    start = oclock(24 * when.0) + 1m * when.1
    tab.type(start_field, on_the_clock(typed_in, start))
    tab.type("Expires", on_the_clock(typed_in, start + 30h))
    if presses_run_for { tab.click("1 day") }

    // A new story's draft comes back by itself in the same minute, and later at "Continue here".
    for zone in [some(journey.0), journey.1] {
      if zone is some(next) {
        tab = restored_in(next.id, tab, if is_quick { 1s } else { 1m })
      }
    }

    (shown, here) = (fields(tab), journey.1 else journey.0)
    save(tab)
    [(appears_at, expires_at)] = runs(room) else panic("there should be one")
    expect shown == (on_the_clock(here, appears_at), on_the_clock(here, expires_at))
    expect on_the_clock(typed_in, appears_at) == on_the_clock(typed_in, start)
  })
}
