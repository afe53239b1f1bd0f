// The "Topic page only" box. Each scene begins at 10 PM.
import tasks
import test_tabs { becomes_true, css, open_tab }
import server/scenarios { TestClient, anonymous, kill, start, wait }
import ./account { joined }
import ./desk
import ./filing { Filing }
import ./main { play }
import ./newsroom { Newsroom, edit_form, filing_of, hours, oclock, wait_until }
import ./paper { front_headlines }
import ./pins
import ./withdrawals

with scenarios, test_tabs

const box = "Topic page only"
const ticked = "Ticked “Topic page only”"
const cleared = "Cleared “Topic page only”"

data EveningIds { bridge: Text, budget: Text, fair: Text, road_works: Text }

// Top has Road works and Fair, and Town has Budget. All four stories expire at 8 PM tomorrow.
fn evening() -> (Newsroom, EveningIds) {
  room = Newsroom.with_top()
  _ = room.add_block("Town", room.city, 1)
  ids = EveningIds {
    bridge: room.file("Bridge", room.city, from: 18, until: 44),
    budget: room.file("Budget", room.city, from: 19, until: 44),
    fair: room.file("Fair", room.city, from: 20, until: 44),
    road_works: room.file("Road works", room.city, from: 21, until: 44),
  }

  wait_until(oclock(22))
  (room, ids)
}

fn set_box(room: Newsroom, who: TestClient, id: Str, is_ticked: Bool) {
  room.revise(who, id, it => { it.is_topic_only = is_ticked })
}

fn tick(room: Newsroom, id: Str) { set_box(room, room.ann, id, true) }

// The headlines in a preview, from the top down, with a dash for an empty position.
fn page_at(room: Newsroom, at: Moment) -> List<Text> {
  blocks = room.ann.send(Server.desk.preview(at)).blocks
  blocks.flat_map(block => block.places.map(place => place.story?.headline else "-"))
}

// The reason on a story's own screen, for the page as it is now.
fn reason_for(room: Newsroom, id: Str) -> Text {
  tab = room.ann.open_tab("/desk/stories/{id}")
  [label] = tab.texts(css(".reason .badge")) else panic("there should be one")
  tab.close()
  label
}

test "a ticked story leaves the front page at once, and stays on its topic's page" {
  play(() => {
    (room, ids) = evening()
    (reader, tab) = (open_tab("/"), edit_form(room.ann, ids.road_works))
    expect reader.texts(css("h3")) == ["Road works", "Fair", "Budget"] and not tab.is_checked(box)
    tab.click(box)
    tab.click("Save")
    expect becomes_true(3s, () => reader.texts(css("h3")) == ["Fair", "Budget", "Bridge"])
    expect reader.texts(css("[aria-label=Town] h3")) == ["Bridge"]
    expect page_at(room, oclock(21) + 30m) == ["Fair", "Budget", "Bridge"]

    reader.click("City")
    expect reader.texts(css("h3")) == ["Road works", "Fair", "Budget", "Bridge"]
    reader.click("Road works")
    expect reader.texts(css(".byline")) == ["By Ann · Mar 1, 2027, 9:00 PM"]

    reason = "Topic page only Readers get it by its link, and under City."
    expect tab.texts(css(".reason")) == [reason]
    tab.click("Desk")
    expect tab.texts(css(".left-off .headline")) == ["Road works"]
    expect tab.texts(css(".reason")) == [reason]
    tab.click("Log")
    expect tab.texts(css("td"))[..4] == ["Mar 1, 2027, 10:00 PM", "Ann", ticked, "Road works"]

    kill()
    start([])
    expect front_headlines() == ["Fair", "Budget", "Bridge"]
  })
}

test "an editor may clear the box and a colleague may not, and the times stay the writer's" {
  play(() => {
    (room, ids) = evening()
    (id, bo) = (ids.road_works, joined("Bo"))
    tick(room, id)
    expect set_box(room, bo, id, false) fails e and e.kind is :forbidden
    expect front_headlines() == ["Fair", "Budget", "Bridge"]

    wait_until(oclock(23))
    tab = edit_form(room.eve, id)
    expect tab.is_checked(box)
    tab.click(box)
    tab.click("Save")
    expect room.history(id) == [("Eve", cleared), ("Ann", ticked), ("Ann", "Filed the story")]
    expect front_headlines() == ["Road works", "Fair", "Budget"]
    story = anonymous().send(Server.paper.full_story(id))
    expect story.teaser.appears_at == oclock(21) and story.updated_at is none
    room.revise(room.ann, id, it => { it.expires_at = oclock(40) })
  })
}

test "a writer may clear an editor's tick, and an edit's other changes are logged beside it" {
  play(() => {
    (room, ids) = evening()
    set_box(room, room.eve, ids.fair, true)
    room.revise(room.ann, ids.fair, it => {
      it.headline = "Fair opens"
      it.is_topic_only = false
    })

    expect front_headlines() == ["Road works", "Fair opens", "Budget"]
    expect room.history(ids.fair)[..3]
      == [("Ann", cleared), ("Ann", "Changed the words"), ("Eve", ticked)]
  })
}

fn file_lottery(room: Newsroom) -> Text {
  filing = Filing { ..filing_of("Lottery", room.city, from: 24, until: 30), is_topic_only: true }
  room.ann.send(Server.filing.add(filing))
}

test "a story is filed with the box ticked, and the next one's begins clear" {
  play(() => {
    (room, _) = evening()
    tab = room.ann.open_tab("/desk/stories/new")
    expect not tab.is_checked(box)
    for field in ["Headline", "Story"] { tab.type(field, "Lottery") }
    tab.type("Topic", "City")
    tab.click(box)
    tab.reload()
    expect tab.is_checked(box)
    tab.click("File story")
    expect tab.texts(css(".reason .badge")) == [box]
    by_ann = "Ann · Mar 1, 2027, 10:00 PM"
    expect tab.texts(css(".history li")) == ["{ticked} {by_ann}", "Filed the story {by_ann}"]

    tab.click("Desk")
    tab.click("File a story")
    expect not tab.is_checked(box)
  })
}

test "a ticked story that runs overnight can be read for just its run, and never moves the page" {
  play(() => {
    (room, ids) = evening()
    lottery = file_lottery(room)
    night: List<(Moment, Text)> = [
      (oclock(24) - 1m, "Too early"),
      (oclock(24), box),
      (oclock(30) - 1m, box),
      (oclock(30), "Expired"),
    ]

    for (at, reason) in night {
      wait_until(at)
      expect front_headlines() == ["Road works", "Fair", "Budget"]
      expect reason_for(room, lottery) == reason and room.is_readable(lottery) == (reason == box)
    }

    tab = room.ann.open_tab("/desk/stories/{ids.bridge}?at={oclock(25)}")
    expect tab.texts(css(".reason")) == ["No room Top and Town are full, with 3 newer stories."]
  })
}

test "the outlook fills the blocks without a ticked story, and doesn't say that it's missing" {
  play(() => {
    (room, ids) = evening()
    _ = file_lottery(room)
    tab = room.ann.open_tab("/desk/outlook")
    expect tab.texts(css(".never-shown .headline")) == ["Bridge"]
    expect tab.texts(css("[aria-label=Top] .bar")) == ["Road works", "Empty", "Fair", "Empty"]

    tick(room, ids.road_works)
    expect becomes_true(3s, () => tab.count(css(".never-shown li")) == 0)
    expect tab.texts(css("[aria-label=Top] .bar")) == ["Fair", "Empty", "Budget", "Empty"]
  })
}

test "withdrawing and restoring leave the box as it was" {
  play(() => {
    (room, ids) = evening()
    id = ids.road_works
    is_ticked_first = each(true, false)
    if is_ticked_first { tick(room, id) }
    room.withdraw(id)
    seen = room.seen_version(id)
    if not is_ticked_first { tick(room, id) }
    expect reason_for(room, id) == "Withdrawn" and not room.is_readable(id)

    room.eve.send(Server.withdrawals.restore(seen))
    expect reason_for(room, id) == box and room.is_readable(id)
    expect front_headlines() == ["Fair", "Budget", "Bridge"]
  })
}

test "ticked stories leave blocks short, and their topic is still named when all are ticked" {
  play(() => {
    (room, ids) = evening()
    for id in [ids.road_works, ids.fair] { tick(room, id) }
    reader = open_tab("/")
    expect reader.texts(css("h2")) == ["Top"] and reader.texts(css("h3")) == ["Budget", "Bridge"]
    outlook = room.ann.open_tab("/desk/outlook")
    expect outlook.texts(css(".shortages div"))
      == ["Town from now on", "Top from Mar 2, 8:00 PM on"]

    for id in [ids.budget, ids.bridge] { tick(room, id) }
    expect becomes_true(3s, () => reader.count(css("h3")) == 0)
    expect reader.texts(css("nav a")) == ["Front page", "City"]
    reader.click("City")
    expect reader.texts(css("h3")) == ["Road works", "Fair", "Budget", "Bridge"]
  })
}

test "a tick and a correction that are made at the same time are both kept" {
  play(() => {
    (room, ids) = evening()
    id = ids.road_works
    (eves, anns) = (edit_form(room.eve, id), edit_form(room.ann, id))
    eves.type("Headline", "Roadworks")
    anns.click(box)
    anns.click("Save")
    wait(each(0s, 2s))  // Eve's form may or may not have heard of it.
    eves.click("Save")
    expect eves.has_text(css("form"), "while you were editing")
    eves.click("Save")
    saved = room.saved(id)
    expect saved.headline == "Roadworks" and saved.is_topic_only
    expect room.history(id)[..2] == [("Eve", "Changed the words"), ("Ann", ticked)]
  })
}

test "the form changes only the box, even if a story's times have seconds or have passed" {
  play(() => {
    (room, _) = evening()
    was = Filing {
      ..filing_of("Flash", room.city),
      appears_at: oclock(23) + 20s,
      expires_at: oclock(25) + 40s,
    }

    id = room.ann.send(Server.filing.add(was))
    wait_until(oclock(each(22, 24, 26)) + 5m)
    tab = edit_form(each(room.ann, room.eve), id)
    tab.click(box)
    tab.click("Save")
    expect room.saved(id) == Filing { ..was, is_topic_only: true }
  })
}

// ## Pins
// A live pinned story keeps its position, so a pin outranks the box (NOTES.md, rules 2 and 13).

test "a ticked story is on the front page for just as long as a pin holds a position for it" {
  play(() => {
    (room, ids) = evening()
    id = ids.road_works
    is_ticked_first = each(true, false)
    if is_ticked_first { tick(room, id) }
    room.pin(1, id, hours(23, 27))
    room.pin(1, ids.bridge, hours(25, 26))
    if not is_ticked_first { tick(room, id) }

    night: List<(Int, List<Text>, Text)> = [
      (22, ["Fair", "Budget", "Bridge"], box),
      (23, ["Fair", "Road works", "Budget"], "On the page"),
      (25, ["Fair", "Bridge", "Budget"], box),
      (26, ["Fair", "Road works", "Budget"], "On the page"),
      (27, ["Fair", "Budget", "Bridge"], box),
    ]

    for (hour, page, reason) in night {
      wait_until(oclock(hour) + 1m)
      expect front_headlines() == page and reason_for(room, id) == reason
    }
  })
}

test "ticking the box and clearing it leaves every hour's page as it was, pins and all" {
  play(() => {
    (room, ids) = evening()
    room.pin(0, ids.bridge)
    room.pin(1, ids.budget, hours(30, 32))
    before = List.filled_by(30, i => page_at(room, oclock(17 + i)))
    id = each(ids.bridge, ids.budget, ids.road_works)
    tick(room, id)
    expect front_headlines()[0] == "Bridge"
    wait(1h)
    set_box(room, room.eve, id, false)
    expect List.filled_by(30, i => page_at(room, oclock(17 + i))) == before
  })
}

test "a pin holds when it races with a tick and a correction, and neither edit undoes the other" {
  play(() => {
    (room, ids) = evening()
    id = ids.road_works
    ticking = room.revision(id, it => { it.is_topic_only = true })
    correction = room.revision(id, it => { it.headline = "Roadworks" })
    pinning = Server.pins.pin(room.seen_spot(1), id)
    simulate(only: [], () => {
      replies = tasks.map_index(3, i => match i {
        0 => room.ann.post_call(ticking)
        1 => room.eve.post_call(correction)
        else => room.eve.post_call(pinning)
      })

      [is_ticked, is_corrected, is_pinned] = replies.map(reply => reply.status() == 200) else never
      expect is_pinned and is_ticked != is_corrected
      expect room.saved(id).is_topic_only == is_ticked
      expect front_headlines()
        == ["Fair", if is_corrected { "Roadworks" } else { "Road works" }, "Budget"]
    })
  })
}
