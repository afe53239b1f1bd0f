// Which of a story's times its writer may change. Each scene begins at noon.
import tasks
import test_tabs { BrowserTab, css }
import time
import server/scenarios { anonymous, kill, start, wait }
import ./account { sign_in_by_form, signed_in }
import ./filing { Filing }
import ./main { play }
import ./newsroom { Newsroom, edit_form, oclock, start_field, tab_in, wait_until }
import ./paper { front_headlines }
import ./pins

with scenarios

// Has Ann try an edit, and returns the field that it's refused at and the message.
fn refused_edit(room: Newsroom, id: Str, change: fn(edit Filing)) -> (Text?, Text) {
  refused = room.refusal(() => room.revise(room.ann, id, change))
  (refused.field, refused.message)
}

const pinned = "This story is pinned"
const retimed = "An editor has set this story's times"
const settled = "This story was due 10 minutes ago or more"

fn later_start(cause: Str) -> (Text?, Text) {
  (
    "appears_at",
    "{cause}, so you can only postpone it. Ask an editor to make its earliest time sooner.",
  )
}

fn fixed_start(cause: Str) -> (Text?, Text) {
  ("appears_at", "{cause}, so you can't change its earliest time. Ask an editor.")
}

fn fixed_expiration(cause: Str) -> (Text?, Text) {
  ("expires_at", "{cause}, so you can't change its expiration. Ask an editor.")
}

test "a reporter can't postpone a live pinned story, but can correct it" {
  play(() => {
    room = Newsroom.at(12)
    id = room.file("Bridge", room.city, from: 12, until: 36)
    room.pin(0, id)
    wait_until(oclock(12) + 1m)
    _ = room.file("Flood", room.city, from: 12, until: 36)
    expect fixed_start(pinned) == refused_edit(room, id, it => {
      it.headline = "Bridge shut"
      it.appears_at = oclock(17)
    })

    expect front_headlines() == ["Bridge", "Flood"]

    room.revise(room.ann, id, it => { it.headline = "Bridge shut" })
    room.revise(room.ann, id, it => { it.topic_id = room.sport })
    expect front_headlines() == ["Bridge shut", "Flood"]
  })
}

test "a reporter can't bring back an expired story until it's unpinned" {
  play(() => {
    room = Newsroom.at(12)
    id = room.file("Fire", room.city, from: 12, until: 13)
    room.pin(0, id)
    wait_until(oclock(14))
    _ = room.file("Flood", room.city, from: 12, until: 36)
    expect refused_edit(room, id, it => { it.expires_at = oclock(21) }) == fixed_expiration(pinned)
    room.revise(room.ann, id, it => { it.body = "It's out." })
    expect front_headlines() == ["Flood"]

    room.unpin(0, id)
    room.revise(room.ann, id, it => { it.expires_at = oclock(21) })
    expect front_headlines() == ["Flood", "Fire"]
    expect room.saved(id).appears_at == oclock(12)
  })
}

test "a reporter can only postpone a story that an editor has moved, even after a restart" {
  play(() => {
    room = Newsroom.at(12)
    editor = if each(true, false) { room.eve } else { signed_in("admin") }
    id = room.file("Verdict", room.city, from: 14, until: 36)
    room.revise(editor, id, it => { it.appears_at = oclock(20) })
    kill()
    start([])
    for sooner in [oclock(12), oclock(20) - 1m] {
      expect refused_edit(room, id, it => { it.appears_at = sooner }) == later_start(retimed)
    }

    room.revise(room.ann, id, it => { it.appears_at = oclock(21) })
    expect refused_edit(room, id, it => { it.appears_at = oclock(20) }) == later_start(retimed)
    for hour in [11, 35, 37] {
      expect refused_edit(room, id, it => { it.expires_at = oclock(hour) })
        == fixed_expiration(retimed)
    }

    expect not room.is_readable(id)
    room.revise(editor, id, it => { it.appears_at = oclock(12) })
    expect room.is_readable(id)
    expect refused_edit(room, id, it => { it.appears_at = oclock(20) }) == fixed_start(retimed)
  })
}

test "an editor's new expiration makes both times the desk's, whatever is done afterwards" {
  play(() => {
    room = Newsroom.at(12)
    id = room.file("Verdict", room.city, from: 14, until: 36)
    room.revise(room.eve, id, it => { it.expires_at = oclock(20) })
    room.revise(room.eve, id, it => { it.expires_at = oclock(36) })
    room.revise(room.eve, id, it => { it.headline = "Guilty" })
    room.revise(room.ann, id, it => { it.headline = "Not guilty" })
    room.withdraw(id)
    room.restore(id)
    room.pin(0, id)
    room.unpin(0, id)
    expect refused_edit(room, id, it => { it.appears_at = oclock(13) }) == later_start(retimed)
  })
}

test "an editor's new words, topic, withdrawal and restoration leave the times to the writer" {
  play(() => {
    room = Newsroom.at(12)
    id = room.file("Budget", room.city, from: 14, until: 36)
    room.revise(room.eve, id, it => {
      it.headline = "Budget passes"
      it.topic_id = room.sport
    })

    room.withdraw(id)
    room.restore(id)
    room.revise(room.ann, id, it => { it.appears_at = oclock(13) })
  })
}

test "a reporter can't redate a story after 10 minutes, so it keeps its place and its Updated" {
  play(() => {
    room = Newsroom.at(12)
    id = room.file("Bake sale", room.city, from: 12, until: 36)
    wait_until(oclock(12) + 2m)
    _ = room.file("Flood", room.city, from: 12, until: 36)
    wait_until(oclock(12) + 5m)
    room.revise(room.ann, id, it => { it.body = "It's on Friday." })
    wait_until(oclock(12) + 10m)
    for moved in [oclock(12) + 10m, oclock(18), oclock(11)] {
      expect refused_edit(room, id, it => { it.appears_at = moved }) == fixed_start(settled)
    }

    room.revise(room.ann, id, it => { it.expires_at = oclock(21) })
    expect front_headlines() == ["Flood", "Bake sale"]
    expect anonymous().send(Server.paper.full_story(id)).updated_at?.round_down(1m)
      == oclock(12) + 5m

    room.revise(room.eve, id, it => { it.appears_at = oclock(12) + 10m })
    expect front_headlines() == ["Bake sale", "Flood"]
  })
}

test "a reporter can pull back a story that was filed without its embargo, for 10 minutes" {
  play(() => {
    room = Newsroom.at(12)
    id = room.file("Results", room.city, from: 12, until: 36)
    wait_until(oclock(12) + 10m - 1s)
    room.revise(room.ann, id, it => { it.appears_at = oclock(18) })
    expect not room.is_readable(id)
    wait_until(oclock(18) - 1s)
    expect not room.is_readable(id)
    wait_until(oclock(18))
    expect room.is_readable(id)
  })
}

test "an editor's embargo holds when it races with a pin and with the writer's release" {
  play(() => {
    room = Newsroom.at(12)
    id = room.file("Verdict", room.city, from: 14, until: 36)
    hold = room.revision(id, it => { it.appears_at = oclock(20) })
    release = room.revision(id, it => { it.appears_at = oclock(12) })
    pinning = Server.pins.pin(room.seen_spot(0), id)
    simulate(only: [], () => {
      replies = tasks.map_index(3, i => match i {
        0 => room.eve.post_call(hold)
        1 => room.ann.post_call(release)
        else => room.eve.post_call(pinning)
      })

      [is_held, is_released, is_pinned] = replies.map(reply => reply.status() == 200) else never
      expect is_pinned and is_held != is_released and room.is_readable(id) == is_released

      // The log has the latest first, so Ann's edit can only be saved before the pin.
      writers = room.history(id).map(line => copy line.0)
      expect writers == ["Eve", if is_held { "Eve" } else { "Ann" }, "Ann"]
    })
  })
}

// ## Through the page

const time_controls: List<Text> = [start_field, "Expires", "6 hours", "1 day", "3 days", "1 week"]

fn usable(tab: BrowserTab) -> List<Text> { time_controls.filter(label => tab.is_enabled(label)) }
fn hints(tab: BrowserTab) -> List<Text> { tab.texts(css(".lock")) }

test "the form says that the desk's story can only be postponed, but not to an editor"
    with test_tabs {
  play(() => {
    room = Newsroom.at(12)
    id = room.file("Verdict", room.city, from: 18, until: 36)
    cause = each(pinned, retimed)
    if cause == pinned {
      room.pin(0, id)
    } else {
      room.revise(room.eve, id, it => { it.expires_at = oclock(30) })
    }

    eves = edit_form(room.eve, id)
    expect usable(eves) == time_controls and hints(eves) == []
    tab = edit_form(room.ann, id)
    expect usable(tab) == [start_field]
    expect hints(tab) == [later_start(cause).1, fixed_expiration(cause).1]

    tab.type("Headline", "Guilty")
    tab.type(start_field, "2027-03-01T17:00")
    tab.click("Save")
    wait(5s)
    expect tab.texts(css(".field-error")) == [later_start(cause).1]
    expect (tab.value("Headline"), tab.value(start_field)) == ("Guilty", "2027-03-01T17:00")

    tab.type(start_field, "2027-03-03T19:00")
    tab.click("Save")
    expect tab.texts(css(".field-error")) == ["A story has to expire after it appears."]

    tab.type(start_field, "2027-03-01T19:00")
    tab.click("Save")
    expect (room.saved(id).headline, room.saved(id).appears_at) == ("Guilty", oclock(19))
  })
}

test "an open form locks the earliest time once that's 10 minutes past" with test_tabs {
  play(() => {
    room = Newsroom.at(12)
    id = room.file("Bake sale", room.city, from: 12, until: 36)
    wait_until(oclock(12) + 10m - 10s)
    tab = edit_form(room.ann, id)
    expect usable(tab) == time_controls and hints(tab) == []
    wait(15s)
    expect usable(tab) == time_controls[1..] and hints(tab) == [fixed_start(settled).1]

    tab.click("6 hours")
    tab.click("Save")
    expect (room.saved(id).appears_at, room.saved(id).expires_at) == (oclock(12), oclock(18))
  })
}

// One time has seconds, and the other is the second 1:30 of the night that the clocks go back.
test "words can be corrected even if the form can't show the desk's times exactly" with test_tabs {
  play(() => {
    room = Newsroom.at(12)
    id = room.file("Verdict", room.city, from: 18, until: 36)
    due = each(oclock(18) + 30.5s, time.parse("2027-11-07T06:30:00Z") else never)
    room.revise(room.ann, id, it => {
      it.appears_at = due
      it.expires_at = due + 15m
    })

    tab = tab_in("America/New_York", "/desk/stories/{id}/edit")
    sign_in_by_form(tab, "Ann", "a-password")
    tab.type("Headline", "Guilty")
    if each(true, false) { tab.click("1 week") }
    room.pin(0, id)
    wait(5s)
    tab.click("Save")
    expect (room.saved(id).headline, room.saved(id).appears_at) == ("Guilty", due)
  })
}

// How Ann's form comes to hear of a pin.
type News = while_typing | by_refusal | on_return

test "a time that's locked after it was typed is put back, and the words can still be saved"
    with test_tabs {
  play(() => {
    room = Newsroom.at(12)
    id = room.file("Bridge", room.city, from: 12, until: 36)
    was = room.saved(id)
    tab = edit_form(room.ann, id)
    tab.type("Story", "It's shut.")
    (field, why) =
      each(("Expires", fixed_expiration(pinned).1), (start_field, fixed_start(pinned).1))
    tab.type(field, "2027-03-01T21:00")
    match each(News.all) {
      :while_typing => room.pin(0, id)
      :by_refusal => {
        tab.set_network(:late_request(5s), only: "/_calls/filing/revise")
        tab.click("Save")
        room.pin(0, id)
      }
      :on_return => {
        tab.visit("/desk")
        room.pin(0, id)
        tab.visit("/desk/stories/{id}/edit")
      }
    }

    wait(10s)
    notice = "Mar 1, 2027, 9:00 PM wasn't saved. {why}"
    expect room.saved(id) == was and tab.is_visible(notice) and usable(tab) == []
    tab.click("Save")
    wait(10s)
    expect room.saved(id) == Filing { ..was, body: "It's shut." }
    expect tab.address() == "/desk/stories/{id}" and tab.is_visible(notice)
  })
}

test "an editor's new time comes into an open form, and only a typed one is said to be lost"
    with test_tabs {
  play(() => {
    room = Newsroom.at(12)
    id = room.file("Bridge", room.city, from: 12, until: 36)
    tab = edit_form(room.ann, id)
    tab.type("Story", "It's shut.")
    is_typed = each(true, false)
    if is_typed { tab.click("1 week") }
    room.revise(room.eve, id, it => { it.expires_at = oclock(30) })
    wait(5s)
    expect tab.value("Expires") == "2027-03-02T06:00"
    expect tab.screen().contains("wasn't saved. {retimed}") == is_typed

    tab.click("Save")
    expect tab.has_text(css("form"), "while you were editing")
    tab.click("Save")
    expect (room.saved(id).body, room.saved(id).expires_at) == ("It's shut.", oclock(30))
  })
}
