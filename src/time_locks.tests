// Which of a story's times its writer may change. Each scene begins at noon.
import calls { CallError, Edit, Seen }
import tasks
import test_tabs { BrowserTab, css, open_blank_tab }
import time
import extra/data_table { Query }
import server/scenarios { TestClient, anonymous, kill, start, wait }
import ./account { sign_in_by_form, signed_in }
import ./desk_log
import ./filing { Filing }
import ./main { play }
import ./newsroom { Newsroom, oclock }
import ./paper { front_headlines }
import ./pins { spot }
import ./schedule { Pin }
import ./stories
import ./withdrawals

with scenarios

// `top` is the id of the page's only block, which has two positions.
data Day { room: Newsroom, top: Text }

fn Day.new() -> Day {
  room = Newsroom()
  top = room.add_block("Top", none, 2)
  wait_until(oclock(12))
  Day { room, top }
}

fn wait_until(at: Moment) { wait(at - Clock.now()) }

fn Day.file(self, headline: Str, from: Int = 12, until: Int = 36) -> Text {
  @room.file(headline, @room.city, from, until)
}

fn Day.pin(self, id: Str) { @room.eve.send(Server.pins.pin(spot(@top, 0), id)) }
fn Day.saved(self, id: Str) -> Filing { @room.eve.send(Server.filing.to_edit(id)) }
fn Day.log_size(self) -> Int { @room.eve.send(Server.desk_log.list(Query {})).total }

fn Day.withdraw_and_restore(self, id: Str) {
  @room.eve.send(Server.withdrawals.withdraw(id, "One source"))
  version = @room.eve.send(Server.stories.details(id)).version
  @room.eve.send(Server.withdrawals.restore(Seen.of(version)))
}

// Makes an edit, which has to be saved just as it was typed.
fn Day.revise(self, who: TestClient, id: Str, change: fn(edit Filing)) {
  was = @saved(id)
  var typed = copy was
  change(edit typed)
  _ = who.send(Server.filing.revise(id, Edit.of(was, typed)))
  expect @saved(id) == typed
}

// Has Ann try an edit, which mustn't be saved or logged. Returns the field and its message.
fn Day.refusal(self, id: Str, change: fn(edit Filing)) -> (Text?, Text) {
  (was, log_size) = (@saved(id), @log_size())
  @revise(@room.ann, id, change) catch CallError(e) {
    expect @saved(id) == was and @log_size() == log_size
    return (e.field, e.message)
  }

  panic("the edit was accepted")
}

fn is_readable(id: Str) -> Bool {
  anonymous().post_call(Server.paper.full_story(id)).status() == 200
}

const pinned = "This story is pinned"
const retimed = "An editor has set this story's times"
const settled = "This story was due 10 minutes ago or more"

fn later_start(cause: Str) -> (Text?, Text) {
  (
    "appears_at",
    "{cause}, so you can only postpone it. Ask an editor to make its earliest time sooner.",
  )
}

fn fixed_start(cause: Str) -> (Text?, Text) {
  ("appears_at", "{cause}, so you can't change its earliest time. Ask an editor.")
}

fn fixed_expiration(cause: Str) -> (Text?, Text) {
  ("expires_at", "{cause}, so you can't change its expiration. Ask an editor.")
}

test "a reporter can't postpone a live pinned story, but can correct it" {
  play(() => {
    day = Day()
    id = day.file("Bridge")
    day.pin(id)
    wait_until(oclock(12) + 1m)
    _ = day.file("Flood")
    expect fixed_start(pinned) == day.refusal(id, it => {
      it.headline = "Bridge shut"
      it.appears_at = oclock(17)
    })

    expect front_headlines() == ["Bridge", "Flood"]

    day.revise(day.room.ann, id, it => { it.headline = "Bridge shut" })
    day.revise(day.room.ann, id, it => { it.topic_id = day.room.sport })
    expect front_headlines() == ["Bridge shut", "Flood"]
  })
}

test "a reporter can't bring back an expired story until it's unpinned" {
  play(() => {
    day = Day()
    id = day.file("Fire", until: 13)
    day.pin(id)
    wait_until(oclock(14))
    _ = day.file("Flood")
    expect day.refusal(id, it => { it.expires_at = oclock(21) }) == fixed_expiration(pinned)
    day.revise(day.room.ann, id, it => { it.body = "It's out." })
    expect front_headlines() == ["Flood"]

    day.room.eve.send(Server.pins.unpin(spot(day.top, 0, id), Pin { story_id: id }))
    day.revise(day.room.ann, id, it => { it.expires_at = oclock(21) })
    expect front_headlines() == ["Flood", "Fire"]
    expect day.saved(id).appears_at == oclock(12)
  })
}

test "a reporter can only postpone a story that an editor has moved, even after a restart" {
  play(() => {
    day = Day()
    editor = if each(true, false) { day.room.eve } else { signed_in("admin") }
    id = day.file("Verdict", from: 14)
    day.revise(editor, id, it => { it.appears_at = oclock(20) })
    kill()
    start([])
    for sooner in [oclock(12), oclock(20) - 1m] {
      expect day.refusal(id, it => { it.appears_at = sooner }) == later_start(retimed)
    }

    day.revise(day.room.ann, id, it => { it.appears_at = oclock(21) })
    expect day.refusal(id, it => { it.appears_at = oclock(20) }) == later_start(retimed)
    for hour in [11, 35, 37] {
      expect day.refusal(id, it => { it.expires_at = oclock(hour) }) == fixed_expiration(retimed)
    }

    expect not is_readable(id)
    day.revise(editor, id, it => { it.appears_at = oclock(12) })
    expect is_readable(id)
    expect day.refusal(id, it => { it.appears_at = oclock(20) }) == fixed_start(retimed)
  })
}

test "an editor's new expiration makes both times the desk's, whatever is done afterwards" {
  play(() => {
    day = Day()
    id = day.file("Verdict", from: 14)
    day.revise(day.room.eve, id, it => { it.expires_at = oclock(20) })
    day.revise(day.room.eve, id, it => { it.expires_at = oclock(36) })
    day.revise(day.room.eve, id, it => { it.headline = "Guilty" })
    day.revise(day.room.ann, id, it => { it.headline = "Not guilty" })
    day.withdraw_and_restore(id)
    day.pin(id)
    day.room.eve.send(Server.pins.unpin(spot(day.top, 0, id), Pin { story_id: id }))
    expect day.refusal(id, it => { it.appears_at = oclock(13) }) == later_start(retimed)
  })
}

test "an editor's new words, topic, withdrawal and restoration leave the times to the writer" {
  play(() => {
    day = Day()
    id = day.file("Budget", from: 14)
    day.revise(day.room.eve, id, it => {
      it.headline = "Budget passes"
      it.topic_id = day.room.sport
    })

    day.withdraw_and_restore(id)
    day.revise(day.room.ann, id, it => { it.appears_at = oclock(13) })
  })
}

test "a reporter can't redate a story after 10 minutes, so it keeps its place and its Updated" {
  play(() => {
    day = Day()
    id = day.file("Bake sale")
    wait_until(oclock(12) + 2m)
    _ = day.file("Flood")
    wait_until(oclock(12) + 5m)
    day.revise(day.room.ann, id, it => { it.body = "It's on Friday." })
    wait_until(oclock(12) + 10m)
    for moved in [oclock(12) + 10m, oclock(18), oclock(11)] {
      expect day.refusal(id, it => { it.appears_at = moved }) == fixed_start(settled)
    }

    day.revise(day.room.ann, id, it => { it.expires_at = oclock(21) })
    expect front_headlines() == ["Flood", "Bake sale"]
    expect anonymous().send(Server.paper.full_story(id)).updated_at?.round_down(1m)
      == oclock(12) + 5m

    day.revise(day.room.eve, id, it => { it.appears_at = oclock(12) + 10m })
    expect front_headlines() == ["Bake sale", "Flood"]
  })
}

test "a reporter can pull back a story that was filed without its embargo, for 10 minutes" {
  play(() => {
    day = Day()
    id = day.file("Results")
    wait_until(oclock(12) + 10m - 1s)
    day.revise(day.room.ann, id, it => { it.appears_at = oclock(18) })
    expect not is_readable(id)
    wait_until(oclock(18) - 1s)
    expect not is_readable(id)
    wait_until(oclock(18))
    expect is_readable(id)
  })
}

test "an editor's embargo holds when it races with a pin and with the writer's release" {
  play(() => {
    day = Day()
    id = day.file("Verdict", from: 14)
    was = day.saved(id)
    [held, released] =
      [20, 12].map(hour => Edit.of(was, Filing { ..was, appears_at: oclock(hour) })) else never
    simulate(only: [], () => {
      replies = tasks.map_index(3, i => match i {
        0 => day.room.eve.post_call(Server.filing.revise(id, held))
        1 => day.room.ann.post_call(Server.filing.revise(id, released))
        else => day.room.eve.post_call(Server.pins.pin(spot(day.top, 0), id))
      })

      [is_held, is_released, is_pinned] = replies.map(reply => reply.status() == 200) else never
      expect is_pinned and is_held != is_released and is_readable(id) == is_released

      // The log has the latest first, so Ann's edit can only be saved before the pin.
      writers = day.room.eve.send(Server.desk_log.about_story(id)).map(line => copy line.who)
      expect writers == ["Eve", if is_held { "Eve" } else { "Ann" }, "Ann"]
    })
  })
}

// ## Through the page

const start_field = "Earliest time to appear"
const time_controls: List<Text> = [start_field, "Expires", "6 hours", "1 day", "3 days", "1 week"]

fn open_form(who: TestClient, id: Str) -> BrowserTab { who.open_tab("/desk/stories/{id}/edit") }
fn usable(tab: BrowserTab) -> List<Text> { time_controls.filter(label => tab.is_enabled(label)) }
fn hints(tab: BrowserTab) -> List<Text> { tab.texts(css(".lock")) }

test "the form says that the desk's story can only be postponed, but not to an editor"
    with test_tabs {
  play(() => {
    day = Day()
    id = day.file("Verdict", from: 18)
    cause = each(pinned, retimed)
    if cause == pinned {
      day.pin(id)
    } else {
      day.revise(day.room.eve, id, it => { it.expires_at = oclock(30) })
    }

    eves = open_form(day.room.eve, id)
    expect usable(eves) == time_controls and hints(eves) == []
    tab = open_form(day.room.ann, id)
    expect usable(tab) == [start_field]
    expect hints(tab) == [later_start(cause).1, fixed_expiration(cause).1]

    tab.type("Headline", "Guilty")
    tab.type(start_field, "2027-03-01T17:00")
    tab.click("Save")
    wait(5s)
    expect tab.texts(css(".field-error")) == [later_start(cause).1]
    expect (tab.value("Headline"), tab.value(start_field)) == ("Guilty", "2027-03-01T17:00")

    tab.type(start_field, "2027-03-03T19:00")
    tab.click("Save")
    expect tab.texts(css(".field-error")) == ["A story has to expire after it appears."]

    tab.type(start_field, "2027-03-01T19:00")
    tab.click("Save")
    expect (day.saved(id).headline, day.saved(id).appears_at) == ("Guilty", oclock(19))
  })
}

test "an open form locks the earliest time once that's 10 minutes past" with test_tabs {
  play(() => {
    day = Day()
    id = day.file("Bake sale")
    wait_until(oclock(12) + 10m - 10s)
    tab = open_form(day.room.ann, id)
    expect usable(tab) == time_controls and hints(tab) == []
    wait(15s)
    expect usable(tab) == time_controls[1..] and hints(tab) == [fixed_start(settled).1]

    tab.click("6 hours")
    tab.click("Save")
    expect (day.saved(id).appears_at, day.saved(id).expires_at) == (oclock(12), oclock(18))
  })
}

// One time has seconds, and the other is the second 1:30 of the night that the clocks go back.
test "words can be corrected even if the form can't show the desk's times exactly" with test_tabs {
  play(() => {
    day = Day()
    id = day.file("Verdict", from: 18)
    due = each(oclock(18) + 30.5s, time.parse("2027-11-07T06:30:00Z") else never)
    day.revise(day.room.ann, id, it => {
      it.appears_at = due
      it.expires_at = due + 15m
    })

    tab = open_blank_tab()
    tab.set_time_zone("America/New_York")
    tab.visit("/desk/stories/{id}/edit")
    sign_in_by_form(tab, "Ann", "a-password")
    tab.type("Headline", "Guilty")
    if each(true, false) { tab.click("1 week") }
    day.pin(id)
    wait(5s)
    tab.click("Save")
    expect (day.saved(id).headline, day.saved(id).appears_at) == ("Guilty", due)
  })
}

// How Ann's form comes to hear of a pin.
type News = while_typing | by_refusal | on_return

test "a time that's locked after it was typed is put back, and the words can still be saved"
    with test_tabs {
  play(() => {
    day = Day()
    id = day.file("Bridge")
    was = day.saved(id)
    tab = open_form(day.room.ann, id)
    tab.type("Story", "It's shut.")
    (field, why) =
      each(("Expires", fixed_expiration(pinned).1), (start_field, fixed_start(pinned).1))
    tab.type(field, "2027-03-01T21:00")
    match each(News.all) {
      :while_typing => day.pin(id)
      :by_refusal => {
        tab.set_network(:late_request(5s), only: "/_calls/filing/revise")
        tab.click("Save")
        day.pin(id)
      }
      :on_return => {
        tab.visit("/desk")
        day.pin(id)
        tab.visit("/desk/stories/{id}/edit")
      }
    }

    wait(10s)
    notice = "Mar 1, 2027, 9:00 PM wasn't saved. {why}"
    expect day.saved(id) == was and tab.is_visible(notice) and usable(tab) == []
    tab.click("Save")
    wait(10s)
    expect day.saved(id) == Filing { ..was, body: "It's shut." }
    expect tab.address() == "/desk/stories/{id}" and tab.is_visible(notice)
  })
}

test "an editor's new time comes into an open form, and only a typed one is said to be lost"
    with test_tabs {
  play(() => {
    day = Day()
    id = day.file("Bridge")
    tab = open_form(day.room.ann, id)
    tab.type("Story", "It's shut.")
    is_typed = each(true, false)
    if is_typed { tab.click("1 week") }
    day.revise(day.room.eve, id, it => { it.expires_at = oclock(30) })
    wait(5s)
    expect tab.value("Expires") == "2027-03-02T06:00"
    expect tab.screen().contains("wasn't saved. {retimed}") == is_typed

    tab.click("Save")
    expect tab.has_text(css("form"), "while you were editing")
    tab.click("Save")
    expect (day.saved(id).body, day.saved(id).expires_at) == ("It's shut.", oclock(30))
  })
}
