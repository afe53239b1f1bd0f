// Which of a story's times its writer may change. Each scene begins at noon.
import calls { CallError, Edit }
import extra/data_table { Query }
import server/scenarios { TestClient, wait }
import ./desk_log
import ./filing { Filing }
import ./main { play }
import ./newsroom { Newsroom, oclock }
import ./paper { front_headlines }
import ./pins { spot }

with scenarios

// `top` is the id of the page's only block, which has two positions.
data Day { room: Newsroom, top: Text }

fn Day.new() -> Day {
  room = Newsroom()
  top = room.add_block("Top", none, 2)
  wait_until(oclock(12))
  Day { room, top }
}

fn wait_until(at: Moment) { wait(at - Clock.now()) }

fn Day.file(self, headline: Str, from: Int = 12, until: Int = 36) -> Text {
  @room.file(headline, @room.city, from, until)
}

fn Day.pin(self, id: Str) { @room.eve.send(Server.pins.pin(spot(@top, 0), id)) }
fn Day.saved(self, id: Str) -> Filing { @room.eve.send(Server.filing.to_edit(id)) }
fn Day.log_size(self) -> Int { @room.eve.send(Server.desk_log.list(Query {})).total }

// Makes an edit, which has to be saved just as it was typed.
fn Day.revise(self, who: TestClient, id: Str, change: fn(edit Filing)) {
  was = @saved(id)
  var typed = copy was
  change(edit typed)
  _ = who.send(Server.filing.revise(id, Edit.of(was, typed)))
  expect @saved(id) == typed
}

// Has Ann try an edit, which mustn't be saved or logged. Returns the field and its message.
fn Day.refusal(self, id: Str, change: fn(edit Filing)) -> (Text?, Text) {
  (was, log_size) = (@saved(id), @log_size())
  @revise(@room.ann, id, change) catch CallError(e) {
    expect @saved(id) == was and @log_size() == log_size
    return (e.field, e.message)
  }

  panic("the edit was accepted")
}

const pinned = "This story is pinned"

fn fixed_start(cause: Str) -> (Text?, Text) {
  ("appears_at", "{cause}, so you can't change its earliest time. Ask an editor.")
}

fn fixed_expiration(cause: Str) -> (Text?, Text) {
  ("expires_at", "{cause}, so you can't change its expiration. Ask an editor.")
}

test "a reporter can't postpone a live pinned story, but can correct it" {
  play(() => {
    day = Day()
    id = day.file("Bridge")
    day.pin(id)
    wait_until(oclock(12) + 1m)
    _ = day.file("Flood")
    expect fixed_start(pinned) == day.refusal(id, it => {
      it.headline = "Bridge shut"
      it.appears_at = oclock(17)
    })

    expect front_headlines() == ["Bridge", "Flood"]

    day.revise(day.room.ann, id, it => { it.headline = "Bridge shut" })
    day.revise(day.room.ann, id, it => { it.topic_id = day.room.sport })
    expect front_headlines() == ["Bridge shut", "Flood"]
  })
}

test "a reporter can't bring back an expired story until it's unpinned" {
  play(() => {
    day = Day()
    id = day.file("Fire", until: 13)
    day.pin(id)
    wait_until(oclock(14))
    _ = day.file("Flood")
    expect day.refusal(id, it => { it.expires_at = oclock(21) }) == fixed_expiration(pinned)
    day.revise(day.room.ann, id, it => { it.body = "It's out." })
    expect front_headlines() == ["Flood"]

    day.room.eve.send(Server.pins.unpin(spot(day.top, 0, id)))
    day.revise(day.room.ann, id, it => { it.expires_at = oclock(21) })
    expect front_headlines() == ["Flood", "Fire"]
    expect day.saved(id).appears_at == oclock(12)
  })
}
