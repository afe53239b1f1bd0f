import tasks
import test_server
import test_tabs { becomes_true, css, open_tab }
import server/scenarios { anonymous }
import ./filing { Filing }
import ./main { play }
import ./newsroom { Newsroom, filing_of }
import ./paper { front_headlines }
import ./stories

with scenarios

fn reword(edit typed: Filing) { typed = filing_of("Fact", copy typed.topic_id) }

test "a withdrawn story leaves readers' open pages, until it's restored" with test_tabs {
  play(() => {
    room = Newsroom()
    _ = (room.add_block("Top", none, 1), room.file("Fair", room.city))
    id = room.file("Rumor", room.city)
    (front, reading) = (open_tab("/"), open_tab("/stories/{id}"))
    expect front.is_visible("Rumor") and reading.is_visible("Rumor")

    desk = room.eve.open_tab("/desk/stories/{id}")
    desk.click("Withdraw")
    desk.type("Reason, for the log", "One source")
    desk.click("Withdraw story")
    expect desk.texts(css(".facts dd"))
      == ["Withdrawn", "Mar 1, 2027, 9:00 AM", "Mar 3, 2027, 12:00 AM"]
    expect desk.has_text(css(".history"), "Withdrew the story: One source")
    expect becomes_true(3s, () => front.texts(css("h3")) == ["Fair"])
    expect becomes_true(3s, () => reading.is_visible("This story isn't available."))
    expect not reading.screen().contains("Rumor")

    desk.click("Restore")
    expect becomes_true(3s, () => front.texts(css("h3")) == ["Rumor"])
  })
}

test "a reporter can't withdraw or restore a story, even by editing their own" with test_tabs {
  play(() => {
    room = Newsroom()
    id = room.file("Rumor", room.city)
    withdrawal = Server.withdrawals.withdraw(id, "One source")
    expect not room.ann.open_tab("/desk/stories/{id}").is_visible("Withdraw")
    expect room.ann.send(withdrawal) fails e and e.kind is :forbidden

    room.eve.send(withdrawal)
    expect not room.ann.open_tab("/desk/stories/{id}").is_visible("Restore")
    expect room.ann.send(Server.withdrawals.restore(room.seen_version(id))) fails e
      and e.kind is :forbidden
    room.revise(room.ann, id, reword)
    expect anonymous().send(Server.paper.full_story(id)) fails e and e.kind is :not_found
  })
}

test "a story isn't restored if it has been edited, or withdrawn again, since the editor read it" {
  play(() => {
    room = Newsroom()
    id = room.file("Rumor", room.city)
    room.withdraw(id)
    late_restore = Server.withdrawals.restore(room.seen_version(id))
    if each(true, false) {
      room.revise(room.ann, id, reword)
    } else {
      room.eve.send(late_restore)
      scenarios.wait(1s)
      room.eve.send(Server.withdrawals.withdraw(id, "The lawyers called"))
    }

    expect room.eve.send(late_restore) fails e and e.code == "changed_elsewhere"
  })
}

test "a story isn't restored with a longer run, or another topic, than the editor saw" {
  play(() => {
    room = Newsroom()
    id = room.file("Rumor", room.city, until: 10)
    room.withdraw(id)
    late_restore = Server.withdrawals.restore(room.seen_version(id))
    changed =
      each(filing_of("Rumor", room.city, until: 900), filing_of("Rumor", room.sport, until: 10))
    room.revise(room.ann, id, it => { it = copy changed })
    expect room.eve.send(late_restore) fails e and e.code == "changed_elsewhere"
  })
}

test "a withdrawal holds when it races with an edit and with another withdrawal" {
  play(() => {
    room = Newsroom()
    id = room.file("Rumor", room.city)
    rewording = room.revision(id, reword)
    simulate(only: [], () => {
      replies = tasks.map_index(3, i => {
        if i == 0 { return room.ann.post_call(rewording) }
        room.eve.post_call(Server.withdrawals.withdraw(id, "Reason {i}"))
      })

      expect replies.count(reply => reply.status() == 200) == 2
      expect replies.count(reply => reply.contains("already been withdrawn")) == 1
    })

    saved = room.ann.send(Server.stories.details(id)).brief
    expect saved.headline == "Fact" and saved.status is :withdrawn
  })
}

test "a withdrawal is saved once, even if the server crashes or its disk fails" {
  play(() => {
    room = Newsroom()
    _ = room.add_block("Top", none, 1)
    id = room.file("Rumor", room.city)
    same_call = room.eve.with_header("idempotency-key", "the-withdrawal")
    _ = simulate(() => same_call.post_call(Server.withdrawals.withdraw(id, "One source")))
    same_call.send(Server.withdrawals.withdraw(id, "One source"))
    expect front_headlines().is_empty()
    expect room.history(id).size == 2
  })
}

test "an editor can withdraw a story from either screen while there's no forecast" with test_tabs {
  play(() => {
    room = Newsroom()
    _ = (room.add_block("Top", none, 1), room.file("Rumor", room.city))
    tab = room.eve.open_tab("/desk/stories")
    tab.set_network(:lost_request(test_server.every_time), only: "/_calls/outlook/")
    clicks: List<Text> =
      each(["Rumor", "Withdraw"], ["Desk", "More for Top, position 1", "Withdraw…"])
    for label in clicks { tab.click(label) }
    tab.type("Reason, for the log", "One source")
    tab.click("Withdraw story")
    expect front_headlines().is_empty()
  })
}
