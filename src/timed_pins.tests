// Making, changing and removing pins that have times, and what the page then does.
import calls { Edit, Seen }
import tasks
import test_tabs { css, open_tab }
import server/scenarios { kill, start, wait }
import ./account { sign_in_by_form }
import ./blocks
import ./desk
import ./layout { Settings }
import ./main { play }
import ./newsroom { Newsroom, hours, oclock, tab_in, wait_until }
import ./night { night, night_with_morning_lead }
import ./paper { front_headlines }
import ./people { invited }
import ./pins
import ./schedule { Pin, Times }

with scenarios

fn page_from(at: Moment) -> List<Text> {
  wait_until(at)
  front_headlines()
}

fn are_pinned(room: Newsroom) -> List<Bool> {
  room.ann.send(Server.desk.preview(none)).blocks[0].places.map(place => place.is_pinned)
}

test "the morning's lead takes over at its From, on an open page and after a restart"
    with test_tabs {
  play(() => {
    (room, _) = night_with_morning_lead()
    expect front_headlines() == ["Bridge", "Bake sale"]
    if each(true, false) {
      kill()
      start([])
    }

    wait_until(oclock(30) - 10s)
    tab = open_tab("/")
    expect page_from(oclock(30) - 1s) == ["Bridge", "Bake sale"]
    expect tab.texts(css("h3")) == ["Bridge", "Bake sale"]
    expect page_from(oclock(30)) == ["Budget", "Bake sale"] and are_pinned(room) == [true, false]
    wait(5s)
    expect tab.texts(css("h3")) == ["Budget", "Bake sale"]
  })
}

test "a story's own screen follows the pins' times" with test_tabs {
  play(() => {
    (room, ids) = night_with_morning_lead()
    tab = room.ann.open_tab("/desk/stories/{ids.bridge}")
    expect tab.texts(css(".stays li")) == ["Top, position 1, from now until Mar 2, 6:00 AM"]
    expect tab.has_text(css(".reason"), "Pinned to Top, position 1.")
    tab.type("Time to preview", "2027-03-02T06:00")
    expect tab.texts(css(".reason"))
      == ["No room Top is full, with 1 pinned story and 1 newer story."]
  })
}

test "the log gives a pin's times in the zone of the device" with test_tabs {
  play(() => {
    (room, ids) = night_with_morning_lead()
    room.pin(1, ids.fair, hours(23, 25))
    tab = tab_in("Asia/Kolkata", "/desk/log")
    sign_in_by_form(tab, "Ann", "a-password")
    expect tab.texts(css("td:nth-child(3)"))[..3] == [
      "Pinned to Top, position 2 (from Mar 2, 2027, 4:30 AM until Mar 2, 2027, 6:30 AM)",
      "Pinned to Top, position 1 (from Mar 2, 2027, 11:30 AM)",
      "Pinned to Top, position 1",
    ]

    tab.click(css("tr:nth-child(2) a"))
    expect tab.has_text(css(".history"), "Pinned to Top, position 1 (from Mar 2, 2027, 11:30 AM)")
  })
}

test "tonight's lead stays while the morning's is postponed or withdrawn" {
  play(() => {
    (room, ids) = night_with_morning_lead()
    room.revise(room.ann, ids.budget, it => { it.appears_at = oclock(31) })
    expect page_from(oclock(31) - 1s) == ["Bridge", "Bake sale"]
    expect page_from(oclock(31)) == ["Budget", "Bake sale"]
    wait_until(oclock(32))
    room.withdraw(ids.budget)
    expect front_headlines() == ["Bridge", "Bake sale"]
    room.restore(ids.budget)
    expect front_headlines() == ["Budget", "Bake sale"]
  })
}

test "a pin with both times lends its position, and locks its story's times until it ends" {
  play(() => {
    (room, ids) = night()
    room.pin(0, ids.fair, hours(23, 25))
    for (at, lead) in [
      (oclock(22) + 30m, "Bridge"),
      (oclock(23) - 1m, "Bridge"),
      (oclock(23), "Fair"),
      (oclock(25) - 1m, "Fair"),
    ] {
      expect page_from(at) == [lead, "Bake sale"]
      expect room.refusal(() => room.revise(room.ann, ids.fair, it => {
        it.expires_at = oclock(40)
      })).message == "This story is pinned, so you can't change its expiration. Ask an editor."
    }

    expect page_from(oclock(25)) == ["Bridge", "Bake sale"]
    room.revise(room.ann, ids.fair, it => { it.expires_at = oclock(40) })
    expect room.pins(0) == [Pin { story_id: ids.bridge }]
  })
}

test "the outlook shows a pin begin and end" with test_tabs {
  play(() => {
    (room, ids) = night_with_morning_lead()
    room.pin(0, ids.fair, hours(23, 25))
    tab = room.ann.open_tab("/desk/outlook")
    expect tab.texts(css(".bar.pinned")) == ["Bridge", "Fair", "Bridge", "Budget"]
    expect tab.is_visible("Fair, from 11:00 PM until Mar 2, 1:00 AM")
    expect tab.is_visible("Budget, from Mar 2, 6:00 AM until Mar 2, 8:00 PM")
  })
}

test "a reporter may postpone a story past its pin's Until, and the pin's times don't move" {
  play(() => {
    (room, ids) = night()
    room.pin(0, ids.budget, hours(30, 32))
    room.revise(room.ann, ids.budget, it => { it.appears_at = oclock(33) })
    expect room.pins(0)[1].times == hours(30, 32)
    expect page_from(oclock(33)) == ["Bridge", "Budget"]
  })
}

test "a pin with no From replaces the running pins, and leaves one that's still to come" {
  play(() => {
    (room, ids) = night_with_morning_lead()
    wait_until(oclock(26))
    room.pin(0, ids.fair)
    expect front_headlines() == ["Fair", "Bake sale"]
    wait_until(oclock(27))
    room.unpin(0, ids.fair)
    expect room.log()[..3] == [
      ("Fair", "Unpinned from Top, position 1", Times {}),
      ("Bridge", "Unpinned from Top, position 1, to make way", Times {}),
      ("Fair", "Pinned to Top, position 1", Times {}),
    ]

    expect front_headlines() == ["Bake sale", "Fair"]
    expect page_from(oclock(30) - 1s) == ["Bake sale", "Fair"]
    expect page_from(oclock(30)) == ["Budget", "Bake sale"] and are_pinned(room) == [true, false]
  })
}

test "a pin with no From moves its story from a running pin, but not from one that's to come" {
  play(() => {
    (room, ids) = night()
    for times in [hours(23, 25), hours(30, 31)] { room.pin(0, ids.fair, times) }
    wait_until(oclock(24))
    expect room.refusal(() => room.pin(1, ids.fair)).message
      == "That would overlap this story's pin in Top, position 1."

    room.pin(1, ids.fair, hours(none, 30))
    expect front_headlines() == ["Bridge", "Fair"]
    expect room.pins(0).map(it => it.times) == [Times {}, hours(30, 31)]
    expect room.log()[0]
      == ("Fair", "Unpinned from Top, position 1, for its new pin", hours(23, 25))
  })
}

test "any new pin replaces its position's pins of expired stories, even withdrawn ones" {
  play(() => {
    (room, ids) = night()
    [gale, rumor, fog] = ["Gale", "Rumor", "Fog"].map(headline => {
      room.file(headline, room.city, from: 22, until: 26)
    }) else never

    room.pin(0, gale, hours(23, none))
    room.pin(0, rumor, hours(24, 40))
    room.pin(1, fog)
    for id in [rumor, ids.bridge] { room.withdraw(id) }
    wait_until(oclock(26))
    room.pin(0, ids.budget, hours(30, none))
    expect room.pins(0).map(it => copy it.story_id) == [ids.bridge, ids.budget]
    expect room.pins(1) == [Pin { story_id: fog }]
    expect room.log()[..2] == [
      ("Rumor", "Unpinned from Top, position 1, to make way", hours(24, 40)),
      ("Gale", "Unpinned from Top, position 1, to make way", hours(23, none)),
    ]
  })
}

test "a new pin is refused, with the reason" {
  play(() => {
    (room, ids) = night_with_morning_lead()
    refusals: List<(Times, Text)> = [
      (hours(21, none), "From has to be in the future."),
      (hours(22, none), "From has to be in the future."),
      (hours(none, 22), "Until has to be in the future."),
      (hours(26, 26), "Until has to be after From."),
      (hours(26, 25), "Until has to be after From."),
      (hours(30, none), "Another pin in this position has the same From."),
      (hours(44, none), "That story will have expired by then."),
    ]

    for (times, why) in refusals {
      expect room.refusal(() => room.pin(0, ids.fair, times)).message == why
    }

    expect room.refusal(() => room.pin(1, ids.budget, hours(none, 30))).message
      == "That story won't have appeared before then."
    expect room.refusal(() => room.pin(1, ids.bridge, hours(30, none))).message
      == "That would overlap this story's pin in Top, position 1."
  })
}

test "a position has six pins at most, and one that has ended doesn't count" {
  play(() => {
    (room, ids) = night_with_morning_lead()
    for from in 23..27 { room.pin(0, ids.fair, hours(from, from + 1)) }
    expect room.refusal(() => room.pin(0, ids.fair, hours(27, 28))).message
      == "A position has at most 6 pins. Remove one first."

    // What she saw at 10 PM will do, since nobody has changed it.
    seen = room.seen_spot(0)
    wait_until(oclock(24))
    room.eve.send(Server.pins.pin(seen, ids.fair, hours(27, 28)))
    expect room.pins(0).size == 6
    expect room.log()[..2].map(it => it.2) == [hours(27, 28), hours(26, 27)]

    // A pin with no From takes the place of two here.
    room.pin(0, ids.bake_sale)
    expect room.pins(0).size == 5
  })
}

test "a story whose pin has ended can be pinned again with no times" {
  play(() => {
    (room, ids) = night()
    room.pin(0, ids.fair, hours(23, 24))
    wait_until(oclock(24))
    room.pin(1, ids.fair)
    expect front_headlines() == ["Bridge", "Fair"]
    expect room.log()[..2].map(it => copy it.1)
      == ["Pinned to Top, position 2", "Pinned to Top, position 1"]
  })
}

test "a block can't be made too small for a pin until that ends" {
  play(() => {
    (room, ids) = night()
    room.pin(1, ids.bake_sale, hours(24, 26))
    cut = Edit.of(Settings { title: "Top", size: 2 }, Settings { title: "Top", size: 1 })
    for at in [oclock(23), oclock(26) - 1m] {
      wait_until(at)
      expect room.refusal(() => {
        _ = room.eve.send(Server.blocks.change(room.top().id, cut))
      }).message == "A story is pinned at position 2. Unpin it first."
    }

    wait_until(oclock(26))
    _ = room.eve.send(Server.blocks.change(room.top().id, cut))
    expect front_headlines() == ["Bridge"]
  })
}

test "the log has the pins that go with a block, and one that has ended doesn't hold that up" {
  play(() => {
    (room, ids) = night_with_morning_lead()
    room.pin(1, ids.fair, hours(23, 24))
    [seen] = room.eve.send(Server.blocks.list()) else never
    wait_until(oclock(24))
    room.eve.send(Server.blocks.remove(Seen.of(seen)))
    expect room.log()[..3] == [
      ("Budget", "Unpinned from Top, position 1, with its block", hours(30, none)),
      ("Bridge", "Unpinned from Top, position 1, with its block", Times {}),
      ("", "Removed the block Top", Times {}),
    ]
  })
}

// ## Changing a pin

test "a story can lead tonight and be second tomorrow, once its first pin has an Until" {
  play(() => {
    (room, ids) = night_with_morning_lead()
    overlap = "That would overlap this story's pin in Top, position 1."
    expect room.refusal(() => room.pin(1, ids.bridge, hours(30, none))).message == overlap
    room.retime(0, ids.bridge, Times {}, hours(none, 30))
    expect room.log()[0]
      == ("Bridge", "Changed the times of its pin in Top, position 1", hours(none, 30))

    expect room.refusal(() => room.pin(1, ids.bridge, Times { from: oclock(30) - 1m })).message
      == overlap
    room.pin(1, ids.bridge, hours(30, none))
    expect room.refusal(() => room.retime(0, ids.bridge, hours(none, 30), Times {})).message
      == "That would overlap this story's pin in Top, position 2."
    expect page_from(oclock(30)) == ["Budget", "Bridge"] and are_pinned(room) == [true, true]
  })
}

test "an editor moves a From that's still to come, and changes or clears an Until" {
  play(() => {
    (room, ids) = night()
    room.pin(0, ids.fair, hours(23, 25))
    room.retime(0, ids.fair, hours(23, 25), hours(24, 25))
    expect page_from(oclock(23)) == ["Bridge", "Bake sale"]
    wait_until(oclock(24))
    room.retime(0, ids.fair, hours(24, 25), hours(24, none))
    expect page_from(oclock(26)) == ["Fair", "Bake sale"]

    room.retime(0, ids.bridge, Times {}, hours(none, 27))
    room.retime(0, ids.bridge, hours(none, 27), Times {})
    room.retime(0, ids.bridge, Times {}, Times {})
    expect room.log()[..2].map(it => copy it.1) == [
      "Cleared the times of its pin in Top, position 1",
      "Changed the times of its pin in Top, position 1",
    ]
  })
}

test "a changed pin is refused, with the reason" {
  play(() => {
    (room, ids) = night_with_morning_lead()
    for times in [hours(23, 24), hours(24, 26)] { room.pin(0, ids.fair, times) }
    wait_until(oclock(24))
    has_begun = "This pin has begun, so its From can't be moved."
    refusals: List<(Text, Times, Times, Text)> = [
      (ids.fair, hours(23, 24), hours(23, 25), "That pin has ended."),
      (ids.fair, hours(27, 28), hours(27, 29), "Another editor has moved or removed that pin."),
      (ids.fair, hours(24, 26), hours(25, 26), has_begun),
      (ids.bridge, Times {}, hours(25, none), has_begun),
      (ids.fair, hours(24, 26), hours(24, 24), "Until has to be in the future."),
      (ids.budget, hours(30, none), Times {}, "From has to be in the future."),
      (ids.budget, hours(30, none), hours(24, none), "From has to be in the future."),
      (ids.budget, hours(30, none), hours(30, 30), "Until has to be after From."),
      (ids.budget, hours(30, none), hours(28, 30), "That story won't have appeared before then."),
      (ids.budget, hours(30, none), hours(44, none), "That story will have expired by then."),
    ]

    for (id, was, times, why) in refusals {
      expect room.refusal(() => room.retime(0, id, was, times)).message == why
    }

    room.pin(0, ids.bake_sale, hours(32, none))
    expect room.refusal(() => room.retime(0, ids.budget, hours(30, none), hours(32, none))).message
      == "Another pin in this position has the same From."
    room.withdraw(ids.budget)
    expect room.refusal(() => room.retime(0, ids.budget, hours(30, none), hours(31, none))).message
      == "That story has been withdrawn."
  })
}

test "a reporter can't add, change or remove a pin" {
  play(() => {
    (room, ids) = night_with_morning_lead()
    (ann, seen, budget) = (room.ann, room.seen_spot(0), room.pins(0)[1])
    expect ann.send(Server.pins.pin(seen, ids.fair, hours(23, 24))) fails e and e.kind is :forbidden
    expect ann.send(Server.pins.retime(seen, budget, hours(31, none))) fails e
      and e.kind is :forbidden
    expect ann.send(Server.pins.unpin(seen, budget)) fails e and e.kind is :forbidden
  })
}

test "a request is refused if another editor has changed a pin's Until while it was on its way" {
  play(() => {
    (room, ids) = night()
    room.pin(1, ids.bake_sale, hours(24, 25))
    (eve, seen, shown) = (room.eve, room.seen_spot(1), room.pins(1)[0])
    [block] = eve.send(Server.blocks.list()) else never
    invited("Di", :editor).0.send(Server.pins.retime(seen, shown, hours(24, 26)))
    if each(true, false) { wait_until(oclock(25)) }

    expect eve.send(Server.pins.unpin(seen, shown)) fails e and e.code == "changed_elsewhere"
    expect eve.send(Server.pins.retime(seen, shown, hours(24, 27))) fails e
      and e.code == "changed_elsewhere"
    expect eve.send(Server.pins.pin(seen, ids.fair, hours(28, none))) fails e
      and e.code == "changed_elsewhere"
    expect eve.send(Server.blocks.remove(Seen.of(block))) fails e and e.code == "changed_elsewhere"
    expect room.pins(1).map(it => it.times) == [hours(24, 26)]
  })
}

test "of two editors who at once give a story overlapping pins in two positions, one succeeds" {
  play(() => {
    (room, ids) = night()
    room.pin(0, ids.fair, hours(23, 24))
    (di, _) = invited("Di", :editor)
    longer = Server.pins.retime(room.seen_spot(0), room.pins(0)[1], hours(23, 26))
    second = Server.pins.pin(room.seen_spot(1), ids.fair, hours(25, 27))
    simulate(only: [], () => {
      replies = tasks.map_index(2, i => {
        if i == 0 { room.eve.post_call(longer) } else { di.post_call(second) }
      })

      [is_longer, is_second] = replies.map(reply => reply.status() == 200) else never
      expect is_longer != is_second and replies.count(reply => reply.contains("would overlap")) == 1
      expect room.pins(0)[1].times == hours(23, if is_longer { 26 } else { 24 })
      expect room.pins(1).is_empty() == is_longer
    })
  })
}
