// Making, changing and removing pins that have times, and what the page then does.
import calls { Edit, Seen }
import tasks
import test_tabs { css, open_blank_tab, open_tab }
import server/scenarios { kill, start, wait }
import ./account { sign_in_by_form }
import ./blocks
import ./desk
import ./layout { Settings }
import ./main { play }
import ./newsroom { oclock }
import ./night { Night, hours, wait_until }
import ./paper { front_headlines }
import ./people { invited }
import ./pins
import ./schedule { Pin, Times }

with scenarios

fn page_from(at: Moment) -> List<Text> {
  wait_until(at)
  front_headlines()
}

fn Night.are_pinned(self) -> List<Bool> {
  @room.ann.send(Server.desk.preview(none)).blocks[0].places.map(place => place.is_pinned)
}

test "the morning's lead takes over at its From, on an open page and after a restart"
    with test_tabs {
  play(() => {
    night = Night.with_morning_lead()
    expect front_headlines() == ["Bridge", "Bake sale"]
    if each(true, false) {
      kill()
      start([])
    }

    wait_until(oclock(30) - 10s)
    tab = open_tab("/")
    expect page_from(oclock(30) - 1s) == ["Bridge", "Bake sale"]
    expect tab.texts(css("h3")) == ["Bridge", "Bake sale"]
    expect page_from(oclock(30)) == ["Budget", "Bake sale"] and night.are_pinned() == [true, false]
    wait(5s)
    expect tab.texts(css("h3")) == ["Budget", "Bake sale"]
  })
}

test "a story's own screen follows the pins' times" with test_tabs {
  play(() => {
    night = Night.with_morning_lead()
    tab = night.room.ann.open_tab("/desk/stories/{night.bridge}")
    expect tab.texts(css(".stays li")) == ["Top, position 1, from now until Mar 2, 6:00 AM"]
    expect tab.has_text(css(".reason"), "Pinned to Top, position 1.")
    tab.type("Time to preview", "2027-03-02T06:00")
    expect tab.texts(css(".reason"))
      == ["No room Top is full, with 1 pinned story and 1 newer story."]
  })
}

test "the log gives a pin's times in the zone of the device" with test_tabs {
  play(() => {
    night = Night.with_morning_lead()
    night.pin(1, night.fair, hours(23, 25))
    tab = open_blank_tab()
    tab.set_time_zone("Asia/Kolkata")
    tab.visit("/desk/log")
    sign_in_by_form(tab, "Ann", "a-password")
    expect tab.texts(css("td:nth-child(3)"))[..3] == [
      "Pinned to Top, position 2 (from Mar 2, 2027, 4:30 AM until Mar 2, 2027, 6:30 AM)",
      "Pinned to Top, position 1 (from Mar 2, 2027, 11:30 AM)",
      "Pinned to Top, position 1",
    ]

    tab.click(css("tr:nth-child(2) a"))
    expect tab.has_text(css(".history"), "Pinned to Top, position 1 (from Mar 2, 2027, 11:30 AM)")
  })
}

test "tonight's lead stays while the morning's is postponed or withdrawn" {
  play(() => {
    night = Night.with_morning_lead()
    night.revise(night.budget, it => { it.appears_at = oclock(31) })
    expect page_from(oclock(31) - 1s) == ["Bridge", "Bake sale"]
    expect page_from(oclock(31)) == ["Budget", "Bake sale"]
    wait_until(oclock(32))
    night.withdraw(night.budget)
    expect front_headlines() == ["Bridge", "Bake sale"]
    night.restore(night.budget)
    expect front_headlines() == ["Budget", "Bake sale"]
  })
}

test "a pin with both times lends its position, and locks its story's times until it ends" {
  play(() => {
    night = Night()
    night.pin(0, night.fair, hours(23, 25))
    for (at, lead) in [
      (oclock(22) + 30m, "Bridge"),
      (oclock(23) - 1m, "Bridge"),
      (oclock(23), "Fair"),
      (oclock(25) - 1m, "Fair"),
    ] {
      expect page_from(at) == [lead, "Bake sale"]
      expect night.refusal(() => night.revise(night.fair, it => { it.expires_at = oclock(40) }))
        == "This story is pinned, so you can't change its expiration. Ask an editor."
    }

    expect page_from(oclock(25)) == ["Bridge", "Bake sale"]
    night.revise(night.fair, it => { it.expires_at = oclock(40) })
    expect night.pins(0) == [Pin { story_id: night.bridge }]
  })
}

test "the outlook shows a pin begin and end" with test_tabs {
  play(() => {
    night = Night.with_morning_lead()
    night.pin(0, night.fair, hours(23, 25))
    tab = night.room.ann.open_tab("/desk/outlook")
    expect tab.texts(css(".bar.pinned")) == ["Bridge", "Fair", "Bridge", "Budget"]
    expect tab.is_visible("Fair, from 11:00 PM until Mar 2, 1:00 AM")
    expect tab.is_visible("Budget, from Mar 2, 6:00 AM until Mar 2, 8:00 PM")
  })
}

test "a reporter may postpone a story past its pin's Until, and the pin's times don't move" {
  play(() => {
    night = Night()
    night.pin(0, night.budget, hours(30, 32))
    night.revise(night.budget, it => { it.appears_at = oclock(33) })
    expect night.pins(0)[1].times == hours(30, 32)
    expect page_from(oclock(33)) == ["Bridge", "Budget"]
  })
}

test "a pin with no From replaces the running pins, and leaves one that's still to come" {
  play(() => {
    night = Night.with_morning_lead()
    wait_until(oclock(26))
    night.pin(0, night.fair, Times {})
    expect front_headlines() == ["Fair", "Bake sale"]
    wait_until(oclock(27))
    night.unpin(0, night.fair, Times {})
    expect night.log()[..3] == [
      ("Fair", "Unpinned from Top, position 1", Times {}),
      ("Bridge", "Unpinned from Top, position 1, to make way", Times {}),
      ("Fair", "Pinned to Top, position 1", Times {}),
    ]

    expect front_headlines() == ["Bake sale", "Fair"]
    expect page_from(oclock(30) - 1s) == ["Bake sale", "Fair"]
    expect page_from(oclock(30)) == ["Budget", "Bake sale"] and night.are_pinned() == [true, false]
  })
}

test "a pin with no From moves its story from a running pin, but not from one that's to come" {
  play(() => {
    night = Night()
    for times in [hours(23, 25), hours(30, 31)] { night.pin(0, night.fair, times) }
    wait_until(oclock(24))
    expect night.refusal(() => night.pin(1, night.fair, Times {}))
      == "That would overlap this story's pin in Top, position 1."

    night.pin(1, night.fair, hours(none, 30))
    expect front_headlines() == ["Bridge", "Fair"]
    expect night.pins(0).map(it => it.times) == [Times {}, hours(30, 31)]
    expect night.log()[0]
      == ("Fair", "Unpinned from Top, position 1, for its new pin", hours(23, 25))
  })
}

test "any new pin replaces its position's pins of expired stories, even withdrawn ones" {
  play(() => {
    night = Night()
    [gale, rumor, fog] = ["Gale", "Rumor", "Fog"].map(headline => {
      night.room.file(headline, night.room.city, from: 22, until: 26)
    }) else never

    night.pin(0, gale, hours(23, none))
    night.pin(0, rumor, hours(24, 40))
    night.pin(1, fog, Times {})
    for id in [rumor, night.bridge] { night.withdraw(id) }
    wait_until(oclock(26))
    night.pin(0, night.budget, hours(30, none))
    expect night.pins(0).map(it => copy it.story_id) == [night.bridge, night.budget]
    expect night.pins(1) == [Pin { story_id: fog }]
    expect night.log()[..2] == [
      ("Rumor", "Unpinned from Top, position 1, to make way", hours(24, 40)),
      ("Gale", "Unpinned from Top, position 1, to make way", hours(23, none)),
    ]
  })
}

test "a new pin is refused, with the reason" {
  play(() => {
    night = Night.with_morning_lead()
    refusals: List<(Times, Text)> = [
      (hours(21, none), "From has to be in the future."),
      (hours(22, none), "From has to be in the future."),
      (hours(none, 22), "Until has to be in the future."),
      (hours(26, 26), "Until has to be after From."),
      (hours(26, 25), "Until has to be after From."),
      (hours(30, none), "Another pin in this position has the same From."),
      (hours(44, none), "That story will have expired by then."),
    ]

    for (times, why) in refusals {
      expect night.refusal(() => night.pin(0, night.fair, times)) == why
    }

    expect night.refusal(() => night.pin(1, night.budget, hours(none, 30)))
      == "That story won't have appeared before then."
    expect night.refusal(() => night.pin(1, night.bridge, hours(30, none)))
      == "That would overlap this story's pin in Top, position 1."
  })
}

test "a position has six pins at most, and one that has ended doesn't count" {
  play(() => {
    night = Night.with_morning_lead()
    for from in 23..27 { night.pin(0, night.fair, hours(from, from + 1)) }
    expect night.refusal(() => night.pin(0, night.fair, hours(27, 28)))
      == "A position has at most 6 pins. Remove one first."

    // What she saw at 10 PM will do, since nobody has changed it.
    seen = night.spot(0)
    wait_until(oclock(24))
    night.room.eve.send(Server.pins.pin(seen, night.fair, hours(27, 28)))
    expect night.pins(0).size == 6
    expect night.log()[..2].map(it => it.2) == [hours(27, 28), hours(26, 27)]

    // A pin with no From takes the place of two here.
    night.pin(0, night.bake_sale, Times {})
    expect night.pins(0).size == 5
  })
}

test "a story whose pin has ended can be pinned again with no times" {
  play(() => {
    night = Night()
    night.pin(0, night.fair, hours(23, 24))
    wait_until(oclock(24))
    night.pin(1, night.fair, Times {})
    expect front_headlines() == ["Bridge", "Fair"]
    expect night.log()[..2].map(it => copy it.1)
      == ["Pinned to Top, position 2", "Pinned to Top, position 1"]
  })
}

test "a block can't be made too small for a pin until that ends" {
  play(() => {
    night = Night()
    night.pin(1, night.bake_sale, hours(24, 26))
    cut = Edit.of(Settings { title: "Top", size: 2 }, Settings { title: "Top", size: 1 })
    for at in [oclock(23), oclock(26) - 1m] {
      wait_until(at)
      expect night.refusal(() => {
        _ = night.room.eve.send(Server.blocks.change(night.top, cut))
      }) == "A story is pinned at position 2. Unpin it first."
    }

    wait_until(oclock(26))
    _ = night.room.eve.send(Server.blocks.change(night.top, cut))
    expect front_headlines() == ["Bridge"]
  })
}

test "the log has the pins that go with a block, and one that has ended doesn't hold that up" {
  play(() => {
    night = Night.with_morning_lead()
    night.pin(1, night.fair, hours(23, 24))
    [seen] = night.room.eve.send(Server.blocks.list()) else never
    wait_until(oclock(24))
    night.room.eve.send(Server.blocks.remove(Seen.of(seen)))
    expect night.log()[..3] == [
      ("Budget", "Unpinned from Top, position 1, with its block", hours(30, none)),
      ("Bridge", "Unpinned from Top, position 1, with its block", Times {}),
      ("", "Removed the block Top", Times {}),
    ]
  })
}

// ## Changing a pin

test "a story can lead tonight and be second tomorrow, once its first pin has an Until" {
  play(() => {
    night = Night.with_morning_lead()
    overlap = "That would overlap this story's pin in Top, position 1."
    expect night.refusal(() => night.pin(1, night.bridge, hours(30, none))) == overlap
    night.retime(0, night.bridge, Times {}, hours(none, 30))
    expect night.log()[0]
      == ("Bridge", "Changed the times of its pin in Top, position 1", hours(none, 30))

    expect night.refusal(() => night.pin(1, night.bridge, Times { from: oclock(30) - 1m }))
      == overlap
    night.pin(1, night.bridge, hours(30, none))
    expect night.refusal(() => night.retime(0, night.bridge, hours(none, 30), Times {}))
      == "That would overlap this story's pin in Top, position 2."
    expect page_from(oclock(30)) == ["Budget", "Bridge"] and night.are_pinned() == [true, true]
  })
}

test "an editor moves a From that's still to come, and changes or clears an Until" {
  play(() => {
    night = Night()
    night.pin(0, night.fair, hours(23, 25))
    night.retime(0, night.fair, hours(23, 25), hours(24, 25))
    expect page_from(oclock(23)) == ["Bridge", "Bake sale"]
    wait_until(oclock(24))
    night.retime(0, night.fair, hours(24, 25), hours(24, none))
    expect page_from(oclock(26)) == ["Fair", "Bake sale"]

    night.retime(0, night.bridge, Times {}, hours(none, 27))
    night.retime(0, night.bridge, hours(none, 27), Times {})
    night.retime(0, night.bridge, Times {}, Times {})
    expect night.log()[..2].map(it => copy it.1) == [
      "Cleared the times of its pin in Top, position 1",
      "Changed the times of its pin in Top, position 1",
    ]
  })
}

test "a changed pin is refused, with the reason" {
  play(() => {
    night = Night.with_morning_lead()
    for times in [hours(23, 24), hours(24, 26)] { night.pin(0, night.fair, times) }
    wait_until(oclock(24))
    has_begun = "This pin has begun, so its From can't be moved."
    refusals: List<(Text, Times, Times, Text)> = [
      (night.fair, hours(23, 24), hours(23, 25), "That pin has ended."),
      (night.fair, hours(27, 28), hours(27, 29), "Another editor has moved or removed that pin."),
      (night.fair, hours(24, 26), hours(25, 26), has_begun),
      (night.bridge, Times {}, hours(25, none), has_begun),
      (night.fair, hours(24, 26), hours(24, 24), "Until has to be in the future."),
      (night.budget, hours(30, none), Times {}, "From has to be in the future."),
      (night.budget, hours(30, none), hours(24, none), "From has to be in the future."),
      (night.budget, hours(30, none), hours(30, 30), "Until has to be after From."),
      (night.budget, hours(30, none), hours(28, 30), "That story won't have appeared before then."),
      (night.budget, hours(30, none), hours(44, none), "That story will have expired by then."),
    ]

    for (id, was, times, why) in refusals {
      expect night.refusal(() => night.retime(0, id, was, times)) == why
    }

    night.pin(0, night.bake_sale, hours(32, none))
    expect night.refusal(() => night.retime(0, night.budget, hours(30, none), hours(32, none)))
      == "Another pin in this position has the same From."
    night.withdraw(night.budget)
    expect night.refusal(() => night.retime(0, night.budget, hours(30, none), hours(31, none)))
      == "That story has been withdrawn."
  })
}

test "a reporter can't add, change or remove a pin" {
  play(() => {
    night = Night.with_morning_lead()
    (ann, seen, budget) = (night.room.ann, night.spot(0), night.pins(0)[1])
    expect ann.send(Server.pins.pin(seen, night.fair, hours(23, 24))) fails e
      and e.kind is :forbidden
    expect ann.send(Server.pins.retime(seen, budget, hours(31, none))) fails e
      and e.kind is :forbidden
    expect ann.send(Server.pins.unpin(seen, budget)) fails e and e.kind is :forbidden
  })
}

test "a request is refused if another editor has changed a pin's Until while it was on its way" {
  play(() => {
    night = Night()
    night.pin(1, night.bake_sale, hours(24, 25))
    (eve, seen, shown) = (night.room.eve, night.spot(1), night.pins(1)[0])
    [block] = eve.send(Server.blocks.list()) else never
    invited("Di", :editor).0.send(Server.pins.retime(seen, shown, hours(24, 26)))
    if each(true, false) { wait_until(oclock(25)) }

    expect eve.send(Server.pins.unpin(seen, shown)) fails e and e.code == "changed_elsewhere"
    expect eve.send(Server.pins.retime(seen, shown, hours(24, 27))) fails e
      and e.code == "changed_elsewhere"
    expect eve.send(Server.pins.pin(seen, night.fair, hours(28, none))) fails e
      and e.code == "changed_elsewhere"
    expect eve.send(Server.blocks.remove(Seen.of(block))) fails e and e.code == "changed_elsewhere"
    expect night.pins(1).map(it => it.times) == [hours(24, 26)]
  })
}

test "of two editors who at once give a story overlapping pins in two positions, one succeeds" {
  play(() => {
    night = Night()
    night.pin(0, night.fair, hours(23, 24))
    (di, _) = invited("Di", :editor)
    longer = Server.pins.retime(night.spot(0), night.pins(0)[1], hours(23, 26))
    second = Server.pins.pin(night.spot(1), night.fair, hours(25, 27))
    simulate(only: [], () => {
      replies = tasks.map_index(2, i => {
        if i == 0 { night.room.eve.post_call(longer) } else { di.post_call(second) }
      })

      [is_longer, is_second] = replies.map(reply => reply.status() == 200) else never
      expect is_longer != is_second and replies.count(reply => reply.contains("would overlap")) == 1
      expect night.pins(0)[1].times == hours(23, if is_longer { 26 } else { 24 })
      expect night.pins(1).is_empty() == is_longer
    })
  })
}
