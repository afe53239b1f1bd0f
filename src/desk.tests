import test_tabs { BrowserTab, css, open_tab }
import server/scenarios { anonymous, wait }
import ./account { sign_in_by_form }
import ./main { play }
import ./newsroom { Newsroom, oclock, tab_in }
import ./pins { spot }

with scenarios

// Two blocks for the city, and a story for each reason to be left off. Returns the id of Seals,
// which there's no room for until noon.
pub fn busy_morning(room: Newsroom) -> Text {
  (top, town) = (room.add_block("Top", room.city, 1), room.add_block("Town", room.city, 2))
  room.eve.send(Server.pins.pin(spot(town, 1), room.file("Fair", room.city, until: 20)))
  room.eve.send(Server.pins.pin(spot(top, 0), room.file("Budget", room.city, from: 26)))
  seals = room.file("Seals", room.city, until: 22)
  _ = (room.file("Flood", room.city, until: 12), room.file("Bridge", room.city))
  _ = (room.file("Gale", room.city, until: 10), room.file("Derby", room.sport))
  room.withdraw(room.file("Rumor", room.city))
  wait(90m)
  seals
}

fn placed(tab: BrowserTab) -> List<Text> { tab.texts(css(".place .headline")) }

test "a reporter sees what's in each position, and why each other story isn't" with test_tabs {
  play(() => {
    room = Newsroom()
    _ = busy_morning(room)
    tab = room.ann.open_tab("/desk")
    expect placed(tab) == ["Bridge", "Flood", "Fair"]
    expect tab.texts(css(".pinned .headline")) == ["Fair"]
    expect tab.texts(css(".pin")) == [
      "Budget, with no times. The story can't appear before Mar 2, 2:00 AM.",
      "Fair, with no times. This pin holds the position.",
    ]

    expect tab.texts(css(".left-off h2")) == ["Left off (5)"]
    expect tab.texts(css(".left-off .headline")) == ["Derby", "Seals", "Budget", "Rumor", "Gale"]
    expect tab.texts(css(".left-off .byline"))[1..3]
      == ["City · Ann · 9:00 AM", "City · Ann · Mar 2, 2:00 AM"]
    expect tab.texts(css(".reason")) == [
      "No block No block takes Sport stories.",
      "No room Top and Town are full, with 1 pinned story and 2 newer stories.",
      "Too early It can't appear before Mar 2, 2:00 AM.",
      "Withdrawn It stays off until an editor restores it.",
      "Expired Its run ended at 10:00 AM.",
    ]
  })
}

test "staff preview any hour, and the address keeps it" with test_tabs {
  play(() => {
    room = Newsroom()
    _ = busy_morning(room)
    tab = room.ann.open_tab("/desk")
    tab.click("Preview 11:00 PM")
    tab.reload()
    expect tab.is_visible("The page on Mar 1, 2027, 11:00 PM")
    expect placed(tab) == ["Bridge"] and tab.texts(css(".fill")) == ["1 of 1", "0 of 2"]
    expect tab.texts(css(".pin"))[1] == "Fair, with no times. The story has expired."

    tab.type("Time to preview", "2027-03-01T09:30")
    expect placed(tab) == ["Gale", "Bridge", "Fair"] and tab.has_text(css("hgroup"), "not a record")
    tab.click("Preview 2:00 AM")
    tab.click("As readers see it")
    expect tab.texts(css("h3")) == ["Budget", "Bridge"]
    tab.click("Budget")
    expect tab.is_visible("Budget, in full.")
    tab.back()
    tab.click("Now")
    expect tab.texts(css("h3")) == ["Bridge", "Flood", "Fair"]
  })
}

test "hours and times are in the person's own zone" with test_tabs {
  play(() => {
    room = Newsroom()
    _ = busy_morning(room)
    tab = tab_in("Asia/Kolkata", "/desk")
    sign_in_by_form(tab, "Ann", "a-password")
    tab.click("Preview 7:00 AM")
    expect tab.texts(css(".standing"))[0] == "The story can't appear before 7:30 AM."
    tab.type("Time to preview", "2027-03-02T07:30")
    expect placed(tab) == ["Budget", "Bridge"]
  })
}

test "when an hour comes, readers get just what its preview showed" {
  play(() => {
    room = Newsroom()
    _ = busy_morning(room)
    previews = [11, 12, 13].map(hour => room.ann.send(Server.desk.preview(oclock(hour) + 30m)))
    for foreseen in previews {
      wait(1h)
      expect anonymous().send(Server.paper.front()) == foreseen.sections
    }
  })
}

test "the desk lists a story from a week before it appears until a day after it expires" {
  play(() => {
    room = Newsroom()
    _ = room.file("Budget", room.city, from: 200, until: 210)
    counts = [-9_000_000, 31, 32, 233, 234, 60_000_000].map(hour => {
      room.ann.send(Server.desk.preview(oclock(hour))).left_off.size
    })

    expect counts == [0, 0, 1, 1, 0, 0]
  })
}

test "a story's own screen explains it at any time" with test_tabs {
  play(() => {
    room = Newsroom()
    tab = room.ann.open_tab("/desk/stories/{busy_morning(room)}")
    expect tab.has_text(css(".reason"), "Top and Town are full")
    tab.type("Time to preview", "2027-03-01T12:00")
    expect tab.has_text(css(".reason"), "In Town, position 1.")
    tab.type("Time to preview", "2999-01-01T00:00")
    expect tab.has_text(css(".reason"), "Its run ended at Mar 1, 2027, 10:00 PM.")
  })
}

test "a reader can't preview the page, or ask about a story" with test_tabs {
  play(() => {
    id = busy_morning(Newsroom())
    expect open_tab("/desk").is_visible("Sign in")
    expect anonymous().send(Server.desk.preview(oclock(30))) fails e and e.kind is :signed_out
    expect anonymous().send(Server.desk.why(id, none)) fails e and e.kind is :signed_out
  })
}
