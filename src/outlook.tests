import test_tabs { css }
import server/scenarios
import ./desk { busy_morning }
import ./main { play }
import ./newsroom { Newsroom }

with scenarios

test "the outlook shows each position's stories, the gaps, and what never gets on" with test_tabs {
  play(() => {
    room = Newsroom()
    _ = (busy_morning(room), room.file("Next week", room.sport, from: 40))
    tab = room.ann.open_tab("/desk/outlook")
    expect tab.texts(css(".shortages div")) == ["Town from 8:00 PM on"]
    expect tab.texts(css(".never-shown .headline")) == ["Derby"]
    expect tab.texts(css("[aria-label=Top] .bar")) == ["Bridge", "Budget"]
    expect tab.texts(css("[aria-label=Town] .bar"))
      == ["Flood", "Seals", "Empty", "Bridge", "Fair", "Empty"]
    expect tab.texts(css(".bar.pinned")) == ["Budget", "Fair"]

    // It's half past ten, so this begins 1.5 hours into the 24, and lasts for 10.
    seals = "Seals, from 12:00 PM until 10:00 PM"
    style = tab.attribute(seals, "style") else never
    expect style.contains("inset-inline-start: 6.25%") and style.contains("width: 41.66")
    noon = tab.attribute(css(".axis:first-child .tick", text: "12 PM"), "style") else never
    expect noon.contains("inset-inline-start: 6.25%")
    tab.click(seals)
    expect tab.is_visible("The page on Mar 1, 2027, 12:00 PM")
  })
}

test "the desk marks the hours at which a position is empty" with test_tabs {
  play(() => {
    room = Newsroom()
    _ = room.add_block("Top", none, 1)
    _ = (
      room.file("Flood", room.city, until: 14),
      room.file("Derby", room.sport, from: 16, until: 32),
    )
    tab = room.ann.open_tab("/desk")
    expect tab.texts(css(".hours .short")) == ["2 PM", "3 PM", "8 AM", "9 AM"]
    expect tab.has_text(css(".next-gap"), "Top runs short from 2:00 PM until 4:00 PM.")
    tab.click("Outlook")
    expect tab.texts(css(".shortages div"))
      == ["Top from 2:00 PM until 4:00 PM", "Top from Mar 2, 8:00 AM on"]
    expect tab.is_visible("Every story gets its turn.")
  })
}

test "the soonest gap is listed first, and leads to its preview" with test_tabs {
  play(() => {
    room = Newsroom()
    _ = (room.add_block("Town", room.city, 1), room.add_block("Back", room.sport, 1))
    _ = (room.file("Flood", room.city, until: 20), room.file("Derby", room.sport, until: 15))
    tab = room.ann.open_tab("/desk/outlook")
    expect tab.texts(css(".shortages div")) == ["Back from 3:00 PM on", "Town from 8:00 PM on"]
    tab.click(css(".shortages li:first-child a"))
    expect tab.texts(css(".fill")) == ["1 of 1", "0 of 1"]
  })
}

test "a story's screen says where it will be, and when" with test_tabs {
  play(() => {
    room = Newsroom()
    tab = room.ann.open_tab("/desk/stories/{busy_morning(room)}")
    expect tab.texts(css(".stays li")) == ["Town, position 1, from 12:00 PM until 10:00 PM"]
    tab.click("Desk")
    tab.click("Bridge")
    expect tab.texts(css(".stays li")) == [
      "Top, position 1, from now until Mar 2, 2:00 AM",
      "Town, position 1, from Mar 2, 2:00 AM on",
    ]
  })
}
