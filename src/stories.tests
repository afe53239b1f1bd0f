import test_tabs { BrowserTab, css, wait }
import server/scenarios
import ./main { play }
import ./newsroom { Newsroom, filing_of }
import ./filing

with scenarios

fn headlines(tab: BrowserTab) -> List<Text> { tab.texts(css("td .headline")) }

test "the list has every story, newest first, and can be searched, filtered and sorted"
    with test_tabs {
  play(() => {
    room = Newsroom()
    _ = room.file("Derby day", room.sport, from: 20, until: 30)
    _ = room.file("Bridge shut", room.city, until: 10)
    _ = room.eve.send(Server.filing.add(filing_of("Bridge opens", room.city, from: 10)))
    wait(90m)

    tab = room.ann.open_tab("/desk/stories")
    expect headlines(tab) == ["Derby day", "Bridge opens", "Bridge shut"]
    expect tab.texts(css("td .badge")) == ["Scheduled", "Live", "Expired"]
    expect tab.texts(css("td"))[2..6]
      == ["Sport", "Ann", "Mar 1, 2027, 8:00 PM", "Mar 2, 2027, 6:00 AM"]
    tab.click("Only mine")
    expect headlines(tab) == ["Derby day", "Bridge shut"]
    tab.visit("/desk/stories?search=BRIDGE+eve")
    expect headlines(tab) == ["Bridge opens"]
    tab.visit("/desk/stories?filter=topic:{room.city},status:expired,status:scheduled")
    expect headlines(tab) == ["Bridge shut"]
    tab.visit("/desk/stories?sort=expires_at")
    expect headlines(tab) == ["Bridge shut", "Derby day", "Bridge opens"]
  })
}

test "the second page starts where the first one ends" {
  play(() => {
    room = Newsroom()
    for number in 1..=27 { _ = room.file("Story {number}", room.city) }
    second = room.ann.send(Server.stories.list(Query { page: 2, page_size: 25 }))
    expect second.total == 27 and second.rows.map(row => row.headline) == ["Story 2", "Story 1"]
  })
}
