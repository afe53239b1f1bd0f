import test_server
import test_tabs { BrowserTab, becomes_true, css, open_tab }
import server/scenarios { anonymous, kill, start, wait }
import ./filing
import ./main { play }
import ./newsroom { Newsroom, filing_of, oclock }

with scenarios

// The headlines that a reader is sent, with a dash for an empty position.
pub fn front_headlines() -> List<Text> {
  anonymous()
    .send(Server.paper.front())
    .flat_map(it => it.teasers.map(found => found?.headline else "-"))
}

fn headlines_in(tab: BrowserTab, title: Str) -> List<Text> {
  tab.texts(css("section[aria-label='{title}'] h3"))
}

test "a reader gets the newest stories of each block, and finds the rest under their topic"
    with test_tabs {
  play(() => {
    room = Newsroom()
    _ = (
      room.add_block("Top", none, 1),
      room.add_block("Town", room.city, 2),
      room.add_block("Back", room.sport, 2),
    )
    for headline in ["Fair", "Flood", "Bridge"] { _ = room.file(headline, room.city) }
    _ = room.file("Derby", room.sport)

    tab = open_tab("/")
    expect tab.texts(css("h2")) == ["Top", "Town"]
    expect headlines_in(tab, "Top") == ["Derby"]
      and headlines_in(tab, "Town") == ["Bridge", "Flood"]
    expect tab.texts(css(".kicker")) == ["Sport"]
    expect tab.texts(css(".byline"))[0] == "Ann · 9:00 AM"

    tab.click("City")
    expect tab.texts(css("h3")) == ["Bridge", "Flood", "Fair"]
    tab.click("Fair")
    expect tab.texts(css("article p"))
      == ["Fair, in brief.", "By Ann · Mar 1, 2027, 9:00 AM", "Fair, in full.", "More follows."]
    tab.back()
    expect tab.is_visible("Bridge")
    tab.forward()
    expect tab.is_visible("Fair, in full.")
  })
}

test "an open page gains a story at its time and loses it at its expiration" with test_tabs {
  play(() => {
    room = Newsroom()
    _ = room.add_block("Top", none, 1)
    var flash = filing_of("Flash", room.city)
    (flash.appears_at, flash.expires_at) = (oclock(9) + 1m, oclock(9) + 2m)
    _ = room.ann.send(Server.filing.add(flash))

    tab = open_tab("/")
    wait(50s)
    expect not tab.received_text().contains("Flash")
    expect becomes_true(15s, () => tab.is_visible("Flash"))
    expect becomes_true(65s, () => not tab.is_visible("Flash"))
  })
}

test "Back doesn't bring a withdrawn story back to the screen" with test_tabs {
  play(() => {
    room = Newsroom()
    (_, id) = (room.add_block("Top", none, 1), room.file("Rumor", room.city))
    tab = open_tab("/")
    tab.click("Rumor")
    tab.click("Front page")
    room.withdraw(id)
    expect becomes_true(3s, () => not tab.is_visible("Rumor"))

    // This keeps on the screen what's otherwise there only until the server answers.
    tab.set_network(:offline)
    tab.back()
    expect not tab.screen().contains("Rumor")
  })
}

type Ending = withdrawal | embargo | expiration

test "neither Back nor Forward shows a story that has gone, on any of the readers' screens"
    with test_tabs {
  set_time_limit(5m)
  play(() => {
    room = Newsroom()
    _ = (
      room.add_block("Top", none, 3),
      room.file("Fair", room.city),
      room.file("Derby", room.sport),
    )
    rumor = filing.Filing { ..filing_of("Rumor", room.city), expires_at: oclock(9) + 1m }
    id = room.ann.send(Server.filing.add(rumor))

    tab = open_tab("/topics/{room.sport}")
    (links, query) =
      each(("Front page", "front"), ("City", "topic_page"), ("City,Rumor", "full_story"))
    for label in links.split(',') { tab.click(label) }
    expect tab.is_visible("Rumor")
    returns_by_back = each(true, false)
    if returns_by_back { tab.click("Sport") } else { tab.back() }

    match each(Ending.all) {
      :withdrawal => room.withdraw(id)
      :embargo => room.revise(room.eve, id, it => { it = filing_of("Rumor", room.city, from: 20) })
      :expiration => wait(1m)
    }

    // Either nothing gets through, or just the screen's own query is lost.
    wait(5s)
    lost: Text = each("/_calls/", "/_calls/paper/{query}")
    tab.set_network(:lost_request(test_server.every_time), only: lost)
    if returns_by_back { tab.back() } else { tab.forward() }
    expect not tab.screen().contains("Rumor")
  })
}

test "a link to a story or its topic works only while it's live" {
  play(() => {
    (room, reader) = (Newsroom(), anonymous())
    id = room.file("Budget", room.city, from: 10, until: 11)
    for is_live in [false, true, false] {
      is_refused = reader.send(Server.paper.full_story(id)) fails e
        and e.message == "This story isn't available."
      expect is_refused != is_live
      expect (reader.send(Server.paper.topic_page(room.city)) fails _) != is_live
      expect reader.send(Server.paper.head()).topics.is_empty() != is_live
      wait(1h)
    }
  })
}

test "readers are told of an edit only if it came after the story appeared" {
  play(() => {
    room = Newsroom()
    id = room.file("A", room.city, from: 10)
    room.revise(room.ann, id, it => { it = filing_of("B", room.city, from: 10) })
    wait(2h)
    expect anonymous().send(Server.paper.full_story(id)).updated_at is none
    room.revise(room.ann, id, it => { it = filing_of("C", room.city, from: 10) })
    expect anonymous().send(Server.paper.full_story(id)).updated_at?.round_down(1m) == oclock(11)
  })
}

test "the page is the same after a restart" {
  play(() => {
    room = Newsroom()
    _ = room.add_block("Top", none, 2)
    for headline in ["Fair", "Flood", "Bridge"] { _ = room.file(headline, room.city) }
    expect front_headlines() == ["Bridge", "Flood"]
    kill()
    start([])
    expect front_headlines() == ["Bridge", "Flood"]
  })
}
