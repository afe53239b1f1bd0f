import calls { Edit }
import tasks
import test_tabs { css, open_tab, role }
import server/scenarios { kill, start, wait }
import ./blocks
import ./desk { busy_morning }
import ./layout { Settings }
import ./main { play }
import ./newsroom { Newsroom }
import ./paper { front_headlines }
import ./people { invited }

with scenarios

pub fn spot(block_id: Str, position: Int, pinned: Text? = none) -> Seen<Spot> {
  pins: List<Pin> = if pinned is some(story_id) { [Pin { story_id }] } else { [] }
  Seen.of(Spot { block_id, position, pins })
}

test "a pinned story holds its position against newer ones, until it's moved or unpinned" {
  play(() => {
    room = Newsroom()
    (top, town) = (room.add_block("Top", none, 2), room.add_block("Town", room.city, 3))
    fair = room.file("Fair", room.city)
    room.eve.send(Server.pins.pin(spot(top, 0), fair))
    for headline in ["Flood", "Bridge", "Fire"] { _ = room.file(headline, room.city) }
    kill()
    start([])
    expect front_headlines() == ["Fair", "Fire", "Bridge", "Flood"]
    room.eve.send(Server.pins.pin(spot(town, 2), fair))
    expect front_headlines() == ["Fire", "Bridge", "Flood", "-", "Fair"]
    room.eve.send(Server.pins.unpin(spot(town, 2, fair), Pin { story_id: fair }))
    expect front_headlines() == ["Fire", "Bridge", "Flood", "Fair"]
  })
}

test "a pinned story isn't shown early, or after its withdrawal or expiration" {
  play(() => {
    room = Newsroom()
    (top, _) = (room.add_block("Top", none, 1), room.file("Fair", room.city))
    budget = room.file("Budget", room.city, from: 10, until: 11)
    room.eve.send(Server.pins.pin(spot(top, 0), budget))
    expect front_headlines() == ["Fair"]
    wait(1h)
    _ = room.file("Flood", room.city)
    expect front_headlines() == ["Budget"]

    ending = each("has been withdrawn", "has expired")
    if ending == "has expired" { wait(1h) } else { room.withdraw(budget) }

    expect front_headlines() == ["Flood"]
    expect room.eve.send(Server.pins.pin(spot(top, 0, budget), budget)) fails e
      and e.message == "That story {ending}."
  })
}

test "of three editors who pin to the same position at once, one succeeds" {
  play(() => {
    room = Newsroom()
    top = room.add_block("Top", none, 1)
    names = ["Di", "Ed", "Flo"]
    editors = names.map(name => invited(name, :editor).0)
    ids = names.map(name => room.file(name, room.city))
    simulate(only: [], () => {
      replies = tasks.map_index(3, i => editors[i].post_call(Server.pins.pin(spot(top, 0), ids[i])))
      expect replies.count(reply => reply.contains("Another editor has just changed the pin")) == 2
      winner = replies.find_where(reply => reply.status() == 200) else never
      expect front_headlines() == [names[winner]]
    })
  })
}

test "a reporter can't pin or unpin" {
  play(() => {
    room = Newsroom()
    (top, fair) = (room.add_block("Top", none, 1), room.file("Fair", room.city))
    expect room.ann.send(Server.pins.pin(spot(top, 0), fair)) fails e and e.kind is :forbidden
    room.eve.send(Server.pins.pin(spot(top, 0), fair))
    expect room.ann.send(Server.pins.unpin(spot(top, 0, fair), Pin { story_id: fair })) fails e
      and e.kind is :forbidden
  })
}

test "a screen that's behind can't lose a pin, or pin where there's no position" {
  play(() => {
    room = Newsroom()
    (top, fair) = (room.add_block("Top", none, 2), room.file("Fair", room.city))
    [as_it_was] = room.eve.send(Server.blocks.list()) else never
    room.eve.send(Server.pins.pin(spot(top, 1), fair))

    smaller = Edit.of(as_it_was.settings, Settings { title: "Top", size: 1 })
    expect room.eve.send(Server.blocks.change(top, smaller)) fails e and e.kind is :invalid
    expect room.eve.send(Server.blocks.remove(Seen.of(as_it_was))) fails e
      and e.code == "changed_elsewhere"
    expect room.eve.send(Server.pins.pin(spot(top, each(-1, 2)), fair)) fails e
      and e.message == "Top no longer has that position."
    expect room.eve.send(Server.pins.pin(spot("gone", 0), fair)) fails e and e.kind is :not_found
    expect room.eve.send(Server.pins.pin(spot(top, 0), "unknown")) fails e and e.kind is :not_found
  })
}

// ## Through the page

test "a reader's page leaves a space above a pinned story, so that it doesn't move up"
    with test_tabs {
  play(() => {
    room = Newsroom()
    top = room.add_block("Top", none, 3)
    room.eve.send(Server.pins.pin(spot(top, 1), room.file("Fair", room.city)))
    tab = open_tab("/")
    expect tab.texts(css(".places > :nth-child(2):last-child h3")) == ["Fair"]
    expect room.eve.open_tab("/desk/layout").has_text(css(".block-summary"), "· 1 pinned")
  })
}

test "an editor pins and unpins from the desk, and a reporter has no such buttons" with test_tabs {
  play(() => {
    room = Newsroom()
    _ = busy_morning(room)
    expect room.ann.open_tab("/desk").count(css(".place button, .left-off button")) == 0

    tab = room.eve.open_tab("/desk")
    tab.click("Pin Flood here")
    tab.click("Unpin Fair, with no times")
    expect tab.texts(css(".pinned .headline")) == ["Flood"]
    expect front_headlines() == ["Bridge", "Flood", "Seals"]

    tab.click("Pin Derby")
    tab.click(role(:menuitem, name: "Top"))
    tab.click("Position 1…")
    tab.click("Save pin")
    expect front_headlines() == ["Derby", "Flood", "Bridge"]

    tab.click("More for Town, position 2")
    tab.click("Choose a story to pin…")
    expect tab.texts(css("dialog .headline"))
      == ["Budget", "Derby", "Bridge", "Flood", "Seals", "Fair"]
    tab.type("Find a story", "fai")
    tab.press("enter")
    tab.click("Save pin")
    expect front_headlines() == ["Derby", "Flood", "Fair"]

    tab.click("Log")
    expect tab.texts(css("td:nth-child(4)"))[..4] == ["Fair", "Budget", "Derby", "Fair"]
    expect tab.texts(css("td:nth-child(3)"))[..4] == [
      "Pinned to Town, position 2",
      "Unpinned from Top, position 1, to make way",
      "Pinned to Top, position 1",
      "Unpinned from Town, position 2",
    ]
  })
}

test "an editor withdraws the story that they chose, though another has taken its position"
    with test_tabs {
  play(() => {
    room = Newsroom()
    _ = (room.add_block("Top", none, 2), room.file("Rumor", room.city))
    tab = room.eve.open_tab("/desk")
    tab.click("More for Top, position 1")
    tab.click("Withdraw…")
    _ = room.file("Flood", room.city)
    wait(3s)
    tab.type("Reason, for the log", "Untrue")
    tab.click("Withdraw story")
    expect front_headlines() == ["Flood"]
  })
}
