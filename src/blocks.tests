import test_tabs { BrowserTab, becomes_true, css }
import server/scenarios
import ./main { play }
import ./newsroom { Newsroom }
import ./pins { spot }

with scenarios

fn titles(tab: BrowserTab) -> List<Text> { tab.texts(css(".block-summary strong")) }

test "an editor adds a block, changes it and removes it" with test_tabs {
  play(() => {
    tab = Newsroom().eve.open_tab("/desk/layout")
    tab.click("Add block")
    tab.type("Title", "Back page")
    tab.type("Topic", "Sport")
    tab.type("Number of stories", "13")
    tab.click("Save block")
    expect tab.is_visible("A block holds from 1 to 12 stories.")
    tab.type("Number of stories", "4")
    tab.click("Save block")
    expect tab.texts(css(".block-summary small")) == ["Sport · 4 stories · Columns"]

    tab.click("Edit Back page")
    tab.type("Topic", "Any topic")
    tab.type("Number of stories", "1")
    tab.type("Look", "lead")
    tab.click("Save block")
    expect tab.texts(css(".block-summary small")) == ["Any topic · 1 story · Lead"]

    tab.click("Remove Back page")
    tab.click("Remove")
    expect tab.is_visible("The front page is blank until it has a block.")
  })
}

test "a block that's moved stays there while it's saved, and a reporter sees it move"
    with test_tabs {
  play(() => {
    room = Newsroom()
    for title in ["First", "Second", "Third"] { _ = room.add_block(title, none, 1) }
    (eves, anns) = (room.eve.open_tab("/desk/layout"), room.ann.open_tab("/desk/layout"))
    eves.set_network(:late_request(2s))
    eves.focus("Move Third")
    for key in ["space", "arrowup", "space"] { eves.press(key) }
    expect titles(eves) == ["First", "Third", "Second"]
    expect becomes_true(5s, () => titles(anns) == ["First", "Third", "Second"])
  })
}

test "a reporter can look at the layout, but not change it" with test_tabs {
  play(() => {
    room = Newsroom()
    id = room.add_block("Top", none, 2)
    expect room.ann.open_tab("/desk/layout").count(css("main button")) == 0

    [top] = room.ann.send(Server.blocks.list()) else never
    mine = Settings { title: "Mine" }
    expect room.ann.send(Server.blocks.add(mine)) fails e and e.kind is :forbidden
    expect room.ann.send(Server.blocks.change(id, Edit.of(top.settings, mine))) fails e
      and e.kind is :forbidden
    expect room.ann.send(Server.blocks.move(id, none)) fails e and e.kind is :forbidden
    expect room.ann.send(Server.blocks.remove(Seen.of(top))) fails e and e.kind is :forbidden
  })
}

test "a screen that's behind can't overwrite or remove a block" {
  play(() => {
    room = Newsroom()
    id = room.add_block("Top", none, 2)
    [top] = room.eve.send(Server.blocks.list()) else never
    _ = room.eve.send(Server.blocks.change(id, Edit.of(top.settings, Settings { title: "Latest" })))
    late_change = Server.blocks.change(id, Edit.of(top.settings, Settings { title: "News" }))
    expect room.eve.send(late_change) fails e and e.code == "changed_elsewhere"
    expect room.eve.send(Server.blocks.remove(Seen.of(top))) fails e
      and e.code == "changed_elsewhere"
    expect room.add_block("Lost", "no-such-topic", 1) fails e
      and e.message == "Choose one of the topics."
  })
}

test "a block isn't removed if another editor has replaced its pin since it was shown" {
  play(() => {
    room = Newsroom()
    (top, fair) = (room.add_block("Top", none, 1), room.file("Fair", room.city))
    room.eve.send(Server.pins.pin(spot(top, 0), fair))
    [as_it_was] = room.eve.send(Server.blocks.list()) else never
    room.eve.send(Server.pins.pin(spot(top, 0, fair), room.file("Flood", room.city)))
    expect room.eve.send(Server.blocks.remove(Seen.of(as_it_was))) fails e
      and e.code == "changed_elsewhere"
  })
}
