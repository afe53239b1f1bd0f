import test_tabs { css }
import server/scenarios
import ./account { signed_in }
import ./main { play }
import ./newsroom { Newsroom }

test "an editor adds topics, but not the same one twice" with scenarios, test_tabs {
  play(() => {
    tab = signed_in("admin").open_tab("/desk/layout")
    for name in ["Sport", "arts", " SPORT"] {
      tab.type("New topic", name)
      tab.click("Add topic")
    }

    expect tab.is_visible("There's already a topic called Sport.")
    expect tab.texts(css(".topic-name")) == ["arts", "Sport"]
  })
}

test "a reporter can't add, rename or remove a topic" with scenarios, test_tabs {
  play(() => {
    ann = Newsroom().ann
    expect not ann.open_tab("/desk/layout").is_visible("Add topic")
    expect ann.send(Server.topics.add("Gossip")) fails e and e.kind is :forbidden
    [city, _] = ann.send(Server.topics.list()) else never
    renaming = Server.topics.rename(city.id, Edit.of(city.name, "Town"))
    expect ann.send(renaming) fails e and e.kind is :forbidden
    expect ann.send(Server.topics.remove(Seen.of(city))) fails e and e.kind is :forbidden
  })
}

test "a topic can always be renamed, but is only removed if nothing uses it"
    with scenarios, test_tabs {
  play(() => {
    room = Newsroom()
    _ = (room.file("Flood", room.city), room.add_block("Back page", room.sport, 1))
    _ = room.eve.send(Server.topics.add("Arts"))
    tab = room.eve.open_tab("/desk/layout")
    tab.click("Remove the topic City")
    expect tab.has_text(css("body"), "City has stories, so it can be renamed but not removed.")
    tab.click("Remove the topic Sport")
    expect tab.has_text(css("body"), "The block Back page is filled from Sport.")
    tab.click("Remove the topic Arts")
    tab.click("Rename the topic City")
    tab.type("Name of the topic", "Town")
    tab.click("Rename")
    expect tab.texts(css(".topic-name")) == ["Sport", "Town"]
  })
}
