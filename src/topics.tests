import test_tabs { css }
import server/scenarios
import ./account { joined, signed_in }
import ./main { play }

test "an editor adds topics, but not the same one twice" with scenarios, test_tabs {
  play(() => {
    tab = signed_in("admin").open_tab("/desk/layout")
    for name in ["Sport", "arts", " SPORT"] {
      tab.type("New topic", name)
      tab.click("Add topic")
    }

    expect tab.is_visible("There's already a topic called Sport.")
    expect tab.texts(css(".topic-name")) == ["arts", "Sport"]
  })
}

test "a reporter can't add a topic" with scenarios, test_tabs {
  play(() => {
    ann = joined("ann")
    expect not ann.open_tab("/desk/layout").is_visible("Add topic")
    expect ann.send(Server.topics.add("Gossip")) fails e and e.kind is :forbidden
  })
}
