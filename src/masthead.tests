import test_tabs { css, open_tab }
import server/scenarios
import ./main { play }
import ./newsroom { Newsroom }

test "an editor names the paper, and a reporter can't" with scenarios, test_tabs {
  play(() => {
    room = Newsroom()
    takeover = Edit.of(room.ann.send(Server.masthead.get()), Masthead { name: "Ann's", motto: "" })
    expect room.ann.send(Server.masthead.change(takeover)) fails e and e.kind is :forbidden

    tab = room.eve.open_tab("/desk/layout")
    tab.type("Name of the paper", "The Lantern")
    tab.type("Motto", "Lit all night")
    tab.click("Save masthead")
    expect open_tab("/").texts(css(".nameplate, .motto")) == ["The Lantern", "Lit all night"]
  })
}
