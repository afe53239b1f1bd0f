import test_tabs { css, open_tab, role }
import server/scenarios
import ./account { sign_in_by_form, signed_in }
import ./desk_log
import ./main { play }
import ./paper { front_headlines }
import ./people { invited }

test "only an admin loads the sample, and only into an empty paper" with scenarios, test_tabs {
  play(() => {
    (admin, (eve, _)) = (signed_in("admin"), invited("Eve", :editor))
    expect not eve.open_tab("/desk/layout").is_visible("Load a sample paper")
    expect eve.send(Server.samples.load()) fails e and e.kind is :forbidden

    tab = admin.open_tab("/desk/layout")
    tab.click("Load a sample paper")
    tab.click("Load it")
    expect front_headlines().size == 16 and front_headlines()[0].starts_with("Harbor bridge shut")
    expect not tab.is_visible("Load a sample paper")
    lead_id = admin.send(Server.paper.front())[0].teasers[0]?.id else never
    expect admin.send(Server.desk_log.about_story(lead_id))[0].what
      == "Pinned to Top stories, position 1"
    expect admin.send(Server.samples.load()) fails e and e.kind is :invalid
  })
}

test "the example in README.md runs as shown" with scenarios, test_tabs {
  play(() => {
    tab = open_tab("/desk")
    sign_in_by_form(tab, "admin", "a-password")
    tab.click("Load a sample paper")
    tab.click("Load it")
    (water, seals) =
      ("Water main work closes Alder Street", "Volunteers count a record 61 seals on the bar")
    expect tab.count(css(".block")) == 5 and tab.texts(css(".place .headline")).has(seals)

    tab.click("Pin {water}")
    tab.click(role(:menuitem, name: "Around town"))
    tab.click("Position 1…")
    tab.click("Save pin")
    expect tab.has_text(
      css(".left-off li", showing: seals),
      "No room Top stories and Around town are full, with 2 pinned stories and 5 newer stories.",
    )
    expect open_tab("/").texts(css("[aria-label='Around town'] h3"))[0] == water
  })
}
