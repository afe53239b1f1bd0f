import test_tabs
import server/scenarios
import ./account { signed_in }
import ./desk_log
import ./main { play }
import ./paper { front_headlines }
import ./people { invited }

test "only an admin loads the sample, and only into an empty paper" with scenarios, test_tabs {
  play(() => {
    (admin, (eve, _)) = (signed_in("admin"), invited("Eve", :editor))
    expect not eve.open_tab("/desk/layout").is_visible("Load a sample paper")
    expect eve.send(Server.samples.load()) fails e and e.kind is :forbidden

    tab = admin.open_tab("/desk/layout")
    tab.click("Load a sample paper")
    tab.click("Load it")
    expect front_headlines().size == 16 and front_headlines()[0].starts_with("Harbor bridge shut")
    expect not tab.is_visible("Load a sample paper")
    lead_id = admin.send(Server.paper.front())[0].teasers[0]?.id else never
    expect admin.send(Server.desk_log.about_story(lead_id))[0].what
      == "Pinned to Top stories, position 1"
    expect admin.send(Server.samples.load()) fails e and e.kind is :invalid
  })
}
