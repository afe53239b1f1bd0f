import test_tabs { css }
import extra/data_table { Query }
import server/scenarios { anonymous, wait }
import ./account { joined, sign_in_by_form, signed_in }
import ./main { play }
import ./newsroom { Newsroom, edit_form, filing_of, oclock, start_field }
import ./stories

with scenarios

test "a story needs a topic, and an expiration that's still to come and after its start" {
  play(() => {
    room = Newsroom()
    expect room.file("Flood", "no-such-topic") fails e and e.message == "Choose one of the topics."
    expect room.file("Flood", room.city, from: 5, until: 9) fails e
      and e.message == "That time has already passed."
    expect room.file("Flood", room.city, from: 12, until: each(11, 12)) fails e
      and e.message == "A story has to expire after it appears."
  })
}

test "a story is dated from when it's filed, if its earliest time has passed" {
  play(() => {
    room = Newsroom()
    id = room.file("Flood", room.city, from: 3)
    expect room.saved(id) == filing_of("Flood", room.city, from: 9)
  })
}

test "a story can be edited by its writer and by an editor, and by nobody else" {
  play(() => {
    (room, bo) = (Newsroom(), joined("Bo"))
    id = room.file("Flod", room.city)
    [first, second, third] =
      ["Flod", "Flood", "Floods"].map(it => filing_of(it, room.city)) else never
    correction = Server.filing.revise(id, Edit.of(first, second))
    expect anonymous().send(correction) fails e and e.kind is :signed_out
    expect bo.send(correction) fails e
      and e.message == "Only its writer or an editor can change this story."
    expect bo.send(Server.filing.locks(id)) fails e and e.kind is :forbidden
    expect room.ann.send(correction) == second
    _ = room.eve.send(Server.filing.revise(id, Edit.of(second, third)))
    expect room.saved(id) == third
    expect room.ann.send(correction) fails e and e.code == "changed_elsewhere"
  })
}

test "an expired story can be corrected, and keeps its times" {
  play(() => {
    room = Newsroom()
    id = room.file("Flod", room.city, until: 10)
    wait(2h)
    room.revise(room.ann, id, it => { it = filing_of("Flood", room.city, until: 10) })
  })
}

// ## Through the page

test "a reporter can read a colleague's story, but is only offered Edit on their own"
    with test_tabs {
  play(() => {
    room = Newsroom()
    id = room.file("Flood", room.city, from: 20)
    expect room.ann.open_tab("/desk/stories/{id}").is_visible("Edit")
    bos = joined("Bo").open_tab("/desk/stories/{id}")
    expect bos.is_visible("Flood, in full.") and not bos.is_visible("Edit")
    bos.visit("/desk/stories/{id}/edit")
    expect bos.is_visible("Only its writer or an editor can change this story.")
  })
}

test "a reporter files a story once, whatever the network does" with test_tabs {
  play(() => {
    room = Newsroom()
    tab = room.ann.open_tab("/desk/stories")
    tab.click("File a story")
    tab.type("Headline", "Budget passes")
    tab.type("Story", "It passed.")
    tab.type("Topic", "City")
    tab.type(start_field, "2027-03-03T18:00")
    expect tab.is_visible("It's kept from readers until Mar 3, 2027, 6:00 PM, your time.")
    tab.click("File story")
    expect tab.is_visible("A story has to expire after it appears.")

    tab.click("6 hours")
    tab.set_network(each(:ok, :lost_reply(1), :repeat(5s)))
    tab.click("File story")
    wait(45s)
    [filed] = room.ann.send(Server.stories.list(Query {})).rows else panic("there should be one")
    expect (filed.headline, filed.topic, filed.author) == ("Budget passes", "City", "Ann")
    expect (filed.appears_at, filed.expires_at) == (oclock(66), oclock(72))
  })
}

test "a reporter's edit and an editor's, made at the same time, are both kept" with test_tabs {
  play(() => {
    room = Newsroom()
    id = room.file("Flod", room.city)
    anns = edit_form(room.ann, id)
    eves = edit_form(room.eve, id)
    anns.type("Story", "The river rose.")
    eves.type("Headline", "Flood")
    eves.click("Save")
    wait(2s)
    anns.click("Save")
    expect anns.has_text(css("form"), "while you were editing")
    anns.click("Save")
    saved = room.saved(id)
    expect (saved.headline, saved.body) == ("Flood", "The river rose.")
  })
}

test "a story that's half written outlasts a reload, and isn't discarded by one click"
    with test_tabs {
  play(() => {
    tab = Newsroom().ann.open_tab("/desk/stories/new")
    tab.type("Story", "It was a dark night.")
    tab.type(start_field, "2027-03-01T18:00")
    wait(2m)
    tab.reload()
    tab.click("Continue here")
    tab.click("Discard story")
    tab.click("Cancel")
    expect tab.value("Story") == "It was a dark night."
    expect tab.value(start_field) == "2027-03-01T18:00"

    tab.click("Discard story")
    tab.click("Discard it")
    tab.click("File a story")
    expect tab.value("Story") == ""
  })
}

test "a story that's half written is hidden when its writer's session ends, and then comes back"
    with test_tabs {
  play(() => {
    room = Newsroom.at(14)
    tab = room.ann.open_tab("/desk/stories/new")
    tab.type("Headline", "Budget passes")
    tab.type("Story", "It passed.")
    tab.type("Topic", "City")
    signed_in("Ann").send(Server.account.change_password("a-password", "another-password"))
    wait(each(10s, 2m))
    expect tab.is_visible("Sign in") and not tab.screen().contains("It passed.")
    expect not tab.screen().contains("Budget passes")

    sign_in_by_form(tab, "Ann", "another-password")
    if tab.is_visible("Continue here") { tab.click("Continue here") }
    expect (tab.value("Headline"), tab.value("Story")) == ("Budget passes", "It passed.")
    tab.click("File story")
    [filed] = room.eve.send(Server.stories.list(Query {})).rows else panic("there should be one")
    expect (filed.headline, filed.author) == ("Budget passes", "Ann") and filed.status is :live
  })
}

test "a story whose typed time has passed runs for 6 hours from now, if its writer agrees"
    with test_tabs {
  play(() => {
    room = Newsroom()
    tab = room.ann.open_tab("/desk/stories/new")
    tab.type("Headline", "Budget passes")
    tab.type("Story", "It passed.")
    tab.type("Topic", "City")
    tab.type(start_field, "2027-03-01T04:00")
    tab.click("6 hours")
    tab.click("File story")
    tab.click("Publish it now")
    [filed] = room.ann.send(Server.stories.list(Query {})).rows else panic("there should be one")
    expect (filed.appears_at, filed.expires_at) == (oclock(9), oclock(15))
  })
}

test "a story is saved with the run that's chosen, whether it's new, live or scheduled"
    with test_tabs {
  set_time_limit(5m)
  play(() => {
    room = Newsroom()
    saved_start: Int? = each(none, 9, 30)
    path = saved_start.map(from => "{room.file("Budget", room.city, from)}/edit") else "new"
    wait(3h)

    // By now, only an editor can redate the live story.
    who = if saved_start == 9 { room.eve } else { room.ann }
    tab = who.open_tab("/desk/stories/{path}")
    for field in ["Headline", "Story"] { tab.type(field, "Budget passes") }
    tab.type("Topic", "City")
    hour = each("04", "10", "18")
    tab.type(start_field, "2027-03-01T{hour}:00")
    (label, length) = each(("6 hours", 6h), ("1 week", 168h))
    tab.click(label)
    tab.click(css("form .primary"))
    if saved_start != 9 and hour != "18" { tab.click("Publish it now") }
    [saved] = room.ann.send(Server.stories.list(Query {})).rows else panic("there should be one")
    expect saved.expires_at - saved.appears_at == length
  })
}

test "Cancel asks before it discards an edit, unless nothing has been changed" with test_tabs {
  play(() => {
    room = Newsroom()
    tab = edit_form(room.ann, room.file("Flood", room.city))
    tab.click("Cancel")
    tab.click("Edit")
    tab.type("Story", "An hour's rewriting.")
    tab.click("Cancel")
    expect tab.is_visible("Discard your changes?")
    tab.click("Discard them")
    tab.click("Edit")
    expect tab.value("Story") == "Flood, in full.\n\nMore follows."
  })
}

test "no one click in a story's form loses what has been typed" with test_tabs {
  set_time_limit(5m)
  play(() => {
    room = Newsroom()
    id = room.file("Flood", room.city)
    tab = room.ann.open_tab("/desk/stories/{each("new", "{id}/edit")}")
    tab.type("Story", "An hour's writing.")
    buttons = tab.texts(css("main form button"))
    tab.click(buttons[each(0..buttons.size)])
    expect tab.screen().contains("An hour's writing.")
  })
}
