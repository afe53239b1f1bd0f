import calls { Edit, Seen }
import test_tabs { css }
import server/scenarios { anonymous }
import ./account
import ./blocks
import ./layout { Settings }
import ./main { play }
import ./newsroom { Newsroom, filing_of }
import ./paper
import ./topics

test "the log says who did what, latest first, and only to staff" with scenarios, test_tabs {
  play(() => {
    room = Newsroom()
    story_id = room.file("Flod", room.city)
    room.revise(room.eve, story_id, it => { it = filing_of("Flood", room.city) })
    room.revise(room.ann, story_id, it => { it = filing_of("Flood", room.sport, from: 12) })
    room.revise(room.ann, story_id, _ => {})

    (block_id, _) = (room.add_block("Top", none, 3), room.add_block("Town", room.city, 1))
    resized = Edit.of(Settings { title: "Top" }, Settings { title: "Top", size: 2 })
    _ = room.eve.send(Server.blocks.change(block_id, resized))
    room.eve.send(Server.blocks.move(block_id, none))
    room.eve.send(Server.blocks.remove(Seen.of(room.top())))

    tab = room.ann.open_tab("/desk/log")
    expect tab.texts(css("td:nth-child(3)")) == [
      "Removed the block Town",
      "Moved the block Top to priority 2",
      "Changed the block Top to Top (any topic, 2 stories)",
      "Added the block Town (City, 1 story)",
      "Added the block Top (any topic, 3 stories)",
      "Changed the topic and the times",
      "Changed the words",
      "Filed the story",
      "Added the topic Sport",
      "Added the topic City",
    ]
    expect tab.texts(css("td"))[24..28]
      == ["Mar 1, 2027, 9:00 AM", "Eve", "Changed the words", "Flood"]
    expect anonymous().send(Server.desk_log.list(Query {})) fails e and e.kind is :signed_out
  })
}

test "a new name for a writer or a topic reaches readers and the log, and isn't an update"
    with scenarios {
  play(() => {
    room = Newsroom.at(14)
    id = room.file("Bridge", room.city, until: 38)
    scenarios.wait(5m)
    _ = room.ann.send(Server.account.rename(Edit.of("Ann", "Ann Okafor")))
    expect room.eve.send(Server.topics.rename(room.city, Edit.of("City", "sport"))) fails e
      and e.message == "There's already a topic called Sport."
    _ = room.eve.send(Server.topics.rename(room.city, Edit.of("City", "Town")))

    story = anonymous().send(Server.paper.full_story(id))
    expect (story.teaser.author, story.teaser.topic.name) == ("Ann Okafor", "Town")
    expect story.updated_at is none
    latest =
      room.eve.send(Server.desk_log.list(Query {})).rows[..3].map(it => "{it.who}: {it.what}")
    expect latest == [
      "Eve: Renamed the topic City to Town",
      "Ann Okafor: Changed their name from Ann to Ann Okafor",
      "Ann Okafor: Filed the story",
    ]
  })
}
