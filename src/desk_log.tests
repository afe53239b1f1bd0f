import calls { Edit, Seen }
import test_tabs { css }
import server/scenarios { anonymous }
import ./account
import ./blocks
import ./filing
import ./layout { Settings }
import ./main { play }
import ./newsroom { Newsroom, filing_of }
import ./paper
import ./topics

test "the log says who did what, latest first, and only to staff" with scenarios, test_tabs {
  play(() => {
    room = Newsroom()
    (first, reworded) = (filing_of("Flod", room.city), filing_of("Flood", room.city))
    moved = filing_of("Flood", room.sport, from: 12)
    story_id = room.ann.send(Server.filing.add(first))
    _ = room.eve.send(Server.filing.revise(story_id, Edit.of(first, reworded)))
    _ = room.ann.send(Server.filing.revise(story_id, Edit.of(reworded, moved)))
    _ = room.ann.send(Server.filing.revise(story_id, Edit.of(moved, moved)))

    (block_id, _) = (room.add_block("Top", none, 3), room.add_block("Town", room.city, 1))
    resized = Edit.of(Settings { title: "Top" }, Settings { title: "Top", size: 2 })
    _ = room.eve.send(Server.blocks.change(block_id, resized))
    room.eve.send(Server.blocks.move(block_id, none))
    room.eve.send(Server.blocks.remove(Seen.of(room.eve.send(Server.blocks.list())[0])))

    tab = room.ann.open_tab("/desk/log")
    expect tab.texts(css("td:nth-child(3)")) == [
      "Removed the block Town",
      "Moved the block Top to priority 2",
      "Changed the block Top to Top (any topic, 2 stories)",
      "Added the block Town (City, 1 story)",
      "Added the block Top (any topic, 3 stories)",
      "Changed the topic and the times",
      "Changed the words",
      "Filed the story",
      "Added the topic Sport",
      "Added the topic City",
    ]
    expect tab.texts(css("td"))[24..28]
      == ["Mar 1, 2027, 9:00 AM", "Eve", "Changed the words", "Flood"]
    expect anonymous().send(Server.desk_log.list(Query {})) fails e and e.kind is :signed_out
  })
}

test "a new name for a writer or a topic reaches readers and the log, and isn't an update"
    with scenarios {
  play(() => {
    room = Newsroom.at(14)
    id = room.file("Bridge", room.city, until: 38)
    scenarios.wait(5m)
    _ = room.ann.send(Server.account.rename(Edit.of("Ann", "Ann Okafor")))
    expect room.eve.send(Server.topics.rename(room.city, Edit.of("City", "sport"))) fails e
      and e.message == "There's already a topic called Sport."
    _ = room.eve.send(Server.topics.rename(room.city, Edit.of("City", "Town")))

    story = anonymous().send(Server.paper.full_story(id))
    expect (story.teaser.author, story.teaser.topic.name) == ("Ann Okafor", "Town")
    expect story.updated_at is none
    latest =
      room.eve.send(Server.desk_log.list(Query {})).rows[..3].map(it => "{it.who}: {it.what}")
    expect latest == [
      "Eve: Renamed the topic City to Town",
      "Ann Okafor: Changed their name from Ann to Ann Okafor",
      "Ann Okafor: Filed the story",
    ]
  })
}
