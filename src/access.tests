import calls { Edit, Seen }
import server/access_test { Customer }
import server/request_search
import server/scenarios { anonymous }
import server/two_worlds
import ./account { joined, signed_in }
import ./layout { Settings }
import ./main { play }
import ./newsroom { Newsroom, filing_of, hours }
import ./people { invited }
import ./pins { spot }
import ./schedule { Pin }
import ./topics
import ./filing
import ./blocks
import ./withdrawals
import ./samples
import ./stories

// This fails if a user can see or change what's another's, or use what's only for editors. It finds
// each export by itself. What the whole newsroom is meant to share is listed here.
test "each route keeps users apart" with scenarios {
  set_time_limit(5m)
  access_test.run(play, set_up_users, [
    :shared("/_calls/account/join"),
    :shared("/_calls/reset/*"),
    :shared("/_calls/blocks/list"),
    :shared("/_calls/desk/*"),
    :shared("/_calls/desk_log/*"),
    :shared("/_calls/masthead/get"),
    :shared("/_calls/outlook/*"),
    :shared("/_calls/paper/*"),
    :shared("/_calls/pins/candidates"),
    :shared("/_calls/stories/*"),
    :shared("/_calls/topics/list"),
    :shared_input("/_calls/filing/*", "topic_id"),
    :shared_reply("/_calls/filing/locks"),  // It has only stock sentences.
  ])
}

// The test above lets a `:shared` route send anything. This one plays a scene twice, changing only
// a secret, and fails if any route then sends an outsider something different.
test "only editors can tell what a reporter's email address is" with scenarios {
  set_time_limit(20m)
  two_worlds.run(play, worlds => {
    (admin, (bo, _)) = (signed_in("admin"), invited("bo"))
    _ = worlds.secretly_either(
      owner: admin,
      outsiders: [bo, anonymous()],
      () => admin.post_call(Server.people.invite("Ann", "ann@example.com", :reporter)),
      () => admin.post_call(Server.people.invite("Ann", "amy@example.com", :reporter)),
    )

    expect bo.send(Server.samples.load()) fails e and e.kind is :forbidden
    expect anonymous().send(Server.samples.load()) fails e and e.kind is :signed_out
    pinning = Server.pins.pin(spot("top", 0), "flood")
    retiming = Server.pins.retime(spot("top", 0), Pin { story_id: "flood" }, hours(none, 40))
    for call in [pinning, retiming] {
      expect bo.send(call) fails e and e.kind is :forbidden
      expect anonymous().send(call) fails e and e.kind is :signed_out
    }
  })
}

test "a reader can't tell that a pinned story is waiting for its time" with scenarios {
  set_time_limit(5m)
  check_story_is_secret(is_withdrawn: false)
}

test "a reader can't tell that a pinned story has been withdrawn" with scenarios {
  set_time_limit(5m)
  check_story_is_secret(is_withdrawn: true)
}

// Compares all that a reader is sent with what they would be if the story had never been filed.
fn check_story_is_secret(is_withdrawn: Bool) {
  two_worlds.run(play, worlds => {
    room = Newsroom()
    (top, _) = (room.add_block("Top", none, 3), room.add_block("Back page", room.sport, 1))
    _ = room.file("Flood", room.city)
    _ = worlds.secretly(owner: room.eve, outsiders: [anonymous()], () => {
      id = room.file("Coach quits", room.sport, from: if is_withdrawn { 9 } else { 40 })
      pinning = room.eve.post_call(Server.pins.pin(spot(top, 0), id))
      if is_withdrawn { room.withdraw(id) }
      pinning
    })
  })
}

// List what a lower role may use after `except`, so that a route that's added later is refused too.
const only_for_admins = """
  /_calls/samples/load /_calls/people/* except /_calls/people/list /_calls/people/invite /_calls/people/withdraw
  /_calls/people/set_disabled
  """

const only_for_staff = """
  /_calls/* except /_calls/paper/* /_calls/reset/* /_calls/account/sign_in /_calls/account/join
  /_calls/session /_calls/sign_out
  """

// This is called for each of two users, on one server. If the test can't make an export work, it
// prints a line to add here, and a release waits for that.
fn set_up_users(name: Str) -> Customer {
  (user, signed_out, admin) = (joined(name), joined("old-{name}"), signed_in("admin"))
  expect signed_out.post("/_calls/sign_out", "").status() == 204
  ((clerk, _), (leaver, leaver_id)) =
    (invited("clerk-{name}", :editor), invited("left-{name}", :editor))
  topic_id = admin.send(Server.topics.add("Topic of {name}"))
  _ = admin.send(Server.blocks.add(Settings { title: "Block of {name}", topic_id }))
  for writer in [copy user, copy leaver] {
    _ = writer.send(Server.filing.add(filing_of("News of {name}", topic_id)))
  }

  Customer {
    people: [user],
    staff: [copy admin, copy clerk],  // They may see every user's data.
    staff_only: [
      "/_calls/people/*",
      "/_calls/masthead/change",
      "/_calls/pins/* except /_calls/pins/candidates",
      "/_calls/samples/load",
      "/_calls/topics/* except /_calls/topics/list",
      "/_calls/withdrawals/*",
      "/_calls/blocks/* except /_calls/blocks/list",
    ],
    refused: [(signed_out, only_for_staff), (clerk, only_for_admins)],
    leavers: [(leaver, admin.new_call(Server.people.set_disabled(leaver_id, true)))],
  }
}

test "no request from a reporter or an editor breaks a rule or panics" (seed: request_search.Seed)
    with scenarios {
  set_time_limit(20m)
  request_search.run(play, seed, set_up_desk, except: not_desk_work, requests: 300)
}

// The search sends these too, but isn't expected to get them to save. Each has a scene of its own.
const not_desk_work: [Str] = [
  "POST /_calls/account/join",
  "POST /_calls/people/invite",
  "POST /_calls/people/set_disabled",
  "POST /_calls/people/set_role",
  "POST /_calls/people/withdraw",
  "POST /_calls/reset/set_password",
  "POST /_calls/samples/load",
]

fn set_up_desk(name: Str) -> Customer {
  ((editor, _), reporter) = (invited("editor-{name}", :editor), joined(name))
  topic_id = editor.send(Server.topics.add("Topic of {name}"))
  block_id = editor.send(Server.blocks.add(Settings { title: "Block of {name}", topic_id }))
  (draft, final) = (filing_of("Draft", topic_id), filing_of("News of {name}", topic_id))
  story_id = reporter.send(Server.filing.add(draft))
  _ = reporter.send(Server.filing.revise(story_id, Edit.of(draft, final)))
  editor.send(Server.pins.pin(spot(block_id, 1), story_id))
  editor.send(Server.pins.unpin(spot(block_id, 1, story_id), Pin { story_id }))
  editor.send(Server.pins.pin(spot(block_id, 2), story_id))
  editor.send(Server.pins.retime(spot(block_id, 2, story_id), Pin { story_id }, hours(none, 40)))
  editor.send(Server.withdrawals.withdraw(story_id, "Untrue"))
  version = editor.send(Server.stories.details(story_id)).version
  editor.send(Server.withdrawals.restore(Seen.of(version)))

  _ = editor.send(Server.blocks.add(Settings { title: "Spare" }))
  spare_block = editor.send(Server.blocks.list()).last() else never
  editor.send(Server.blocks.remove(Seen.of(spare_block)))
  spare_topic = topics.Topic { id: editor.send(Server.topics.add("Spare")), name: "Spare" }
  editor.send(Server.topics.remove(Seen.of(spare_topic)))
  Customer { people: [editor, reporter] }
}
