// The newsroom that most scenes begin with.
import time
import server/scenarios { TestClient }
import ./account { joined }
import ./blocks
import ./filing { Filing }
import ./layout { Settings }
import ./people { invited }
import ./topics

// Eve is an editor and Ann is a reporter. The other two fields are the ids of topics.
pub data Newsroom { eve: TestClient, ann: TestClient, city: Text, sport: Text }

pub fn Newsroom.new() -> Newsroom {
  (eve, _) = invited("Eve", :editor)
  (city, sport) = (eve.send(Server.topics.add("City")), eve.send(Server.topics.add("Sport")))
  Newsroom { eve, ann: joined("Ann"), city, sport }
}

// An hour of the day that a scene starts on, just after 9. The next day's go on from 24.
pub fn oclock(hour: Int) -> Moment { (time.parse("2027-03-01T00:00:00Z") else never) + 1h * hour }

pub fn filing_of(headline: Str, topic_id: Str, from: Int = 9, until: Int = 48) -> Filing {
  Filing {
    headline,
    summary: "{headline}, in brief.",
    body: "{headline}, in full.\n\nMore follows.",
    topic_id,
    appears_at: oclock(from),
    expires_at: oclock(until),
  }
}

// Has Ann file a story, and returns its id.
pub fn Newsroom.file(self, headline: Str, topic_id: Str, from: Int = 9, until: Int = 48) -> Text {
  @ann.send(Server.filing.add(filing_of(headline, topic_id, from, until)))
}

// Has Eve add a block below the others, and returns its id.
pub fn Newsroom.add_block(self, title: Str, topic_id: Text?, size: Int) -> Text {
  @eve.send(Server.blocks.add(Settings { title, topic_id, size }))
}
