// What the page will do in the next 24 hours, if nobody touches it.
import icons { Icon }
import ../../src/outlook { Outlook, Shortage, UnreadyPin }
import ./newsroom { Newsroom }
import ./story_parts { StoryLink }
import ./timeline { Timeline }
import ./times

view OutlookScreen() at "/desk/outlook" in Newsroom {
  live day = await Server.outlook.day()
  live shortages = await Server.outlook.shortages()

  <title>"Outlook"</title>
  <hgroup><h1>"The next 24 hours"</h1><p>"What the page will do if nobody touches it."</p></hgroup>
  if @day.blocks.is_empty() {
    <p class="empty">"There's nothing to forecast until the page has a block."</p>
  } else {
    if not @day.unready_pins.is_empty() { <UnreadyPins day={@day}/> }
    <div class="columns">
      <Shortages shortages={@shortages} now={@day.from}/>
      <NeverShown day={@day}/>
    </div>
    <Timeline day={@day}/>
  }
}

view UnreadyPins(day: Outlook) {
  <div class="card stack">
    <h2>"Pins whose story won't be live"</h2>
    <ul class="list unready-pins">
      for i, unready in day.unready_pins key i {
        <li>
          <Icon name={icons.triangle_alert} class="warning"/>
          <div>
            <strong>{unready.story.headline}</strong>
            " is pinned to {unready.place} from {times.when(unready.from, day.from)}, "
            "but {why_not_live(unready, day.from)}."
          </div>
          <a href="/desk?at={unready.from}">"Preview"</a>
        </li>
      }
    </ul>
  </div>
}

fn why_not_live(unready: UnreadyPin, now: Moment) -> Text {
  match unready.story.status {
    :withdrawn => "has been withdrawn"
    :expired => "its run ends at {times.when(unready.story.expires_at, now)}"
    :scheduled | :live => "can't appear before {times.when(unready.story.appears_at, now)}"
  }
}

view Shortages(shortages: [Shortage], now: Moment) {
  <div class="card stack">
    <h2>"Running short"</h2>
    if shortages.is_empty() { <p class="status success">"Every position stays filled."</p> }
    <ul class="list shortages">
      for i, shortage in shortages key i {
        <li>
          <Icon name={icons.triangle_alert} class="warning"/>
          <div>
            <strong>{shortage.block_title}</strong>
            " {times.period(shortage.from, shortage.until, now)}"
          </div>
          <a href="/desk?at={shortage.from}">"Preview"</a>
        </li>
      }
    </ul>
  </div>
}

view NeverShown(day: Outlook) {
  <div class="card stack">
    <h2>"Not reaching the page"</h2>
    if day.never_shown.is_empty() { <p class="status success">"Every story gets its turn."</p> }
    <ul class="list never-shown">
      for story in day.never_shown {
        <li><div><StoryLink story={story} at={day.from}/></div></li>
      }
    </ul>
  </div>
}
