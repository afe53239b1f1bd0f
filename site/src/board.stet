// Each block's positions, and the story that's in each.
import icons { Icon }
import ../../src/desk { DeskBlock, DeskPlace }
import ../../src/stories { Brief }
import ./pinning { PlaceButtons }
import ./story_parts { StoryLink }
import ./times

pub view Board(blocks: [DeskBlock], at: Moment, may_change: Bool) {
  <div class="stack">
    if blocks.is_empty() {
      <div class="empty">
        <p>"The front page is blank until an editor gives it some topics and blocks."</p>
        <a href="/desk/layout">"Go to the layout"</a>
      </div>
    }
    for entry in blocks key entry.block.id {
      <BlockCard entry={entry} at={at} may_change={may_change}/>
    }
  </div>
}

view BlockCard(entry: DeskBlock, at: Moment, may_change: Bool) {
  live title = entry.block.settings.title
  live filled = entry.places.count(place => place.story is not none)

  <section class="card block" aria-label={@title}>
    <header class="row">
      <h2>{@title}</h2>
      <span class="muted">"Newest in {entry.block.topic else "any topic"}"</span>
      <span class="badge end fill" class.warning={@filled < entry.places.size}>
        "{@filled} of {entry.places.size}"
      </span>
    </header>
    <ol>
      for place in entry.places key place.spot.position {
        <PlaceRow place={place} at={at}>
          if may_change {
            <PlaceButtons place={place} name="{@title}, position {place.spot.position + 1}"/>
          }
        </PlaceRow>
      }
    </ol>
  </section>
}

view PlaceRow(place: DeskPlace, at: Moment, children: view()) {
  <li class="place" class.pinned={place.is_pinned}>
    <span class="position">"{place.spot.position + 1}"</span>
    <div class="holder">
      if place.story is some(story) {
        <StoryLink story={story} at={at}/>
      } else {
        <p class="warning">"Empty, with no live story left for it"</p>
      }
      if place.idle_pin is some(story) {
        <p class="idle-pin">
          <Icon name={icons.pin}/>
          <span>
            <a href="/desk/stories/{story.id}">{story.headline}</a>
            " is pinned here, {why_idle(story, at)}."
          </span>
        </p>
      }
    </div>
    if place.is_pinned {
      <span class="badge primary wide-only"><Icon name={icons.pin}/>"Pinned"</span>
    }
    children()
  </li>
}

fn why_idle(story: Brief, at: Moment) -> Text {
  match story.status {
    :withdrawn => "but has been withdrawn"
    :expired => "but has expired"
    :scheduled | :live => "and takes over at {times.when(story.appears_at, at)}"
  }
}
