// Each block's positions, with the story and the pins that are in each.
import icons { Icon }
import ../../share/places { place_name }
import ../../src/desk { DeskBlock, DeskPlace }
import ./pin_dialog { Plan }
import ./pin_list { PinList }
import ./pinning { PinButtons, PlaceButtons }
import ./story_parts { StoryLink }

pub view Board(blocks: [DeskBlock], at: Moment, is_now: Bool, may_change: Bool, on.plan: Plan) {
  <div class="stack">
    if blocks.is_empty() {
      <div class="empty">
        <p>"The front page is blank until an editor gives it some topics and blocks."</p>
        <a href="/desk/layout">"Go to the layout"</a>
      </div>
    }
    for entry in blocks key entry.block.id {
      <BlockCard
        entry={entry}
        at={at}
        is_now={is_now}
        may_change={may_change}
        on.plan={on.plan(value)}
      />
    }
  </div>
}

view BlockCard(entry: DeskBlock, at: Moment, is_now: Bool, may_change: Bool, on.plan: Plan) {
  live title = entry.block.settings.title
  live filled = entry.places.count(place => place.story is not none)

  <section class="card block" aria-label={@title}>
    <header class="row">
      <h2>{@title}</h2>
      <span class="muted">"Newest in {entry.block.topic else "any topic"}"</span>
      <span class="badge end fill" class.warning={@filled < entry.places.size}>
        "{@filled} of {entry.places.size}"
      </span>
    </header>
    <ol>
      for place in entry.places key place.spot.position {
        <PlaceRow
          place={place}
          name={place_name(@title, place.spot.position)}
          at={at}
          is_now={is_now}
          may_change={may_change}
          on.plan={on.plan(value)}
        />
      }
    </ol>
  </section>
}

view PlaceRow(
  place: DeskPlace,
  name: Str,
  at: Moment,
  is_now: Bool,
  may_change: Bool,
  on.plan: Plan,
) {
  <li class="place" class.pinned={place.is_pinned}>
    <span class="position">"{place.spot.position + 1}"</span>
    <div class="holder">
      if place.story is some(story) {
        <StoryLink story={story} at={at}/>
      } else {
        <p class="warning">"Empty, with no live story left for it"</p>
      }
    </div>
    if place.is_pinned {
      <span class="badge primary wide-only"><Icon name={icons.pin}/>"Pinned"</span>
    }
    if may_change {
      <PlaceButtons place={place} name={name} is_now={is_now} on.plan={on.plan(value)}/>
    }
    if not place.pins.is_empty() {
      <div class="planned">
        <PinList pins={place.pins} at={at}>
          view buttons(listed) {
            if may_change and not listed.is_over {
              <PinButtons
                spot={place.spot}
                listed={listed}
                at={at}
                on.open={on.plan(Plan { place, name, story: listed.story, saved: listed.pin })}
              />
            }
          }
        </PinList>
      </div>
    }
  </li>
}
