// An editor's controls on the desk.
import calls
import icons { Icon }
import text_search
import widgets/combobox
import widgets/dialog
import widgets/menus
import widgets/toasts
import ../../share/places { place_name }
import ../../src/desk { DeskBlock, DeskPin, DeskPlace }
import ../../src/pins { Spot }
import ../../src/stories { Brief }
import ./pin_dialog { Plan }
import ./sightings
import ./story_parts { StatusBadge }
import ./times
import ./withdrawing { WithdrawDialog }

// `name` says which position this is, as in "Sport, position 2". `is_now` is false in a preview.
pub view PlaceButtons(place: DeskPlace, name: Str, is_now: Bool, on.plan: Plan) {
  live decision = calls.deciding_on(place.spot)
  var is_choosing = false

  // Another story may take the position while the dialog is open, so this keeps the one that was
  // meant.
  var withdrawing: Brief? = none

  if not place.is_pinned and place.story is some(story) {
    <button
      class="ghost icon"
      aria-label="Pin {story.headline} here"
      data-tip={if is_now { "Pin it here" } else { "Pin it here…" }}
      on.click={
        if not is_now {
          on.plan(Plan { place, name, story })
        } else if sightings.has_been_seen(place.spot, story.id) {
          await Server.pins.pin(@decision.seen, story.id)
        } else {
          toasts.show("{name} has just changed, so nothing was pinned.", kind: :warning)
        }
      }
    >
      <Icon name={icons.pin}/>
    </button>
  }
  <menus.Menu class="ghost icon" aria-label="More for {name}">
    view label() { <Icon name={icons.ellipsis}/> }
    <menus.MenuItem on.click={@is_choosing = true}>"Choose a story to pin…"</menus.MenuItem>
    if place.story is some(story) {
      <menus.MenuItem on.click={@withdrawing = story}>"Withdraw…"</menus.MenuItem>
    }
  </menus.Menu>
  if @is_choosing {
    <StoryPicker
      title="Pin to {name}"
      on.pick={
        @is_choosing = false
        on.plan(Plan { place, name, story: value })
      }
      on.close={@is_choosing = false}
    />
  }
  if @withdrawing is some(story) {
    <WithdrawDialog story={story} on.close={@withdrawing = none}/>
  }
}

pub view PinButtons(spot: Spot, listed: DeskPin, at: Moment, on.open) {
  live decision = calls.deciding_on(spot)
  live name = "{listed.story.headline}, {times.of_pin(listed.pin.times, at)}"

  <button
    class="ghost icon"
    aria-label="Change the times of {@name}"
    data-tip="Change its times…"
    on.click={on.open()}
  >
    <Icon name={icons.clock}/>
  </button>
  <button
    class="ghost icon"
    aria-label="Unpin {@name}"
    data-tip="Unpin"
    on.click={await Server.pins.unpin(@decision.seen, listed.pin)}
  >
    <Icon name={icons.pin_off}/>
  </button>
}

view StoryPicker(title: Str, on.pick: Brief, on.close) {
  var typed = ""
  live candidates = Server.pins.candidates()
  live matches =
    (@candidates else []).filter(it => text_search.contains("{it.headline} {it.topic}", @typed))

  <dialog.Dialog class="picker" aria-label="Choose a story" on.close={on.close()}>
    <header class="row">
      <h2>{title}</h2>
      <button class="ghost icon end" aria-label="Close" on.click={on.close()}>
        <Icon name={icons.x}/>
      </button>
    </header>
    <combobox.Combobox
      aria-label="Find a story"
      placeholder="Find a live or scheduled story"
      mode={:always_open}
      text={@typed}
      options={@matches}
      autofocus
      on.input={@typed = value}
      on.pick={on.pick(value)}
    >
      view row(story) {
        <span class="headline">{story.headline}</span>
        if story.status is :scheduled { <StatusBadge status={story.status}/> }
      }
    </combobox.Combobox>
  </dialog.Dialog>
}

// Pins a story that was left off, to a position that's chosen from a menu.
pub view PinMenu(story: Brief, blocks: [DeskBlock], on.plan: Plan) {
  <menus.Menu class="ghost icon" aria-label="Pin {story.headline}" data-tip="Pin to…">
    view label() { <Icon name={icons.pin}/> }
    for entry in blocks key entry.block.id {
      <menus.Submenu>
        view label() { {entry.block.settings.title} }
        for place in entry.places key place.spot.position {
          name = place_name(entry.block.settings.title, place.spot.position)
          <menus.MenuItem on.click={on.plan(Plan { place, name, story })}>
            "Position {place.spot.position + 1}…"
          </menus.MenuItem>
        }
      </menus.Submenu>
    }
  </menus.Menu>
}
