// The dialog in which an editor gives a pin its times, beside the position's other pins.
import calls
import editing { Draft }
import widgets/dialog
import ../../src/desk { DeskPin, DeskPlace, Preview }
import ../../src/schedule { Pin, Times }
import ../../src/stories { Brief }
import ./frame { Field }
import ./pin_list { PinList }
import ../../src/pins

// What the dialog was opened for. `name` says which position it is, and `saved` is the pin that's
// being changed, if it isn't a new one.
pub data Plan { place: DeskPlace, name: Text, story: Brief, saved: Pin? = none }

pub view PinDialog(plan: Plan, preview: Preview, on.close) {
  // If another editor removes the position or the pin, the form stays, and the server says why not.
  live place = find_place(preview, plan.place) else plan.place
  live saved = plan.saved.map(was => find_pin(@place.pins, was) else was)
  live decision = calls.deciding_on(@place.spot)
  live listed = @place.pins.filter(it => not it.is_over)
  var opened_at = preview.now
  var suggested = Times { from: first_from(plan.story, preview) }

  // allow(unchecked-edit): the decision covers this pin's times, along with the position's others.
  var draft = Draft.of(@saved?.times else @suggested)
  live has_begun = plan.saved is some(was) and (was.times.from else @opened_at) <= @opened_at

  <dialog.Dialog aria-label="Pin's times" on.close={on.close()}>
    <form
      edits={edit @draft}
      key="{plan.name} {plan.story.id}"
      on.submit={
        if @saved is some(chosen) {
          await Server.pins.retime(@decision.seen, chosen, form)
        } else {
          await Server.pins.pin(@decision.seen, plan.story.id, form)
        }

        on.close()
      }
    >
      <h2>
        if plan.saved is none {
          "Pin “{plan.story.headline}” to {plan.name}"
        } else {
          "Change the pin of “{plan.story.headline}” in {plan.name}"
        }
      </h2>
      if @listed.is_empty() {
        <p class="muted">"This position has no pins."</p>
      } else {
        <PinList pins={@listed} at={preview.at}/>
      }
      <Field
        label="From"
        type="datetime-local"
        value={edit @draft.from}
        disabled={@has_begun}
        autofocus={not @has_begun}
      />
      <Field label="Until" type="datetime-local" value={edit @draft.until} autofocus={@has_begun}/>
      <p class="muted hint">
        if @has_begun { "This pin has begun, so its From can't be moved. " }
        if plan.saved is none {
          "With no From, it acts at once, and replaces this position's running pins. "
        }
        "With no Until, it stays until it's removed or replaced."
      </p>
      <footer>
        <button type="button" on.click={on.close()}>"Cancel"</button>
        <button class="primary">"Save pin"</button>
      </footer>
    </form>
  </dialog.Dialog>
}

fn first_from(story: Brief, preview: Preview) -> Moment? {
  later = max(preview.at, story.appears_at)
  if later > preview.now { later } else { none }
}

fn find_place(preview: Preview, was: DeskPlace) -> DeskPlace? {
  entry = try preview.blocks.first_where(it => it.block.id == was.spot.block_id)
  entry.places.get(was.spot.position)
}

// It may have been given another Until.
fn find_pin(pins: [DeskPin], was: Pin) -> Pin? {
  pins.first_where(
    it => it.pin.story_id == was.story_id and it.pin.times.from == was.times.from
  )?.pin
}
