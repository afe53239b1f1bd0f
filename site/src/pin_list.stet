// A position's pins, with their times and why each does or doesn't hold it.
import icons { Icon }
import ../../src/desk { DeskPin }
import ./times

// `at` is the time that's shown.
pub view PinList(pins: [DeskPin], at: Moment, buttons: view(DeskPin) = view(_) {}) {
  <ul class="pins">
    for listed in pins key listed.pin.times.from?.micros() {
      <li class="pin" class.holds={listed.standing is :holds}>
        <Icon name={icons.pin}/>
        <p>
          <a href="/desk/stories/{listed.story.id}">{listed.story.headline}</a>
          ", {times.of_pin(listed.pin.times, at)}. "
          <span class="standing">{standing_text(listed, at)}</span>
        </p>
        buttons(listed)
      </li>
    }
  </ul>
}

fn standing_text(listed: DeskPin, at: Moment) -> Text {
  match listed.standing {
    :holds => "This pin holds the position."
    :ended => "This pin will have ended by then."
    :withdrawn => "The story has been withdrawn."
    :expired => "The story has expired."
    :not_begun => "This pin hasn't begun."
    :too_early => "The story can't appear before {times.when(listed.story.appears_at, at)}."
    :overtaken => "A pin with a later From holds the position."
  }
}
