// A field for a date and time, which shows the moment that will be saved by this device's clock.
import editing { Draft }
import locale
import time
import ./frame { Field }

pub view MomentField(label: Str, edit moment: Draft<Moment>, ...input) {
  var is_typing = false

  // A draft keeps the text that was typed beside the moment that it meant, and saves the moment.
  // In another zone the two disagree, so this has the field write the moment out afresh.
  task show_in_this_zone {
    run while not @is_typing and @moment.value() is some(at) and misstates(@moment.text(), at)

    if @moment.value() is some(meant) { @moment.set(meant) }
  }

  <Field
    label={label}
    type="datetime-local"
    value={edit @moment}
    on.input={@is_typing = true}
    on.blur={@is_typing = false}
    ...
  />
}

// Whether `typed` is a date and time, such as "2027-03-01T18:00", other than what the clock here
// shows at `at`. Until a field is typed in, its draft's text ends in Z, and isn't read as one.
fn misstates(typed: Str, at: Moment) -> Bool {
  (day, some(clock)) = typed.cut('T') else return false
  (some(date), some(of_day)) = (time.Date.parse(day), time.TimeOfDay.parse(clock)) else return false
  locale.utc_offset(at) is some(offset) and date.at(of_day) != at + offset
}
