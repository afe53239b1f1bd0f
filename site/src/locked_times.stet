// A saved story's times, and the locks that keep its writer from changing them.
import editing { Draft }
import locale
import widgets/toasts
import ../../src/filing { Filing }
import ../../src/time_locks { Lock, Locks }
import ./frame { Field }
import ./moment_field { MomentField }
import ./run_for { RunFor }

// `is_draft_waiting` says that the device has an unsaved edit that isn't back in the form yet.
pub view LockedTimes(
  edit draft: Draft<Filing>,
  saved: Filing,
  locks: Locks,
  is_draft_waiting: Bool,
) {
  <LockedTime
    label="Earliest time to appear"
    hint_id="start-lock"
    time={edit @draft.appears_at}
    saved={saved.appears_at}
    lock={locks.appears_at}
    is_draft_waiting={is_draft_waiting}
  />
  <LockedTime
    label="Expires"
    hint_id="end-lock"
    time={edit @draft.expires_at}
    saved={saved.expires_at}
    lock={locks.expires_at}
    is_draft_waiting={is_draft_waiting}
  />
  <RunFor
    draft={edit @draft}
    saved_start={saved.appears_at}
    is_locked={locks.expires_at is not none}
  />
}

view LockedTime(
  label: Str,
  hint_id: HtmlName,
  edit time: Draft<Moment>,
  saved: Moment,
  lock: Lock?,
  is_draft_waiting: Bool,
) {
  live is_fixed = lock?.may_postpone == false

  // If a time is locked after it was typed, it would stop the rest of the edit from being saved.
  task put_back {
    run while @is_fixed and @time.value() != saved

    await sleep(50ms)  // An editor's new time reaches `saved` just before it reaches the draft.
    why = lock?.why else return
    typed = @time.value().map(at => locale.date_time(at)) else "Your new time"
    @time.set(saved)
    toasts.show("{typed} wasn't saved. {why}", kind: :warning, duration: 0s)
  }

  <div>
    // Autosave won't restore a draft that changes a disabled field, so a copy stands in until then.
    if @is_fixed and is_draft_waiting {
      <Field label={label} type="datetime-local" value={saved} disabled/>
    } else {
      <MomentField
        label={label}
        moment={edit @time}
        required
        disabled={@is_fixed}
        aria-describedby={if lock is not none { hint_id }}
      />
    }
    if lock?.why is some(why) { <p id={hint_id} class="muted lock">{why}</p> }
  </div>
}
