// The "Run for" buttons, which set a story's expiration, and the line on when it will appear.
import editing { Draft }
import locale
import ../../share/dating
import ../../src/filing { Filing }

const run_lengths: List<(Text, Duration)> = [
  ("6 hours", 6h),
  ("1 day", 24h),
  ("3 days", 72h),
  ("1 week", 168h),
]

// `saved_start` is the earliest time of the story that's being edited, if there is one. If a run
// counts from later than the time in the form, `on.late_start` is told from when.
pub view RunFor(
  edit draft: Draft<Filing>,
  saved_start: Moment? = none,
  is_locked: Bool = false,
  on.late_start: Moment,
) {
  var opened_at = Clock.now()
  var counted_at: Moment? = none
  live start = @draft.appears_at.value()
  live end = @draft.expires_at.value()

  // A run counts from when the story will be dated, which may be later than the time in the form.
  // That time is left alone here, since it may be a slip that the writer has to be asked about.
  fn run_for(length: Duration, asked: Moment) {
    @counted_at = Clock.now()
    from = run_start(asked)
    if from != asked { on.late_start(from) }
    @draft.expires_at.set(from + length)
  }

  fn run_start(asked: Moment) -> Moment {
    @counted_at.map(now => dating.without_backdating(asked, saved_start, now)) else asked
  }

  if @start is some(start) {
    <div class="segmented" role="group" aria-label="Run for">
      for (label, length) in run_lengths key label {
        <button
          type="button"
          class="small"
          aria-pressed={@end == run_start(start) + length}
          disabled={is_locked}
          on.click={run_for(length, start)}
        >
          {label}
        </button>
      }
    </div>
    <p class="muted timing">
      if start > @opened_at {
        "It's kept from readers until {locale.date_time(start)}, your time."
      } else {
        "That time has come, so it isn't held back."
      }
    </p>
  }
}
