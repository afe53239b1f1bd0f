// A new story's times, and whether its earliest time is the form's suggestion or was typed.
import editing { Draft }
import ../../src/filing { Filing }
import ./moment_field { MomentField }
import ./run_for { RunFor }

// The form suggests an earliest time when it opens, and another if "Run for" finds that passed.
pub type Suggestion { first: Moment, latest: Moment }

pub fn Suggestion.new(now: Moment) -> Suggestion {
  first = now.round_down(1m)
  Suggestion { first, latest: first }
}

pub fn Suggestion.fill_in(self, edit blank: Draft<Filing>) {
  blank.appears_at.set(@first)
  blank.expires_at.set(@first + 24h)
}

// Any time but the latest suggestion counts as typed, even an earlier one.
pub fn Suggestion.is_typed_over(self, draft: Draft<Filing>) -> Bool {
  draft.appears_at.value() != @latest
}

// `is_untouched` says that the form is as it opened, as it is again once a draft is discarded.
pub view SuggestedTimes(
  edit draft: Draft<Filing>,
  edit suggestion: Suggestion,
  is_untouched: Bool,
) {
  fn move_on(later: Moment) {
    if @suggestion.is_typed_over(@draft) { return }
    @suggestion.latest = later
    @draft.appears_at.set(later)
  }

  task go_back_to_first {
    run while is_untouched

    @suggestion.latest = @suggestion.first
  }

  <MomentField label="Earliest time to appear" moment={edit @draft.appears_at} required/>
  <MomentField label="Expires" moment={edit @draft.expires_at} required/>
  <RunFor draft={edit @draft} on.late_start={move_on(value)}/>
}
