// The question that's asked before an earliest time that has passed gives readers a story.
//
// A form saves with `asks_first`, hands any refusal to `agrees_to_release`, and saves again if the
// writer agrees. Both saves have to stay in the form's own handler, since only that can use `form`.
// A copy of its value would miss a colleague's edit that came in while the question was open.
import calls { CallError }
import editing { Draft }
import locale
import widgets/dialog
import ../../share/dating
import ../../src/filing { Filing }

// Asks whether the time was meant, if that's why a save was refused. Passes any other refusal on.
pub fn agrees_to_release(refusal: CallError, draft: Draft<Filing>) -> Bool {
  if refusal.code != dating.may_be_a_slip { fail refusal }
  typed = draft.appears_at.value() else panic("a form with no earliest time isn't sent")
  await dialog.confirm(
    "{locale.date_time(typed)} has passed",
    detail: "With that as its earliest time, readers will get the story at once.",
    accept: "Publish it now",
    decline: "Go back",
    is_destructive: true,
  )
}
