// Asks about moving real tablets, where a yes only holds for the box that the question described.
import widgets/dialog
import widgets/toasts
import ../state

// Midnight or another tab can change the week while the question is open. Going ahead then would
// record a move that the person was never asked to make.
pub fn confirm(
  title: Str,
  detail: Str,
  accept: Str? = none,
  decline: Str? = none,
  is_destructive: Bool = false,
) -> Bool {
  claim if result { dialog.confirm returned true }

  asked_about = copy state.week
  if not await dialog.confirm(
    title,
    detail,
    accept: accept,
    decline: decline,
    is_destructive: is_destructive,
  ) {
    return false
  }

  state.update_today()
  if state.week == asked_about { return true }

  toasts.show(
    "The box or the date changed while you were answering, so that wasn't saved. Check the box against the picture, and try again.",
    kind: :warning,
    duration: 0s,
  )
  false
}
