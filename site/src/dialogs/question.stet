// Asks about moving real tablets, where a yes only holds for the box that the question described.
import widgets/dialog
import widgets/toasts
import ../presses
import ../rules/cabinet { Cabinet }
import ../state

// Whether a question about the cabinet is open, and has a list, which style.css makes room for.
pub var is_open = false
pub var is_showing_list = false

// A long name wraps, so each line needs a mark to show where it begins.
pub fn bulleted(lines: [Text]) -> Text { lines.map(line => "• {line}").join("\n") }

// Asks until the answer is a no, or a yes that isn't hasty, since the second half of a double click
// can land on the yes. Every question goes through this.
pub fn confirm_deliberately(
  title: Str,
  detail: Str = "",
  accept: Str? = none,
  decline: Str? = none,
  is_destructive: Bool = false,
) -> Bool {
  claim if result { dialog.confirm returned true and presses.admit returned true }

  // The page doesn't hear the press that picks from a select's list.
  presses.hear()
  loop {
    is_accepted = await dialog.confirm(
      title,
      detail,
      accept: accept,
      decline: decline,
      is_destructive: is_destructive,
    )
    if not is_accepted or presses.admit() { return is_accepted }
  }
}

// The same, for a question about the cabinet. Midnight or another tab can change that while the
// question is open, and going ahead then would record a move that the person was never asked to
// make. `has_list` says that `detail` has lines from `bulleted`.
pub fn confirm_if_unchanged(
  title: Str,
  detail: Str,
  accept: Str? = none,
  decline: Str? = none,
  is_destructive: Bool = false,
  has_list: Bool = false,
) -> Bool {
  claim if result { confirm_deliberately returned true }

  asked_about = copy state.cabinet
  (@is_open, @is_showing_list) = (true, has_list)
  is_accepted = await confirm_deliberately(
    title,
    detail,
    accept: accept,
    decline: decline,
    is_destructive: is_destructive,
  )
  (@is_open, @is_showing_list) = (false, false)
  is_accepted and check_unchanged(asked_about)
}

// Reads the date again, and returns whether the cabinet is still as the person saw it. If it isn't,
// they're told.
pub fn check_unchanged(take seen: Cabinet) -> Bool {
  state.update_today()
  if state.cabinet == seen { return true }

  toasts.show(
    "The box or the date has just changed, so that wasn't saved. Check the box against the picture, and try again.",
    kind: :warning,
    duration: 0s,
  )
  false
}
