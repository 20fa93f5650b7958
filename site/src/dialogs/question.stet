// Asks about moving real tablets, where a yes only holds for the box that the question described.
import widgets/dialog
import widgets/toasts
import ../presses
import ../rules/cabinet { Cabinet }
import ../state

const bullet = "• "

// Whether the open question has a list, which style.css then makes room for.
pub var has_list = false

// A long name wraps, so each line needs a mark to show where it begins.
pub fn bulleted(lines: [Text]) -> Text { lines.map(line => "{bullet}{line}").join("\n") }

// The second half of a double click can land on the yes, and then the question comes back.
pub fn ask(
  title: Str,
  detail: Str = "",
  accept: Str? = none,
  decline: Str? = none,
  is_destructive: Bool = false,
) -> Bool {
  claim if result {
    dialog.confirm returned true and presses.admit returned true
  }

  // The page doesn't hear the press that picks from a select's list.
  presses.hear()
  loop {
    is_accepted = await dialog.confirm(
      title,
      detail,
      accept: accept,
      decline: decline,
      is_destructive: is_destructive,
    )
    if not is_accepted or presses.admit() { return is_accepted }
  }
}

// Midnight or another tab can change the cabinet while the question is open. Going ahead then would
// record a move that the person was never asked to make.
pub fn confirm(
  title: Str,
  detail: Str,
  accept: Str? = none,
  decline: Str? = none,
  is_destructive: Bool = false,
) -> Bool {
  claim if result { ask returned true }

  asked_about = copy state.cabinet
  @has_list = detail.contains(bullet)
  is_accepted =
    await ask(title, detail, accept: accept, decline: decline, is_destructive: is_destructive)
  @has_list = false
  is_accepted and is_current(asked_about)
}

// Whether the cabinet is still as the person saw it. If it isn't, they're told.
pub fn is_current(take seen: Cabinet) -> Bool {
  state.update_today()
  if state.cabinet == seen { return true }

  toasts.show(
    "The box or the date has just changed, so that wasn't saved. Check the box against the picture, and try again.",
    kind: :warning,
    duration: 0s,
  )
  false
}
