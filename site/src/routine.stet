// What a press can do to a dose of the open bottle.
import ./dialogs/question
import ./parts/which_box
import ./presses
import ./rules/calendar { Compartment }
import ./rules/contents { Portion }
import ./rules/tablets
import ./state

pub fn tick_off(id: Int, compartments: [Compartment]) {
  if not presses.admit() or not question.check_unchanged(state.cabinet) { return }
  which_box.note_use(state.cabinet.span.box_for(compartments[0]))
  state.change(cabinet => for at in compartments { cabinet.place(id, at) })
}

// A stray tap that relit a full compartment would invite a second dose, so this asks first.
pub fn undo(portion: Portion, at: Compartment) {
  if not presses.admit() { return }
  id = portion.bottle_id
  if await question.confirm_if_unchanged(
    "Undo {which_box.compartment(at)}?",
    "If you put {tablets.phrase(portion.dose)} of {portion.title} in, return that to the bottle.",
    accept: "Undo it",
    decline: "Leave it in",
  ) {
    state.change(cabinet => cabinet.take_back(id, at))
  }
}

pub fn pass_over(id: Int, at: Compartment) {
  if await question.confirm_if_unchanged(
    "Leave {which_box.compartment(at)} unfilled?",
    "It will stay marked as a gap, and won't light up again.",
    accept: "Leave it unfilled",
  ) {
    state.change(cabinet => cabinet.pass_over(id, at))
  }
}
