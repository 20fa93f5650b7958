// The box while a bottle is open. Only that bottle's compartments stand out.
import icons { Icon }
import ../dialogs/question
import ../presses
import ../rules/bottle { Bottle }
import ../rules/calendar { Compartment }
import ../rules/contents { Portion }
import ../rules/span { DatedBox }
import ../rules/tablets
import ../state
import ../words
import ./box { GapMark, PillBox, Tablets, Well }
import ./box_shape
import ./pills { Pills }
import ./step_button
import ./which_box

// A click in it never moves the focus, or a stray one would take Enter away from the big button.
pub view LitBox(bottle: Bottle, box: DatedBox) {
  live next = bottle.next_dose()

  <PillBox
    label="Compartments for {bottle.medicine.title()}"
    box={box}
    rows={box_shape.rows}
    is_dimmed={true}
    is_moved_to={which_box.is_a_move_to(box)}
    on.mousedown={event.prevent_default()}
  >
    view compartment(at) {
      portion = contents.portion(bottle, at)
      if at >= bottle.fill.passed and portion.status is :lit | :placed {
        <Target at={at} portion={portion} is_next={@next == at}/>
      } else {
        others = contents.settled(state.cabinet.bottles, at)
        <Well box={box} at={at} portions={others} class.aside={not portion.is_gap()}>
          <Tablets portions={others} is_faint={true}/>
        </Well>
      }
    }
  </PillBox>
}

view Target(at: Compartment, portion: Portion, is_next: Bool) {
  is_placed = portion.status == :placed
  gap_count = contents.gaps(state.cabinet.bottles, at).size

  <button
    class="plain well {portion.status.name}"
    class.next={is_next}
    class.gap={gap_count > 0}
    aria-label="{words.compartment(state.cabinet.span.origin, at)}: {tablets.phrase(portion.dose)}"
    aria-pressed={is_placed}
    on.click={if presses.is_deliberate() { await toggle(at, portion) }}
  >
    <b class="figure">{tablets.number(portion.dose)}</b>
    <Pills look={portion.look} dose={portion.dose}/>
    if is_placed { <Icon class="tick" name={icons.check}/> }
    <GapMark count={gap_count}/>
  </button>
}

pub fn place(id: Int, compartments: [Compartment]) {
  if not presses.is_deliberate() { return }
  step_button.take_focus()
  if question.is_current(state.cabinet) {
    which_box.note_use(state.cabinet.span.box_for(compartments[0]))
    state.change(cabinet => for at in compartments { cabinet.place(id, at) })
  }
}

// A stray tap that relit a full compartment would invite a second dose, so taking back asks first.
fn toggle(at: Compartment, portion: Portion) {
  id = portion.bottle_id
  if portion.status == :lit { return place(id, [at]) }

  if await question.confirm(
    "Undo {which_box.compartment(at)}?",
    "If you put {tablets.phrase(portion.dose)} of {portion.title} in, return that to the bottle.",
    accept: "Undo it",
    decline: "Leave it in",
  ) {
    state.change(cabinet => cabinet.take_back(id, at))
  }

  step_button.take_focus()
}
