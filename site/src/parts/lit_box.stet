// The box while a bottle is open. Only that bottle's compartments stand out.
import icons { Icon }
import ../routine
import ../rules/bottle { Bottle }
import ../rules/calendar { Compartment }
import ../rules/contents { Portion }
import ../rules/span { DatedBox }
import ../rules/tablets
import ../state
import ../words
import ./box { GapMark, PillBox, Tablets, Well }
import ./box_shape
import ./buttons { RoutineButton }
import ./pills { Pills }
import ./which_box

// A click in it never moves the focus, or a stray one would take Enter away from the big button.
pub view LitBox(bottle: Bottle, box: DatedBox) {
  live next = bottle.next_dose()

  <PillBox
    label="Compartments for {bottle.medicine.title()}"
    box={box}
    rows={box_shape.rows}
    is_dimmed={true}
    is_moved_to={which_box.is_a_move_to(box)}
    on.mousedown={event.prevent_default()}
  >
    view compartment(at) {
      portion = contents.portion(bottle, at)
      if at >= bottle.fill.passed and portion.status is :lit | :placed {
        <Target at={at} portion={portion} is_next={@next == at}/>
      } else {
        others = contents.settled(state.cabinet.bottles, at)
        <Well box={box} at={at} portions={others} class.aside={not portion.is_gap()}>
          <Tablets portions={others} is_faint={true}/>
        </Well>
      }
    }
  </PillBox>
}

view Target(at: Compartment, portion: Portion, is_next: Bool) {
  is_placed = portion.status == :placed
  gap_count = contents.gaps(state.cabinet.bottles, at).size

  <RoutineButton
    class="plain well {portion.status.name}"
    class.next={is_next}
    class.gap={gap_count > 0}
    aria-label="{words.compartment(state.cabinet.span.origin, at)}: {tablets.phrase(portion.dose)}"
    aria-pressed={is_placed}
    on.click={
      if is_placed {
        await routine.undo(portion, at)
      } else {
        routine.tick_off(portion.bottle_id, [at])
      }
    }
  >
    <b class="figure">{tablets.number(portion.dose)}</b>
    <Pills look={portion.look} dose={portion.dose}/>
    if is_placed { <Icon class="tick" name={icons.check}/> }
    <GapMark count={gap_count}/>
  </RoutineButton>
}
