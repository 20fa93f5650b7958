// What to do next with the bottle that's open.
import ../dialogs/stock { StockButton }
import ../parts/buttons { RoutineButton, StepButton }
import ../parts/label { Label, Shortage }
import ../parts/look_first { LookFirst }
import ../parts/pills { Pills, Vial }
import ../parts/which_box { BoxNotice }
import ../routine
import ../rules/bottle { Bottle }
import ../rules/calendar { Compartment }
import ../rules/contents
import ../rules/span { DatedBox }
import ../rules/tablets
import ../state
import ../words

// `shown` is the box in the picture, whose lit compartments can be tapped too.
pub view OpenBottle(bottle: Bottle, shown: DatedBox) {
  next = bottle.next_dose()

  <header class="bottle-heading">
    <Vial look={bottle.medicine.look} holds={bottle.fill.left} is_open={true}/>
    <div>
      <p class="eyebrow">"Open now"</p>
      <h2>{bottle.medicine.title()}</h2>
    </div>
  </header>
  if next is some(at) {
    <BoxNotice box={state.cabinet.span.box_for(at)}/>
    <LookFirst bottle={bottle} boxes={state.boxes.filter(box => box.has(at) or box == shown)}/>
  }
  <div class="instruction" class.finished={next is none} role="status">
    if next is some(at) {
      dose = bottle.fill.cells[at].dose
      <p>
        "Put "
        <b>{tablets.phrase(dose)}</b>
        " in "
        <strong>{words.compartment(state.cabinet.span.origin, at)}</strong>
        if state.has_several_boxes { " in {which_box.name([state.cabinet.span.box_for(at)])}" }
      </p>
      <div class="hand"><Pills look={bottle.medicine.look} dose={dose}/></div>
    } else {
      <p>
        "That's all from this bottle. It should now hold "
        <strong>{tablets.phrase(bottle.fill.left)}</strong>
      </p>
    }
  </div>
  if next is some(at) {
    <StepButton handler_admits on.press={routine.tick_off(bottle.id, [at])}>"It's in"</StepButton>
    if state.cabinet.span.day_of(at) == state.today {
      <div class="row">
        <span class="warning">"Today's dose. Already taken?"</span>
        <RoutineButton class="small end" on.click={await routine.pass_over(bottle.id, at)}>
          "Its time has passed"
        </RoutineButton>
      </div>
    }
  } else {
    <StepButton on.press={state.change(cabinet => cabinet.close(bottle.id))}>
      "Close the bottle"
    </StepButton>
  }
}

pub view BottleDetails(bottle: Bottle, box: DatedBox) {
  placed = bottle.placed_in_all(state.boxes)
  in_boxes = if state.has_several_boxes { "In the boxes" } else { "In the box" }
  lit_here = bottle.compartments_in(box, :lit)
  next = bottle.next_dose()

  <section class="card stack">
    <dl class="sum">
      <div><dt>{in_boxes}</dt><dd>{tablets.number(placed)}</dd></div>
      <div><dt>"In the bottle"</dt><dd>{tablets.number(bottle.fill.left)}</dd></div>
      <div><dt>"In all"</dt><dd>{tablets.number(placed + bottle.fill.left)}</dd></div>
    </dl>
    <Shortage bottle={bottle}/>
    if next is some(at) { <LostPlace bottle={bottle} at={at}/> }
    <div class="paper"><Label medicine={bottle.medicine}/></div>
    <div class="row">
      if lit_here.size > 1 {
        <RoutineButton
          class="small"
          on.mousedown={event.prevent_default()}
          on.click={routine.tick_off(bottle.id, lit_here)}
        >
          "I've filled all {lit_here.size} lit ones"
          if state.has_several_boxes { " for {words.dates(box)}" }
        </RoutineButton>
      }
      <StockButton class="small" bottle={bottle} entry={:recount}/>
      if next is not none {
        <button class="small" on.click={state.change(cabinet => cabinet.close(bottle.id))}>
          "Close it for now"
        </button>
      }
    </div>
  </section>
}

// After an interruption, the doubt is whether the next dose went in without being ticked off.
view LostPlace(bottle: Bottle, at: Compartment) {
  // Another bottle's unrecorded tablet would be taken for this one's.
  if state.cabinet.span.is_in_doubt(state.cabinet.span.box_for(at)) { return }

  before = contents.pieces(state.cabinet.bottles, at).total()
  after = before + bottle.fill.cells[at].dose.ceil_div(2)

  <details>
    <summary>"Interrupted? Find your place"</summary>
    <p>
      "Count the pieces in {which_box.compartment(at)}. "
      "If you find {before}, this dose isn't in yet. If you find {after}, it is, so tick it off."
    </p>
  </details>
}
