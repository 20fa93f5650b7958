// The routine itself: pick up a bottle, fill what lights up, close it, and go on to the next.
import ../dialogs/stock { StockButton }
import ../navigation
import ../parts/box { CurrentBox }
import ../parts/box_tabs { BoxTabs }
import ../parts/buttons { StepButton }
import ../parts/label { Label, Shortage }
import ../parts/lit_box { LitBox }
import ../parts/look_first { LookFirst }
import ../parts/pills { Vial }
import ../parts/which_box
import ../rules/bottle { Bottle, count_gaps }
import ../rules/span { DatedBox }
import ../rules/tablets
import ../state
import ./open_bottle { BottleDetails, OpenBottle }

pub view Filling() {
  var chosen_id: Int? = none
  var looked_at: DatedBox? = none

  live waiting = state.cabinet.bottles.first_where(bottle => bottle.next_dose() is not none)
  live next = state.cabinet.bottles.first_where(bottle => bottle.id == @chosen_id) else @waiting
  live open = state.cabinet.open_bottle()
  live in_hand = @open else @next
  live shown = box_tabs.still_there(@looked_at) else box_to_fill(@in_hand)
  live step = (state.cabinet.open_id, @in_hand?.id, @in_hand?.next_dose())

  // The picture goes back to the box that's being filled as soon as the routine moves on.
  task follow_the_routine {
    restart on @step

    @looked_at = none
  }

  fn take_cap_off(id: Int) {
    @chosen_id = none
    state.change(cabinet => cabinet.open(id))
  }

  <div class="screen">
    <section class="card stack guide">
      if @open is some(bottle) {
        <OpenBottle bottle={bottle} shown={@shown}/>
      } else if @next is some(bottle) {
        <PickUp key={bottle.id} bottle={bottle} on.open={take_cap_off(bottle.id)}/>
      } else {
        <h2>"Every bottle is closed"</h2>
        <p>
          "All that could go in {which_box.name(state.boxes)} is in. Now check it, a day at a time."
        </p>
        <StepButton on.press={navigation.show(:count)}>"Count the compartments"</StepButton>
      }
    </section>
    <section class="bench">
      <BoxTabs
        id="boxes"
        shown={@shown}
        bottles={state.cabinet.bottles}
        on.select={@looked_at = value}
      >
        if @open is some(bottle) {
          <LitBox bottle={bottle} box={@shown}/>
        } else {
          <CurrentBox box={@shown}/>
        }
      </BoxTabs>
      if @open is not none {
        <p class="muted hint">
          "You can also tap the lit compartments in any order, or a ticked one to undo it."
        </p>
      }
      <Shelf current_id={state.cabinet.open_id else @next?.id} on.choose={@chosen_id = value}/>
    </section>
    if @open is some(bottle) {
      <BottleDetails key={bottle.id} bottle={bottle} box={@shown}/>
    }
  </div>
}

// The box for the bottle's next dose, or else the last that it has a dose in.
fn box_to_fill(in_hand: Bottle?) -> DatedBox {
  bottle = in_hand else return state.cabinet.chosen_box()
  if bottle.next_dose() is some(at) { return state.cabinet.span.box_for(at) }
  bottle.boxes_with(state.boxes, :placed).last() else state.cabinet.chosen_box()
}

view PickUp(bottle: Bottle, on.open) {
  lit = bottle.fill.compartments(:lit)
  amount = bottle.amount_for(lit)
  boxes = bottle.boxes_with(state.boxes, :lit)
  is_top_up = bottle.fill.refilled > 0 and state.cabinet.is_top_up(bottle)
  halves = lit.count(at => bottle.fill.cells[at].dose % 2 == 1)

  <header class="bottle-heading">
    <Vial look={bottle.medicine.look} holds={bottle.fill.left}/>
    <div>
      <p class="eyebrow">
        if is_top_up { "Top up from this bottle" } else { "Pick up this bottle" }
      </p>
      <h2>{bottle.medicine.title()}</h2>
    </div>
  </header>
  <p>"Check that its label says:"</p>
  <div class="paper"><Label medicine={bottle.medicine}/></div>
  <p class="job">
    "It should hold " <b>{tablets.phrase(bottle.fill.left)}</b> ". "
    if lit.is_empty() {
      "There's nothing to fill from it, so only open it to undo a mistake"
    } else {
      "You'll put {tablets.number(amount)} into {lit.size.with_noun("compartment", "compartments")}"
      if state.has_several_boxes { " in {which_box.name(boxes)}" }
    }
    if halves > 0 { ", using {halves.with_noun("half", "halves")}" }
    "."
  </p>
  <LookFirst bottle={bottle} boxes={boxes}/>
  <Shortage bottle={bottle}/>
  <StepButton on.press={on.open()}>"Open the bottle"</StepButton>
  <div class="row">
    <span class="muted">"Does it hold a different number?"</span>
    <StockButton class="small end" bottle={bottle} entry={:recount}/>
  </div>
}

view Shelf(current_id: Int?, on.choose: Int) {
  <div class="shelf" role="group" aria-label="Bottles to fill from">
    for bottle in state.cabinet.bottles {
      <button
        class="plain"
        aria-pressed={bottle.id == current_id}
        disabled={state.cabinet.open_id is not none}
        on.click={on.choose(bottle.id)}
      >
        <Vial
          look={bottle.medicine.look}
          holds={bottle.fill.left}
          is_open={bottle.id == state.cabinet.open_id}
        />
        <span><b>{bottle.medicine.title()}</b> <Progress bottle={bottle}/></span>
      </button>
    }
  </div>
}

view Progress(bottle: Bottle) {
  to_fill = bottle.fill.compartments(:lit).size
  gaps = count_gaps([bottle], state.boxes)

  if bottle.id == state.cabinet.open_id {
    <span class="badge warning">"Open"</span>
  } else if to_fill > 0 {
    <span class="badge">"{to_fill} to fill"</span>
  } else if gaps > 0 {
    <span class="badge danger">{gaps.with_noun("gap", "gaps")}</span>
  } else if bottle.placed_in_all(state.boxes) > 0 {
    <span class="badge success">"Done"</span>
  } else {
    <span class="badge">
      if state.has_several_boxes { "None to fill" } else { "None this week" }
    </span>
  }
}
