// The bottles and their labels, beside the boxes that they'll make.
import icons { Icon }
import ../dialogs/editor { Editor }
import ../dialogs/new_week
import ../dialogs/question
import ../dialogs/stock { StockButton }
import ../dialogs/take_out
import ../navigation
import ../parts/box { PlannedBoxes }
import ../parts/box_shape { BoxShape }
import ../parts/label { Label, Shortage }
import ../parts/pills { Vial }
import ../parts/which_box
import ../rules/bottle { Bottle }
import ../rules/span { BoxCount, max_boxes }
import ../rules/tablets
import ../state
import ../words

pub view Bottles(on.add) {
  span = state.cabinet.span

  <div class="screen">
    <section class="stack">
      <header class="row">
        <h2>"Your bottles"</h2>
        <button class="end" on.click={on.add()}><Icon name={icons.plus}/>"Add a bottle"</button>
      </header>
      <ul class="cards" tabindex="-1">
        for bottle in state.cabinet.bottles { <BottleCard bottle={bottle}/> }
      </ul>
      <button class="small ghost" on.click={remove_all()}>"Remove all bottles"</button>
    </section>
    <section class="bench">
      <header class="row">
        <h2>
          if span.box_count > 1 { "Sitting: " } else if state.has_several_boxes { "Chosen week: " }
          {words.days(span.start, span.end() - 1)}
        </h2>
        <button class="small" on.click={new_week.choose()}>
          <Icon name={icons.calendar}/>"Change week"
        </button>
        <BoxCountField/>
        <button class="primary end" on.click={navigation.show(:fill)}>
          if state.has_several_boxes { "Fill the boxes" } else { "Fill the box" }
          <Icon name={icons.arrow_right}/>
        </button>
      </header>
      <PlannedBoxes id="boxes" label="The plan for the week" bottles={state.cabinet.bottles}/>
      <BoxShape/>
    </section>
  </div>
}

view BoxCountField() {
  <label class="box-count">
    "Boxes to fill"
    <select
      value={state.cabinet.span.box_count}
      disabled={state.cabinet.is_over()}
      on.change={await set_box_count(value)}
    >
      for count in 1..=max_boxes {
        <option value="{count}" disabled={not state.cabinet.can_have(count)}>"{count}"</option>
      }
    </select>
  </label>
}

fn set_box_count(count: BoxCount) {
  if not await take_out.confirm_box_count(count) { return }
  state.change(cabinet => cabinet.set_box_count(count))
  which_box.forget_use()
}

view BottleCard(bottle: Bottle) {
  var is_editing = false

  title = bottle.medicine.title()
  placed = bottle.placed_in_all(state.boxes)
  wanted = bottle.amount_for(state.boxes.flat_map(box => box.compartments()))

  <li class="card stack">
    <header class="bottle-heading">
      <Vial look={bottle.medicine.look} holds={bottle.fill.left}/>
      <div>
        <h3>{title}</h3>
        <p class="muted stock">
          "Holds {tablets.phrase(bottle.fill.left)}. "
          if state.has_several_boxes {
            "Placed {tablets.number(placed)} of {tablets.number(wanted)}, across {state.boxes.size} boxes."
          } else if placed > 0 {
            "Placed {tablets.number(placed)} of {tablets.number(wanted)}."
          } else {
            "The whole week takes {tablets.number(wanted)}."
          }
        </p>
      </div>
    </header>
    <Label medicine={bottle.medicine}/>
    <Shortage bottle={bottle}/>
    if @is_editing {
      <Editor key={bottle.id} bottle={copy bottle} on.close={@is_editing = false}/>
    }
    <div class="row">
      <button class="small" aria-label="Edit {title}" on.click={@is_editing = true}>
        <Icon name={icons.pencil}/>"Edit"
      </button>
      <StockButton class="small" bottle={bottle} entry={:recount}/>
      <StockButton class="small" bottle={bottle} entry={:refill}/>
      <button class="small ghost icon end" aria-label="Remove {title}" on.click={remove(bottle)}>
        <Icon name={icons.trash_2}/>
      </button>
    </div>
  </li>
}

action remove(bottle: Bottle) {
  skip if running

  holding = bottle.boxes_with(state.boxes, :placed)
  detail = if not holding.is_empty() {
    "Take its tablets out of {which_box.name(holding)} too, since the counts will no longer include them."
  } else {
    "Its directions and its count will be forgotten."
  }

  title = "Remove {bottle.medicine.title()}?"
  if await question.confirm_if_unchanged(title, detail, accept: "Remove it", is_destructive: true) {
    state.change(cabinet => cabinet.remove(bottle.id))
  }
}

action remove_all() {
  skip if running

  detail = "All their directions and counts will be forgotten, along with what's in {which_box.name(state.boxes)}."
  if await question.confirm_if_unchanged(
    "Remove every bottle?",
    detail,
    accept: "Remove them",
    is_destructive: true,
  ) {
    state.start_over()
  }
}
