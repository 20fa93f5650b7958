// What to get from the pharmacy, and the top-ups that are waiting for it.
import icons { Icon }
import widgets/toasts
import ../dialogs/slips { SlipsButton }
import ../dialogs/stock { StockButton }
import ../navigation
import ../parts/box { CurrentBox }
import ../parts/look_first { LookFirst }
import ../parts/pills { Vial }
import ../parts/which_box
import ../rules/bottle { Bottle }
import ../rules/calendar
import ../rules/fill { Status }
import ../rules/refills { Need }
import ../rules/span { DatedBox, Span }
import ../rules/tablets
import ../state
import ../words

// A card with more doses than this sums them up by box.
const most_listed = 7

live orders = refills.orders(state.cabinet)
live needs = @orders else []
live next_sitting = days_of_next_sitting(state.cabinet.span)

pub view RefillList() {
  <div class="screen">
    <section class="stack">
      <header class="row">
        <h2>"Refill list"</h2>
        <button class="small end" disabled={@needs.is_empty()} on.click={copy_list()}>
          <Icon name={icons.copy_icon}/>"Copy"
        </button>
        <button class="small" on.click={Window.print()}><Icon name={icons.printer}/>"Print"</button>
      </header>
      if @orders is not none {
        <p class="muted">"The next sitting is for {@next_sitting}."</p>
      }
      <ul class="cards" tabindex="-1">
        for bottle in state.cabinet.bottles if is_waiting(bottle) {
          <Waiting bottle={bottle}/>
        }
        for need in @needs key need.bottle.id { <NeedCard need={need}/> }
        if @orders is none {
          <li class="card stack">"Start a week first, to see what to order."</li>
        } else if @needs.is_empty() {
          <li class="card stack">
            "Nothing to order. Every bottle covers {which_box.name(state.boxes)}, and the next sitting too."
          </li>
        }
        for bottle in state.cabinet.bottles
            if not bottle.boxes_with(state.boxes, :missed).is_empty() {
          <Missed bottle={bottle}/>
        }
      </ul>
    </section>
    <section class="bench">
      <header class="row">
        <h2>
          if state.has_several_boxes { "The boxes as they stand" } else { "The box as it stands" }
        </h2>
        <SlipsButton class="small end"/>
      </header>
      for box in state.boxes { <CurrentBox box={box}/> }
    </section>
  </div>
}

fn days_of_next_sitting(span: Span) -> Text {
  words.days(span.end(), span.end() + calendar.days_in_week * span.box_count - 1)
}

// A kept box's doses are always listed, even if their tablets were already in the bottle.
fn is_waiting(bottle: Bottle) -> Bool {
  first = bottle.next_dose() else return false
  bottle.fill.refilled > 0 or state.cabinet.span.day_of(first) < state.cabinet.span.start
}

view NeedCard(need: Need) {
  bottle = need.bottle

  <li class="card stack need">
    <header class="bottle-heading">
      <Vial look={bottle.medicine.look} holds={bottle.fill.left}/>
      <div>
        <p class={if need.for_boxes > 0 { "danger" } else { "warning" }}>
          {urgency(need)}
        </p>
        <h3>{bottle.medicine.title()}</h3>
      </div>
    </header>
    <p class="order">{describe(need)}</p>
    <Doses bottle={bottle} status={:short}/>
    <div class="row screen-only">
      <span class="muted">"Has it arrived?"</span>
      <StockButton class="end" bottle={bottle} entry={:refill}/>
    </div>
  </li>
}

view Waiting(bottle: Bottle) {
  lit = bottle.boxes_with(state.boxes, :lit)
  boxes = which_box.name(lit)
  verb = if state.cabinet.is_top_up(bottle) { "Top up" } else { "Fill" }
  noun = if lit.size == 1 { "box" } else { "boxes" }

  <li class="card stack top-up">
    <header>
      <p class="eyebrow">
        if bottle.fill.refilled > 0 {
          "Refilled, but not in {boxes} yet"
        } else {
          "Not in {boxes} yet"
        }
      </p>
      <h3>{bottle.medicine.title()}</h3>
    </header>
    <Doses bottle={bottle} status={:lit}/>
    <LookFirst bottle={bottle} boxes={lit}/>
    <button class="primary" on.click={navigation.show(:fill)}>
      "{verb} the {noun}"<Icon name={icons.arrow_right}/>
    </button>
  </li>
}

view Missed(bottle: Bottle) {
  <li class="card stack missed">
    <header>
      <p class="danger">"Not filled in time"</p>
      <h3>{bottle.medicine.title()}</h3>
    </header>
    <Doses bottle={bottle} status={:missed}/>
    <p class="muted">
      "These aren't moved to another day. If a dose was missed, ask your pharmacist what to do."
    </p>
  </li>
}

view Doses(bottle: Bottle, status: Status) {
  listed = bottle.compartments_in_all(state.boxes, status)

  if listed.is_empty() { return }

  <ul class="paper dose-list">
    if listed.size > most_listed {
      for box in state.boxes { <BoxTotal bottle={bottle} box={box} status={status}/> }
    } else {
      for at in listed {
        when = words.dated_time(state.cabinet.span.day_of(at), calendar.time_of(at))
        <li><span>"{when}: "</span><b>{tablets.phrase(bottle.fill.cells[at].dose)}</b></li>
      }
    }
  </ul>
}

view BoxTotal(bottle: Bottle, box: DatedBox, status: Status) {
  listed = bottle.compartments_in(box, status)
  amount = bottle.amount_for(listed)

  if listed.is_empty() { return }

  <li>
    <span>"{words.dates(box)}: "</span>
    <b>"{listed.size.with_noun("dose", "doses")}, {tablets.phrase(amount)}"</b>
  </li>
}

fn urgency(need: Need) -> Text {
  if need.for_boxes == 0 { return "Short for the next sitting" }
  short = need.bottle.boxes_with(state.boxes, :short)
  if state.has_several_boxes { "Short in {which_box.name(short)}" } else { "Short this week" }
}

fn describe(need: Need) -> Text {
  if need.for_boxes == 0 {
    return "Get at least {need.with_next_sitting.with_noun("tablet", "tablets")} before {words.day_and_date(need.day)}."
  }

  when = words.dated_time(need.day, need.time_of_day)
  order = "Get at least {need.for_boxes.with_noun("tablet", "tablets")} before {when}"
  if need.with_next_sitting == need.for_boxes { return "{order}." }
  "{order}, or {need.with_next_sitting.with_commas()} to cover the next sitting too."
}

action copy_list() {
  skip if running

  lines = @needs.map(need => "{need.bottle.medicine.title()}: {describe(need)}")
  if await Clipboard.write(lines.join("\n")) {
    toasts.show("The refill list is copied.", kind: :success)
  } else {
    toasts.show("This browser wouldn't copy the list.", kind: :error)
  }
}
