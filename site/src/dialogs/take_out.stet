// Some changes mean that tablets have to come back out of the box. These functions ask for that
// first, and return whether the change may go ahead.
import locale
import ../parts/which_box
import ../rules/bottle { Bottle }
import ../rules/calendar { Compartment }
import ../rules/fill { Fill }
import ../rules/medicine { Medicine }
import ../rules/span { BoxCount, DatedBox }
import ../rules/tablets { Count }
import ../state
import ../words
import ./question { bulleted }

pub fn confirm_revision(id: Int, revised: Medicine) -> Bool {
  bottle = copy state.cabinet.bottle(id) else return true
  after = bottle.fill.redirected(state.cabinet.span.doses(revised.directions))
  is_short =
    bottle.fill.emptied_by(after).any(at => after.cells[at].dose == bottle.fill.cells[at].dose)
  reason = if is_short {
    "Some were filled by the old directions. The rest are needed for earlier doses."
  } else {
    "These were filled by the old directions."
  }

  await confirm_call_back(bottle, after, reason)
}

pub fn confirm_recount(id: Int, counted: Count) -> Bool {
  bottle = copy state.cabinet.bottle(id) else return true
  wanted = if state.has_several_boxes { "every box" } else { "the week" }
  await confirm_call_back(
    bottle,
    bottle.fill.recounted(counted),
    "There isn't enough for {wanted}, and the earliest doses come first.",
  )
}

pub fn confirm_box_count(box_count: BoxCount) -> Bool {
  dropped = state.cabinet.span.sitting()
    .filter(box => box.start >= state.cabinet.span.resized(box_count).end())
  orders = dropped.filter_map(box => {
    held = state.cabinet.bottles.filter_map(
      bottle => words.tablets_of(bottle, bottle.placed_in_all([box]))
    )
    if held.is_empty() { return none }
    "From {which_box.name([box])}, take:\n{bulleted(held)}"
  })

  if orders.is_empty() { return question.check_unchanged(state.cabinet) }
  await question.confirm_if_unchanged(
    "Put some tablets back in their bottles",
    "{orders.join("\n\n")}\n\nNo box will cover {words.days(dropped[0].first_day, state.cabinet.span.end() - 1)}.",
    accept: "They're back in their bottles",
    decline: "Go back",
    has_list: true,
  )
}

pub fn confirm_spill(at: Compartment) -> Bool {
  claim if result { question.confirm_if_unchanged returned true }

  held = state.cabinet.bottles.filter_map(bottle => words.tablets_of(bottle, bottle.placed_in(at)))
  within: Text = if state.has_several_boxes { "In {box_of(at)}, it" } else { "It" }
  returns = state.cabinet.bottles.flat_map(bottle => returns_for_spill(bottle, at))

  // The warning goes first, since a long list would push it out of sight.
  var detail = "Don't use any tablets that are left in it.\n\n{within} held:\n{bulleted(held)}"
  if not returns.is_empty() {
    detail += "\n\nThere isn't enough to fill it again, and the earliest doses come first. "
    detail += "So put these later doses back in their bottles:\n{bulleted(returns)}"
  }

  await question.confirm_if_unchanged(
    "Write off {dated(at)}?",
    detail,
    accept: if returns.is_empty() { "Write it off" } else { "Later doses are back. Write it off" },
    decline: "Go back",
    is_destructive: true,
    has_list: true,
  )
}

// What has to come out of the other compartments, for the bottle to replace its dose in `at`.
fn returns_for_spill(bottle: Bottle, at: Compartment) -> List<Text> {
  bottle.fill.emptied_by(bottle.fill.after_spill(at)).filter(it => it != at).filter_map(later => {
    within: Text = if state.has_several_boxes { ", in {box_of(later)}" } else { "" }
    "{try words.tablets_of(bottle, bottle.placed_in(later))} from {dated(later)}{within}"
  })
}

fn dated(at: Compartment) -> Text {
  words.dated_time(state.cabinet.span.day_of(at), calendar.time_of(at))
}

fn box_of(at: Compartment) -> Text { which_box.name([state.cabinet.span.box_for(at)]) }

// Asks for the doses that have to come out for the bottle's fill to be `after`, if there are any.
fn confirm_call_back(bottle: Bottle, after: Fill, reason: Str) -> Bool {
  emptied = bottle.fill.emptied_by(after)
  if emptied.is_empty() { return true }

  // Boxes that lose the same doses share a sentence.
  var alike = Map<Text, List<DatedBox>>()
  for box in state.boxes {
    places = emptied.filter(at => box.has(at)).map(at => {
      "{words.compartment(box.origin, at)} ({tablets.number(bottle.fill.cells[at].dose)})"
    })

    if not places.is_empty() { alike.get_or_insert(locale.list(places), []).push(box) }
  }

  orders = alike.map((places, boxes) => {
    if not state.has_several_boxes { return "Take it out of {places}." }
    each_of = if boxes.size > 1 { "each of " } else { "" }
    "In {each_of}{which_box.name(boxes)}, take it out of {places}."
  })

  is_today = state.cabinet.span.day_of(emptied[0]) == state.today
  caution = if is_today { " If some were taken today, recount the bottle afterward." } else { "" }
  await question.confirm_if_unchanged(
    "Put some {bottle.medicine.title()} back in its bottle",
    "{orders.join("\n")} {reason}{caution}",
    accept: "It's back in the bottle",
    decline: "Go back",
  )
}
