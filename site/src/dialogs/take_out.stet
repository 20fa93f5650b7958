// Some changes mean that tablets have to come back out of the box. These functions ask for that
// first, and return whether the change may go ahead.
import locale
import ../rules/calendar
import ../rules/directions { Directions }
import ../rules/fill { Fill }
import ../rules/medicine { Medicine }
import ../rules/tablets { Count }
import ../rules/week { Bottle }
import ../state
import ../words
import ./question

pub fn confirm_revision(id: Int, revised: Medicine) -> Bool {
  bottle = copy state.week.bottle(id) else return true
  after = bottle.fill.redirected(revised.directions.week_from(state.week.start))
  is_short =
    bottle.fill.emptied_by(after).any(at => after.cells[at].dose == bottle.fill.cells[at].dose)
  reason = if is_short {
    "Some were filled by the old directions. The rest are needed for earlier doses."
  } else {
    "These were filled by the old directions."
  }

  day = first_outdated_day(bottle, revised.directions)
    else return await confirm(bottle, after, reason)

  advice = "Change the previous box from {day} on by hand, to match the new directions. Then recount the bottle."
  if bottle.fill.emptied_by(after).is_empty() {
    await question.confirm(
      "Change the previous box too",
      advice,
      accept: "I've changed it",
      decline: "Go back",
    )
  } else {
    await confirm(bottle, after, "{reason} {advice}")
  }
}

// The page only draws this week's box, so this is all that it says about an earlier one.
pub fn first_outdated_day(bottle: Bottle, revised: Directions) -> Text? {
  words.day_and_date(
    try state.week.first_outdated_day(bottle.medicine.directions, revised, state.today)
  )
}

pub fn confirm_recount(id: Int, counted: Count) -> Bool {
  bottle = copy state.week.bottle(id) else return true
  await confirm(
    bottle,
    bottle.fill.recounted(counted),
    "There isn't enough for the week, and the earliest doses come first.",
  )
}

fn confirm(bottle: Bottle, after: Fill, reason: Str) -> Bool {
  emptied = bottle.fill.emptied_by(after)
  if emptied.is_empty() { return true }

  places = emptied.map(at => {
    "{words.compartment(state.week.start, at)} ({tablets.number(bottle.fill.cells[at].dose)})"
  })

  is_today = calendar.day_of(state.week.start, emptied[0]) == state.today
  caution = if is_today { " If some were taken today, recount the bottle afterward." } else { "" }
  await question.confirm(
    "Put some {bottle.medicine.title()} back in its bottle",
    "Take it out of {locale.list(places)}. {reason}{caution}",
    accept: "It's back in the bottle",
    decline: "Go back",
  )
}
