// Some changes mean that tablets have to come back out of the box. These functions ask for that
// first, and return whether the change may go ahead.
import locale
import ../rules/calendar
import ../rules/fill { Fill }
import ../rules/medicine { Medicine }
import ../rules/tablets { Count }
import ../rules/week { Bottle }
import ../state
import ../words
import ./question

pub fn confirm_revision(id: Int, revised: Medicine) -> Bool {
  bottle = copy state.week.bottle(id) else return true
  after = bottle.fill.redirected(revised.directions.week_from(state.week.start))
  await confirm(bottle, after, "These were filled by the old directions.")
}

pub fn confirm_recount(id: Int, counted: Count) -> Bool {
  bottle = copy state.week.bottle(id) else return true
  await confirm(
    bottle,
    bottle.fill.recounted(counted),
    "There isn't enough for the week, and the earliest doses come first.",
  )
}

fn confirm(bottle: Bottle, after: Fill, reason: Str) -> Bool {
  emptied = bottle.fill.emptied_by(after)
  if emptied.is_empty() { return true }

  places = emptied.map(at => {
    "{words.compartment(state.week.start, at)} ({tablets.number(bottle.fill.cells[at].dose)})"
  })

  is_today = calendar.day_of(state.week.start, emptied[0]) == state.today
  caution = if is_today { " If some were taken today, recount the bottle afterward." } else { "" }
  await question.confirm(
    "Put some {bottle.medicine.title()} back in its bottle",
    "Take it out of {locale.list(places)}. {reason}{caution}",
    accept: "It's back in the bottle",
    decline: "Go back",
  )
}
