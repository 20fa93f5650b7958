// What a box's slip says. It's for someone who can't see the page, so a dose is in or it's missing,
// whether or not the bottle could still give it.
import ./bottle { Bottle }
import ./calendar { Boundary, Compartment, TimeOfDay }
import ./span { DatedBox }
import ./tablets { Dose }

// A dose `was_in` if its day has passed, since it has probably been taken.
pub type Mark = no_dose | is_in(Dose) | was_in(Dose) | missing(Dose)

pub fn mark(bottle: Bottle, at: Compartment, passed: Boundary) -> Mark {
  require at < bottle.fill.cells.size
  spec cell = bottle.fill.cells[at]
  claim match result {
    :no_dose => cell.dose == 0
    :is_in(dose) => dose == cell.dose and dose > 0 and cell.is_placed and at >= passed
    :was_in(dose) => dose == cell.dose and dose > 0 and cell.is_placed and at < passed
    :missing(dose) => dose == cell.dose and dose > 0 and not cell.is_placed
  }

  dose = bottle.fill.cells[at].dose
  match bottle.fill.status(at) {
    :no_dose => :no_dose
    :placed => if at < passed { :was_in(dose) } else { :is_in(dose) }
    :lit | :short | :missed => :missing(dose)
  }
}

// Whether the slip needs a line for this bottle at this time of day.
pub fn has_line(bottle: Bottle, box: DatedBox, time_of_day: TimeOfDay) -> Bool {
  claim result == any at, cell in bottle.fill.cells {
    cell.dose > 0 and box.has(at) and calendar.time_of(at) == time_of_day
  }

  calendar.compartments(bottle.fill.cells.size).any(
    at => bottle.fill.cells[at].dose > 0 and box.has(at) and calendar.time_of(at) == time_of_day
  )
}

pub fn count_missing(bottles: [Bottle], box: DatedBox) -> Int {
  // A slip only says that nothing is missing when that's so.
  claim (result == 0) == every bottle in bottles {
    every at in 0..bottle.fill.cells.size { not (box.has(at) and bottle.fill.lacks(at)) }
  }

  bottles.sum(bottle => bottle.gaps_in(box).size + bottle.compartments_in(box, :lit).size)
}
