// What to ask the pharmacy for.
import ./calendar { Day, TimeOfDay }
import ./fill { Fill }
import ./span { Span }
import ./week { Bottle, Week }

// A bottle that runs out by the end of the week after the chosen one. `day` and `time_of_day` are
// those of the first dose that it can't give, and `through_next_week` includes `for_boxes`.
pub data Need {
  bottle: Bottle,
  day: Int,
  time_of_day: TimeOfDay,
  for_boxes: Int,
  through_next_week: Int,
}

// How much more the bottle needs for the rest of the boxes and all of next week. It's negative if
// there's some to spare.
spec fn lacking_through_next_week(bottle: Bottle, end: Int) -> Int {
  ahead = bottle.fill.cells[bottle.fill.passed..]
  for_boxes = ahead.sum(cell => if cell.is_placed { 0 } else { Int(cell.dose) })
  next_week = bottle.medicine.directions.week_from(end).sum(dose => Int(dose))
  for_boxes + next_week - bottle.fill.left
}

// Whether the refill is asked for by the time that the dose in `at` is due.
spec fn Need.is_in_time_for(self, origin: Day, at: Int) -> Bool {
  4 * (@day - origin) + Int(@time_of_day) <= at
}

fn need_of(bottle: Bottle, span: Span) -> Need? {
  // A bottle with a gap ahead is always listed, with just what it takes to finish the boxes.
  claim every at in 0..bottle.fill.cells.size {
    if bottle.fill.status(at) == :short {
      result is some(need)
        and need.for_boxes == bottle.fill.shortfall()
        and need.is_in_time_for(span.origin, at)
    }
  }

  // A bottle is listed just if it won't last through next week, and with just what that takes.
  claim (result is none) == (lacking_through_next_week(bottle, span.end()) <= 0)
  claim if result is some(need) {
    identical(need.bottle, bottle)
      and need.through_next_week == lacking_through_next_week(bottle, span.end())
  }

  next_start = span.end()
  next = Fill(bottle.medicine.directions.week_from(next_start), bottle.fill.surplus())
  for_boxes = bottle.fill.shortfall()
  prove for_boxes + next.shortfall() == max(0, lacking_through_next_week(bottle, span.end()))
  (first_day, at) = if bottle.fill.compartments(:short).first() is some(first) {
    (Int(span.origin), first)
  } else {
    (next_start, try next.compartments(:short).first())
  }

  Need {
    bottle,
    day: calendar.day_of(first_day, at),
    time_of_day: calendar.time_of(at),
    for_boxes,
    through_next_week: for_boxes + next.shortfall(),
  }
}

// The most urgent comes first.
pub fn needs(bottles: [Bottle], span: Span) -> List<Need> {
  claim is_permutation(result, bottles.filter_map(bottle => need_of(bottle, span)))
  claim every i in 1..result.size { result[i - 1].day <= result[i].day }

  // Nobody comes to a short compartment without having been told to get its tablets by then.
  claim every bottle in bottles {
    every at in 0..bottle.fill.cells.size {
      if bottle.fill.status(at) == :short {
        any need in result {
          need.bottle.id == bottle.id and need.is_in_time_for(span.origin, at)
        }
      }
    }
  }

  bottles
    .filter_map(bottle => need_of(bottle, span))
    .sorted_by(need => (need.day, Int(need.time_of_day)))
}

// The refill list, where an empty one is the all-clear.
pub fn orders(week: Week) -> List<Need>? {
  // It speaks just while some of the chosen week is still to come.
  claim (result is not none) == (week.passed < week.span.size())
  claim if result is some(listed) { identical(listed, needs(week.bottles, week.span)) }

  if week.is_over() { return none }
  needs(week.bottles, week.span)
}
