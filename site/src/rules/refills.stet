// What to ask the pharmacy for.
import ./bottle { Bottle }
import ./cabinet { Cabinet }
import ./calendar { Day, TimeOfDay }
import ./fill { Cell, Fill }
import ./span { Span }
import ./tablets { Halves }

// A bottle that runs out by the end of the next sitting. `day` and `time_of_day` are those of its
// first coming gap, or else that sitting's first morning. Both amounts are in whole tablets, and
// `with_next_sitting` includes `for_boxes`.
pub data Need {
  bottle: Bottle,
  day: Int,
  time_of_day: TimeOfDay,
  for_boxes: Int,
  with_next_sitting: Int,
}

// How many more halves the bottle needs for the rest of these boxes, and as many again straight
// after them. It's negative if there's some to spare.
spec fn lacking_with_next_sitting(bottle: Bottle, span: Span) -> Int {
  ahead = bottle.fill.cells[bottle.fill.passed..]
  for_boxes = ahead.sum(cell => if cell.is_placed { 0 } else { Int(cell.dose) })
  next = bottle.medicine.directions.weeks_from(span.start + 7 * span.box_count, span.box_count)
  for_boxes + next.sum(dose => Int(dose)) - bottle.fill.left
}

// Whether so many whole tablets make up `halves`, and one fewer doesn't.
spec fn is_just_enough(tablets: Int, halves: Int) -> Bool {
  2 * (tablets - 1) < halves <= 2 * tablets
}

// Whether the refill is asked for by the time that the dose in `at` is due.
spec fn Need.is_in_time_for(self, origin: Day, at: Int) -> Bool {
  4 * (@day - origin) + Int(@time_of_day) <= at
}

fn need_of(bottle: Bottle, span: Span) -> Need? {
  // A bottle with a gap ahead is always listed, with just what it takes to finish the boxes.
  claim every at in 0..bottle.fill.cells.size {
    if bottle.fill.status(at) == :short {
      result is some(need)
        and is_just_enough(need.for_boxes, bottle.fill.shortfall())
        and need.is_in_time_for(span.origin, at)
    }
  }

  // A bottle is listed just if it won't last through the next sitting, and with just enough.
  claim (result is none) == (lacking_with_next_sitting(bottle, span) <= 0)
  claim if result is some(need) {
    identical(need.bottle, bottle)
      and is_just_enough(need.with_next_sitting, lacking_with_next_sitting(bottle, span))
  }

  // It's due at a gap, which can only be the first, or else as the next sitting begins.
  claim if result is some(need) {
    due = 4 * (need.day - span.origin) + Int(need.time_of_day)
    if bottle.fill.shortfall() > 0 {
      0 <= due < bottle.fill.cells.size and bottle.fill.status(due) == :short
    } else {
      need.for_boxes == 0 and due == 4 * (span.start + 7 * span.box_count - span.origin)
    }
  }

  doses = bottle.medicine.directions.weeks_from(span.end(), span.box_count)
  next = Fill(doses, bottle.fill.surplus())
  for_boxes = bottle.fill.shortfall()
  in_all = for_boxes + next.shortfall()
  prove in_all == max(0, lacking_with_next_sitting(bottle, span))
  if in_all == 0 { return none }

  at = bottle.fill.compartments(:short).first() else span.size()
  Need {
    bottle,
    day: span.day_of(at),
    time_of_day: calendar.time_of(at),
    for_boxes: for_boxes.ceil_div(2),
    with_next_sitting: in_all.ceil_div(2),
  }
}

// Put the next sitting's empty boxes after these, and let the bottle hold `count`. No dose is short
// just if that takes in the order's larger amount, or the bottle had no order.
pub proof fn an_order_is_just_enough(bottle: Bottle, span: Span, got: Size, count: Halves) {
  require count == bottle.fill.left + 2 * got

  spec next = bottle.medicine.directions.weeks_from(span.end(), span.box_count)
  spec both = bottle.fill.carried_over(0, bottle.fill.cells.size, Fill(next, 0).cells, count)
  spec ordered = need_of(bottle, span)?.with_next_sitting else 0
  claim (got >= ordered) == every at in 0..both.cells.size { both.status(at) != :short }

  prove both.cells[both.passed..]
    == bottle.fill.cells[bottle.fill.passed..] + next.map(dose => Cell { dose })
  prove both.shortfall() == max(0, lacking_with_next_sitting(bottle, span) - 2 * got)
}

// The most urgent comes first.
pub fn needs(bottles: [Bottle], span: Span) -> List<Need> {
  claim is_permutation(result, bottles.filter_map(bottle => need_of(bottle, span)))
  claim every i in 1..result.size { result[i - 1].day <= result[i].day }

  // Nobody comes to a short compartment without having been told to get its tablets by then.
  claim every bottle in bottles {
    every at in 0..bottle.fill.cells.size {
      if bottle.fill.status(at) == :short {
        any need in result {
          need.bottle.id == bottle.id and need.is_in_time_for(span.origin, at)
        }
      }
    }
  }

  bottles
    .filter_map(bottle => need_of(bottle, span))
    .sorted_by(need => (need.day, Int(need.time_of_day)))
}

// The refill list, where an empty one is the all-clear.
pub fn orders(cabinet: Cabinet) -> List<Need>? {
  // It speaks just while some of the sitting is still to come.
  claim (result is not none) == (cabinet.passed < cabinet.span.size())
  claim if result is some(listed) { identical(listed, needs(cabinet.bottles, cabinet.span)) }

  if cabinet.is_over() { return none }
  needs(cabinet.bottles, cabinet.span)
}
