// What to ask the pharmacy for.
import ./calendar { Day, TimeOfDay, days_in_week }
import ./fill { Fill }
import ./week { Bottle, Week }

// A bottle that runs out this week or next. `day` and `time_of_day` are those of the first dose
// that it can't give, and `through_next_week` includes `this_week`.
pub data Need {
  bottle: Bottle,
  day: Int,
  time_of_day: TimeOfDay,
  this_week: Int,
  through_next_week: Int,
}

// How much more the bottle needs for the rest of this week and all of the next. It's negative if
// there's some to spare.
spec fn lacking_through_next_week(bottle: Bottle, start: Day) -> Int {
  ahead = bottle.fill.cells[bottle.fill.passed..]
  this_week = ahead.sum(cell => if cell.is_placed { 0 } else { Int(cell.dose) })
  next_week = bottle.medicine.directions.week_from(start + 7).sum(dose => Int(dose))
  this_week + next_week - bottle.fill.left
}

// Whether the refill is asked for by the time that the dose in this week's `at` is due.
spec fn Need.is_in_time_for(self, start: Day, at: Int) -> Bool {
  4 * (@day - start) + Int(@time_of_day) <= at
}

fn need_of(bottle: Bottle, start: Day) -> Need? {
  // A bottle with a gap ahead is always listed, with just what it takes to finish the week.
  claim every at in 0..calendar.compartment_count {
    if bottle.fill.status(at) == :short {
      result is some(need)
        and need.this_week == bottle.fill.shortfall()
        and need.is_in_time_for(start, at)
    }
  }

  // A bottle is listed just if it won't last through next week, and with just what that takes.
  claim (result is none) == (lacking_through_next_week(bottle, start) <= 0)
  claim if result is some(need) {
    identical(need.bottle, bottle)
      and need.through_next_week == lacking_through_next_week(bottle, start)
  }

  next_start = start + days_in_week
  next = Fill(bottle.medicine.directions.week_from(next_start), bottle.fill.surplus())
  this_week = bottle.fill.shortfall()
  prove this_week + next.shortfall() == max(0, lacking_through_next_week(bottle, start))
  (week_start, at) = if bottle.fill.compartments(:short).first() is some(first) {
    (Int(start), first)
  } else {
    (next_start, try next.compartments(:short).first())
  }

  Need {
    bottle,
    day: calendar.day_of(week_start, at),
    time_of_day: calendar.time_of(at),
    this_week,
    through_next_week: this_week + next.shortfall(),
  }
}

// The most urgent comes first.
pub fn needs(bottles: [Bottle], start: Day) -> List<Need> {
  claim is_permutation(result, bottles.filter_map(bottle => need_of(bottle, start)))
  claim every i in 1..result.size { result[i - 1].day <= result[i].day }

  // Nobody comes to a short compartment without having been told to get its tablets by then.
  claim every bottle in bottles {
    every at in 0..calendar.compartment_count {
      if bottle.fill.status(at) == :short {
        any need in result {
          need.bottle.id == bottle.id and need.is_in_time_for(start, at)
        }
      }
    }
  }

  bottles
    .filter_map(bottle => need_of(bottle, start))
    .sorted_by(need => (need.day, Int(need.time_of_day)))
}

// The refill list, where an empty one is the all-clear.
pub fn orders(week: Week) -> List<Need>? {
  // It speaks just while some of the chosen week is still to come.
  claim (result is not none) == (week.passed < calendar.compartment_count)
  claim if result is some(listed) { identical(listed, needs(week.bottles, week.start)) }

  if week.is_over() { return none }
  needs(week.bottles, week.start)
}
