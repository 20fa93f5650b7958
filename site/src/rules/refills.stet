// What to ask the pharmacy for.
import ./calendar { Day, TimeOfDay, days_in_week }
import ./fill { Fill }
import ./week { Bottle }

// A bottle that runs out this week or next. `day` and `time_of_day` are those of the first dose
// that it can't give, and `through_next_week` includes `this_week`.
pub data Need {
  bottle: Bottle,
  day: Int,
  time_of_day: TimeOfDay,
  this_week: Int,
  through_next_week: Int,
}

fn need_of(bottle: Bottle, start: Day) -> Need? {
  // A bottle with a gap ahead is always listed, with just what it takes to finish the week.
  claim every at in 0..calendar.compartment_count {
    if bottle.fill.status(at) == :short {
      result is some(need) and need.this_week == bottle.fill.shortfall()
    }
  }

  next_start = start + days_in_week
  next = Fill(bottle.medicine.directions.week_from(next_start), bottle.fill.surplus())
  this_week = bottle.fill.shortfall()
  (week_start, at) = if bottle.fill.compartments(:short).first() is some(first) {
    (Int(start), first)
  } else {
    (next_start, try next.compartments(:short).first())
  }

  Need {
    bottle,
    day: calendar.day_of(week_start, at),
    time_of_day: calendar.time_of(at),
    this_week,
    through_next_week: this_week + next.shortfall(),
  }
}

// The most urgent comes first.
pub fn needs(bottles: [Bottle], start: Day) -> List<Need> {
  bottles
    .filter_map(bottle => need_of(bottle, start))
    .sorted_by(need => (need.day, Int(need.time_of_day)))
}
