const sunday = 20_828  // January 10, 2027

fn row(directions: Directions, start: Int, time_of_day: TimeOfDay = :morning) -> List<Int> {
  cabinet = directions.weeks_from(start, 1)
  List.filled_by(7, day => Int(cabinet[calendar.compartment_at(day, time_of_day)]))
}

fn mornings_from(first_day: Day, dose: Dose) -> Step {
  Step { first_day, doses: DayDoses { morning: dose } }
}

test "each time of day has its own dose" {
  doses = DayDoses { morning: 1, noon: 2, evening: 3, bedtime: 4 }
  cabinet = Directions { steps: [Step { first_day: sunday, doses }] }.weeks_from(sunday, 1)
  expect cabinet[..8] == [1, 2, 3, 4, 1, 2, 3, 4]
}

test "alternate days swap over from one week to the next" {
  step = Step {
    ..mornings_from(sunday, 2),
    rhythm: :alternating,
    other_doses: DayDoses { morning: 1 },
  }

  directions = Directions { steps: [step] }
  expect row(directions, sunday) == [2, 1, 2, 1, 2, 1, 2]
  expect row(directions, sunday + 7) == [1, 2, 1, 2, 1, 2, 1]
}

test "chosen weekdays don't depend on the day that the week starts" {
  directions = Directions {
    steps: [Step { ..mornings_from(sunday, 2), rhythm: :weekdays([1, 5]) }],
  }

  expect row(directions, sunday) == [0, 2, 0, 0, 0, 2, 0]
  expect row(directions, sunday + 3) == [0, 0, 2, 0, 0, 2, 0]
}

test "a taper starts, steps down and stops on its dates" {
  directions = Directions {
    steps: [
      mornings_from(sunday + 1, 6),
      mornings_from(sunday + 3, 4),
      mornings_from(sunday + 4, 1),
    ],
    last_day: sunday + 5,
  }

  expect row(directions, sunday) == [0, 6, 6, 4, 1, 1, 0]
  expect directions.end_of_step(0) == sunday + 2
  expect directions.end_of_step(2) == sunday + 5
}

test "a taper can end on alternate days, which count from that step" {
  last = Step { ..mornings_from(sunday + 3, 1), rhythm: :alternating }
  expect row(Directions { steps: [mornings_from(sunday, 2), last] }, sunday)
    == [2, 2, 2, 1, 0, 1, 0]
}

test "steps that tie or run backward aren't in order" {
  expect not are_in_order([mornings_from(sunday, 2), mornings_from(sunday - each(0, 1), 1)])
}
