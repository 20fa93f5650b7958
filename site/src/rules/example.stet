// Four made-up labels, which between them show each kind of directions and a short bottle. The
// names are invented, so that nobody can mistake these doses for advice.
import ./cabinet { Cabinet }
import ./calendar { Day }
import ./directions { DayDoses, Directions, Step }
import ./medicine { Look, Medicine }

pub fn add_bottles(edit cabinet: Cabinet) {
  cabinet.add(twice_daily(cabinet.span.start), 2 * 40)
  cabinet.add(alternating(cabinet.span.start), 2 * 8)
  cabinet.add(tapering(cabinet.span.start), 2 * 20)
  cabinet.add(at_bedtime(cabinet.span.start), 2 * 4)
}

fn twice_daily(start: Day) -> Medicine {
  step = Step { first_day: start, doses: DayDoses { morning: 2, evening: 2 } }
  Medicine {
    name: "Samplamine",
    strength: "500 mg",
    note: "Take with food",
    look: Look { color: :white, shape: :oval },
    directions: Directions { steps: [step] },
  }
}

fn alternating(start: Day) -> Medicine {
  step = Step {
    first_day: start,
    rhythm: :alternating,
    doses: DayDoses { evening: 2 },
    other_doses: DayDoses { evening: 1 },
  }

  Medicine {
    name: "Demoxin",
    strength: "5 mg",
    look: Look { color: :pink },
    directions: Directions { steps: [step] },
  }
}

fn tapering(start: Day) -> Medicine {
  steps: List<Step> = [
    Step { first_day: start, doses: DayDoses { morning: 6 } },
    Step { first_day: start + 2, doses: DayDoses { morning: 4 } },
    Step { first_day: start + 5, doses: DayDoses { morning: 3 } },
  ]

  Medicine {
    name: "Examplone",
    strength: "10 mg",
    look: Look { color: :orange },
    directions: Directions { steps, last_day: start + 8 },
  }
}

fn at_bedtime(start: Day) -> Medicine {
  Medicine {
    name: "Fictatin",
    strength: "20 mg",
    look: Look { color: :blue, shape: :capsule },
    directions: Directions { steps: [Step { first_day: start, doses: DayDoses { bedtime: 2 } }] },
  }
}
