// The example week, for the tests of the rules.
import ./directions { DayDoses, Directions, Step }
import ./example
import ./medicine { Medicine }
import ./week { Week }

pub const sunday = 20_828  // January 10, 2027

pub const samplamine = 1
pub const demoxin = 2
pub const examplone = 3
pub const fictatin = 4

pub fn example_week() -> Week {
  var week = Week(sunday)
  example.add_bottles(edit week)
  week
}

pub fn fill_from(edit week: Week, id: Int) {
  week.open(id)
  for at in 0..week.span.size() { week.place(id, at) }
  week.close(id)
}

pub fn filled_week() -> Week {
  var week = example_week()
  for id in [samplamine, demoxin, examplone, fictatin] { fill_from(edit week, id) }
  week
}

pub fn daily(name: Str, doses: DayDoses) -> Medicine {
  Medicine { name, directions: Directions { steps: [Step { first_day: sunday - 6, doses }] } }
}
