// A cabinet with the example's bottles, for the tests of the rules.
import ./directions { DayDoses, Directions, Step }
import ./example
import ./medicine { Medicine }
import ./cabinet { Cabinet }

pub const sunday = 20_828  // January 10, 2027

pub const samplamine = 1
pub const demoxin = 2
pub const examplone = 3
pub const fictatin = 4

pub fn example_cabinet() -> Cabinet {
  var cabinet = Cabinet(sunday)
  example.add_bottles(edit cabinet)
  cabinet
}

pub fn fill_from(edit cabinet: Cabinet, id: Int) {
  cabinet.open(id)
  for at in 0..cabinet.span.size() { cabinet.place(id, at) }
  cabinet.close(id)
}

pub fn filled_cabinet() -> Cabinet {
  var cabinet = example_cabinet()
  for id in [samplamine, demoxin, examplone, fictatin] { fill_from(edit cabinet, id) }
  cabinet
}

pub fn daily(name: Str, doses: DayDoses) -> Medicine {
  Medicine { name, directions: Directions { steps: [Step { first_day: sunday - 6, doses }] } }
}
