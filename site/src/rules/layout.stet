// The shape of the person's own box. The picture has to match it, or a tablet that's placed by
// position lands in the wrong day.
import json { Json }
import ./bottle { Bottle }
import ./calendar { Day, TimeOfDay, days_in_week }

pub table FirstLid | label: Str {
  sunday           | "Sunday"
  monday           | "Monday"
  first_day        | "The week's first day"
}

pub FirstLid is Json

pub data Layout is Json { first_lid: FirstLid = :sunday, missing_rows: List<TimeOfDay> = [] }

// Which day of the box that begins on `start` is in each column, from left to right.
pub fn Layout.columns(self, start: Day) -> List<Int> {
  // The days run in order from the leftmost lid, so each is drawn once and under its own weekday.
  claim result.size == 7
  claim every column, day_index in result {
    0 <= day_index < 7 and match @first_lid {
      :sunday => calendar.weekday(start + day_index) == column
      :monday => calendar.weekday(start + day_index) == (column + 1) % 7
      :first_day => day_index == column
    }
  }

  leftmost = match @first_lid {
    :sunday => -calendar.weekday(start)
    :monday => 1 - calendar.weekday(start)
    :first_day => 0
  }

  List.filled_by(days_in_week, column => (leftmost + column).floor_mod(days_in_week))
}

pub fn is_row_used(bottles: [Bottle], row: TimeOfDay) -> Bool {
  claim every bottle in bottles {
    every at in 0..bottle.fill.cells.size {
      if bottle.fill.cells[at].dose > 0 and calendar.time_of(at) == row { result }
    }
  }

  for bottle in bottles {
    for at in 0..bottle.fill.cells.size {
      if bottle.fill.cells[at].dose > 0 and calendar.time_of(at) == row { return true }
    }
  }

  false
}

pub fn Layout.rows(self, bottles: [Bottle]) -> List<TimeOfDay> {
  // No choice of rows can hide a dose or a gap.
  claim every bottle in bottles {
    every at in 0..bottle.fill.cells.size {
      if bottle.fill.cells[at].dose > 0 { result.has(calendar.time_of(at)) }
    }
  }

  TimeOfDay.all.filter(row => is_row_used(bottles, row) or not @missing_rows.has(row))
}

test "a week that starts on Wednesday wraps round the box" {
  wednesday = 20_831
  expect Layout {}.columns(wednesday) == [4, 5, 6, 0, 1, 2, 3]
  expect Layout { first_lid: :monday }.columns(wednesday) == [5, 6, 0, 1, 2, 3, 4]
  expect Layout { first_lid: :first_day }.columns(wednesday) == [0, 1, 2, 3, 4, 5, 6]
}
