// The days of a week, and the compartments of a box.
import json { Json }
import time

// A date from 1970 through 2999, as a count of days from the start of 1970.
pub type Day = Int where 0 <= it <= 376_199

pub table TimeOfDay | label: Str {
  morning           | "Morning"
  noon              | "Noon"
  evening           | "Evening"
  bedtime           | "Bedtime"
}

pub TimeOfDay is Json

pub const days_in_week = 7
pub const times_in_day = 4
pub const compartments_per_box = days_in_week * times_in_day

// Compartments are numbered in the order that they're taken, from the first day's morning. The
// numbers run on from one box to the next.
pub type Compartment = Size

// A point in time, as the number of compartments that come before it.
pub type Boundary = Int where it >= 0

pub fn compartments(count: Size) -> List<Compartment> {
  List.filled_by(count, at => Compartment(at))
}

pub fn day_from(date: time.Date) -> Day? { Day.of(date.day_number()) }

pub fn date_of(day: Int) -> time.Date { time.Date.from_day_number(day) }

// Counts from 0 for Sunday. The first day of 1970 was a Thursday.
pub fn weekday(day: Int) -> Int { (day + 4).floor_mod(days_in_week) }

// January 10, 2027 was a Sunday, and the weekdays go round in order.
pub proof fn weekdays_go_round(day: Day) {
  claim weekday(20_828) == 0
  claim weekday(day + 1) == if weekday(day) == 6 { 0 } else { weekday(day) + 1 }
}

pub fn sunday_on_or_after(day: Day) -> Day { day + (-weekday(day)).floor_mod(days_in_week) }

pub fn compartment_at(day_index: Int, time_of_day: TimeOfDay) -> Compartment {
  claim every start: Day { day_of(start, result) == start + day_index }
  claim time_of(result) == time_of_day

  day_index * times_in_day + Int(time_of_day)
}

pub fn day_of(start: Int, at: Compartment) -> Int { start + at / times_in_day }

pub fn time_of(at: Compartment) -> TimeOfDay { TimeOfDay.all[at % times_in_day] }

// Where `day` begins, among `count` compartments that begin on `start`.
pub fn boundary_before(start: Day, day: Day, count: Size) -> Boundary {
  claim result <= count
  claim every at in 0..count { (at < result) == (day_of(start, at) < day) }

  ((day - start) * times_in_day).clamp(0, count)
}
