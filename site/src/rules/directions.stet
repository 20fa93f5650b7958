// What a label says to take, and so which dose falls in each compartment.
import json { Json }
import ./calendar { Day, TimeOfDay, compartments_per_box }
import ./tablets { Dose }

pub data DayDoses is Json {
  morning: Dose = 0,
  noon: Dose = 0,
  evening: Dose = 0,
  bedtime: Dose = 0,
}

pub fn DayDoses.is_empty(self) -> Bool { self == DayDoses {} }

pub fn DayDoses.at(self, time_of_day: TimeOfDay) -> Dose {
  match time_of_day {
    :morning => @morning
    :noon => @noon
    :evening => @evening
    :bedtime => @bedtime
  }
}

// Which days get a step's main doses. Weekdays count from 0 for Sunday.
pub type Rhythm = daily | alternating | weekdays(List<Int>)
pub Rhythm is Json

// A stretch of days with the same directions, which lasts until the next step begins. A taper is a
// list of these. The days that the rhythm leaves out get `other_doses`.
pub data Step is Json {
  first_day: Day,
  rhythm: Rhythm = :daily,
  doses: DayDoses,
  other_doses: DayDoses = DayDoses {},
}

// Alternating days are counted from the step's first day, and not from the start of the week. Seven
// is odd, so one week's pattern is the opposite of the next one's.
fn Step.doses_on(self, day: Int) -> DayDoses {
  claim result == @doses or result == @other_doses
  claim if @rhythm == :daily { result == @doses }
  claim if @rhythm is :weekdays(chosen) {
    result == if chosen.has(calendar.weekday(day)) { @doses } else { @other_doses }
  }

  is_main_day = match @rhythm {
    :daily => true
    :alternating => (day - @first_day).floor_mod(2) == 0
    :weekdays(chosen) => chosen.has(calendar.weekday(day))
  }

  if is_main_day { @doses } else { @other_doses }
}

// An alternating step begins with its main doses, and never gives the same two days running.
pub proof fn days_alternate(step: Step, day: Day) {
  require step.rhythm == :alternating and step.doses != step.other_doses
  claim step.doses_on(step.first_day) == step.doses
  claim step.doses_on(day) != step.doses_on(day + 1)
}

// Steps begin on different days, so no day can have two sets of directions.
pub fn are_in_order(steps: [Step]) -> Bool {
  every later in 0..steps.size {
    every earlier in 0..later { steps[earlier].first_day < steps[later].first_day }
  }
}

pub data Directions { steps: List<Step>, last_day: Day? = none } where are_in_order(steps)
pub Directions is Json

spec fn Directions.is_in_force(self, index: Int, day: Int) -> Bool {
  require 0 <= index < @steps.size

  is_replaced = index + 1 < @steps.size and @steps[index + 1].first_day <= day
  @steps[index].first_day <= day
    and not is_replaced
    and not (@last_day is some(last) and last < day)
}

pub fn Directions.doses_on(self, day: Int) -> DayDoses {
  // A day gets the doses of the step that's in force, and nothing if there isn't one.
  claim every index in 0..@steps.size {
    if @is_in_force(index, day) { result == @steps[index].doses_on(day) }
  }

  claim result == DayDoses {} or any index in 0..@steps.size { @is_in_force(index, day) }

  if @last_day is some(last) and day > last { return DayDoses {} }
  index = @steps.find_last_where(step => step.first_day <= day) else return DayDoses {}
  @steps[index].doses_on(day)
}

// The last day of a step, or none if it goes on.
pub fn Directions.end_of_step(self, index: Size) -> Int? {
  if @steps.get(index + 1) is some(next) { return next.first_day - 1 }
  try @last_day
}

// The dose for one compartment, where those are numbered from the morning of `start`.
pub fn Directions.dose_for(self, start: Int, at: calendar.Compartment) -> Dose {
  // Each day's four compartments get that day's doses, from morning to bedtime. This is spelled
  // out, so that it shares no mistake with the calendar's functions.
  spec day = start + at / 4
  spec doses = @doses_on(day)
  claim result == [doses.morning, doses.noon, doses.evening, doses.bedtime][at % 4]

  // Nobody is given a tablet before their course has begun, or after it has ended.
  claim if every step in @steps { day < step.first_day } { result == 0 }
  claim if @last_day is some(last) and last < day { result == 0 }

  @doses_on(calendar.day_of(start, at)).at(calendar.time_of(at))
}

pub fn Directions.weeks_from(self, start: Int, weeks: Size) -> List<Dose> {
  claim result.size == 28 * weeks
  claim every at in 0..28 * weeks { result[at] == @dose_for(start, at) }

  List.filled_by(compartments_per_box * weeks, at => @dose_for(start, at))
}
