// A label as it's being typed in. Nothing here guesses: every dose starts blank, and an entry that
// can't be followed exactly is refused.
import time
import ./calendar { Day, TimeOfDay, days_in_week, times_in_day }
import ./directions { DayDoses, Directions, Rhythm, Step }
import ./medicine { Look, Medicine }
import ./tablets { Count, Dose }

pub data Problem { message: Text }

pub table Pattern | label: Str                     | has_other_doses: Bool {
  daily           | "Every day"                    | false
  every_other_day | "Every other day"              | false
  alternating     | "Two doses, on alternate days" | true
  weekdays        | "Certain days of the week"     | true
  pause           | "A pause, with no tablets"     | false
}

pub data StepDraft {
  first_day: time.Date? = none,
  pattern: Pattern = :daily,
  is_chosen: List<Bool> = List.filled(days_in_week, false),
  doses: List<Text> = List.filled(times_in_day, ""),
  other_doses: List<Text> = List.filled(times_in_day, ""),
}

pub data Draft {
  name: Text = "",
  strength: Text = "",
  note: Text = "",
  look: Look = Look {},
  steps: List<StepDraft>,
  last_day: time.Date? = none,
}

pub fn blank(first_day: Day) -> Draft {
  Draft { steps: [StepDraft { first_day: calendar.date_of(first_day) }] }
}

pub fn from_medicine(saved: Medicine) -> Draft {
  Draft {
    name: saved.name,
    strength: saved.strength,
    note: saved.note,
    look: saved.look,
    steps: saved.directions.steps.map(from_step),
    last_day: saved.directions.last_day.map(day => calendar.date_of(day)),
  }
}

fn from_step(step: Step) -> StepDraft {
  pattern: Pattern = match step.rhythm {
    :daily => if step.doses.is_empty() { :pause } else { :daily }
    :alternating => if step.other_doses.is_empty() { :every_other_day } else { :alternating }
    :weekdays(_) => :weekdays
  }

  StepDraft {
    first_day: calendar.date_of(step.first_day),
    pattern,
    is_chosen: List.filled_by(
      days_in_week,
      day => step.rhythm is :weekdays(days) and days.has(day),
    ),
    doses: from_doses(step.doses),
    other_doses: from_doses(step.other_doses),
  }
}

fn from_doses(doses: DayDoses) -> List<Text> {
  TimeOfDay.all.map(it => if doses.at(it) == 0 { "" } else { tablets.number(doses.at(it)) })
}

// How many days a step lasts, if it has a start and an end. Labels usually give a taper this way.
pub fn Draft.length_of_step(self, index: Size) -> Int? {
  first = (try @steps[index].first_day).day_number()
  end = if @steps.get(index + 1) is some(next) {
    Int((try next.first_day).day_number())
  } else {
    (try @last_day).day_number() + 1
  }

  if end > first { end - first } else { none }
}

pub fn Draft.read(self) -> Medicine {
  if @name.is_blank() { fail Problem { message: "Enter the medicine's name." } }
  Medicine {
    name: @name.trim(),
    strength: @strength.trim(),
    note: @note.trim(),
    look: @look,
    directions: @read_directions(),
  }
}

pub fn Draft.read_directions(self) -> Directions {
  var steps = List<Step>()
  for index, typed in @steps {
    step = typed.read() catch problem {
      prefix = if @steps.size > 1 { "Step {index + 1}: " } else { "" }
      fail Problem { message: "{prefix}{problem.message}" }
    }

    steps.push(step)
  }

  if not directions.are_in_order(steps) {
    fail Problem { message: "Each step has to start later than the one above it." }
  }

  date = @last_day else return Directions { steps }
  last_day = read_day(date)
  if steps.any(step => step.first_day > last_day) {
    fail Problem { message: "The last day can't be earlier than a starting date." }
  }

  Directions { steps, last_day }
}

// Fields that the pattern hides are ignored, whatever was typed in them earlier.
fn StepDraft.read(self) -> Step {
  first_day = read_day(@first_day else fail Problem { message: "Enter the starting date." })
  if @pattern == :pause { return Step { first_day, doses: DayDoses {} } }

  doses = read_doses(@doses)
  other_doses = if @pattern.has_other_doses { read_doses(@other_doses) } else { DayDoses {} }
  if doses.is_empty() {
    fail Problem { message: "Enter a dose for at least one time of day." }
  }

  if @pattern == :alternating and other_doses.is_empty() {
    fail Problem { message: "Enter the second day's dose too, or choose “Every other day”." }
  }

  Step { first_day, rhythm: @read_rhythm(), doses, other_doses }
}

fn StepDraft.read_rhythm(self) -> Rhythm {
  match @pattern {
    :daily | :pause => :daily
    :every_other_day | :alternating => :alternating
    :weekdays => {
      chosen = List.filled_by(days_in_week, day => Int(day)).filter(day => @is_chosen[day])
      if chosen.is_empty() {
        fail Problem { message: "Choose at least one day of the week." }
      }

      :weekdays(chosen)
    }
  }
}

fn read_doses(typed: [Text]) -> DayDoses {
  DayDoses {
    morning: read_dose(typed[0]),
    noon: read_dose(typed[1]),
    evening: read_dose(typed[2]),
    bedtime: read_dose(typed[3]),
  }
}

fn read_dose(typed: Str) -> Dose {
  if typed.is_blank() { 0 } else { read_amount(typed, tablets.max_dose_tablets) }
}

pub fn read_count(typed: Str) -> Count {
  if typed.is_blank() {
    fail Problem { message: "Count the tablets, and enter the number." }
  }

  read_amount(typed, tablets.max_count_tablets)
}

fn read_amount(typed: Str, max_tablets: Int) -> Int {
  halves = tablets.parse(typed)
    else fail Problem { message: "“{typed.trim()}” isn't a number of whole or half tablets." }

  if halves > 2 * max_tablets {
    fail Problem { message: "“{typed.trim()}” is more tablets than this page can handle there." }
  }

  halves
}

fn read_day(date: time.Date) -> Day {
  calendar.day_from(date) else fail Problem { message: "Check the year in {date}." }
}
