// A bottle's directions, read back in words so that they can be compared with its label.
import locale
import ../rules/bottle { Bottle }
import ../rules/calendar { TimeOfDay }
import ../rules/directions { DayDoses, Directions, Step }
import ../rules/medicine { Medicine }
import ../rules/tablets
import ../words
import ./which_box

pub view Label(medicine: Medicine) {
  <ul class="label">
    for index, step in medicine.directions.steps key index {
      <li><small>"{dates(medicine.directions, index)}: "</small>{describe(step)}</li>
    }
    if not medicine.note.is_empty() { <li><em>{medicine.note}</em></li> }
  </ul>
}

// Says where a short bottle runs out, and draws nothing if it doesn't.
pub view Shortage(bottle: Bottle) {
  first = bottle.fill.compartments(:short).first() else return
  when = which_box.compartment(first)

  <p class="shortage">"Runs out before {when}, {tablets.phrase(bottle.fill.shortfall())} short."</p>
}

fn dates(written: Directions, index: Size) -> Text {
  first = written.steps[index].first_day
  last = written.end_of_step(index) else return "From {words.full_date(first)}"
  if first == last { return "On {words.full_date(first)}" }
  is_one_year = calendar.date_of(first).year == calendar.date_of(last).year
  from = if is_one_year { words.date(first) } else { words.full_date(first) }
  "{from} to {words.full_date(last)}"
}

fn describe(step: Step) -> Text {
  main = describe_day(step.doses)
  other = describe_day(step.other_doses)
  has_other = not step.other_doses.is_empty()
  match step.rhythm {
    :daily if step.doses.is_empty() => "No tablets"
    :daily => "{main}, every day"
    :alternating if has_other => "{main} one day, then {other} the next"
    :alternating => "{main}, every other day"
    :weekdays(chosen) if has_other => "{main} on {name_days(chosen)}, and {other} on other days"
    :weekdays(chosen) => "{main}, on {name_days(chosen)} only"
  }
}

fn name_days(weekdays: [Int]) -> Text { locale.list(weekdays.map(words.weekday_name)) }

fn describe_day(doses: DayDoses) -> Text {
  times = TimeOfDay.all.filter(it => doses.at(it) > 0)
  locale.list(times.map(it => "{tablets.phrase(doses.at(it))} {during(it)}"))
}

table during(time_of_day: TimeOfDay) -> Str {
  :morning => "in the morning"
  :noon    => "at noon"
  :evening => "in the evening"
  :bedtime => "at bedtime"
}
