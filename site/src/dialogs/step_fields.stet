// The fields for one step of a bottle's directions.
import ../rules/calendar { TimeOfDay }
import ../rules/draft { Pattern, StepDraft }
import ../words

// `number` is none if this is the only step.
pub view StepFields(edit step: StepDraft, number: Int?, length: Int?, on.remove) {
  <div class="step stack" role="group" aria-label="Step {number else 1}">
    if number is some(shown) {
      <div class="row">
        <b>"Step {shown}"</b>
        if length is some(days) { <span class="badge">{days.with_noun("day", "days")}</span> }
        <button
          type="button"
          class="small ghost end"
          aria-label="Remove step {shown}"
          on.click={on.remove()}
        >
          "Remove"
        </button>
      </div>
    }
    <div class="when">
      <label>
        "How often"
        <select value={edit @step.pattern}>
          for pattern in Pattern.all { <option value={pattern.name}>{pattern.label}</option> }
        </select>
      </label>
      <label>"Starting on" <input type="date" value={edit @step.first_day}/></label>
    </div>
    match @step.pattern {
      :daily => <DoseFields legend="Tablets each day" doses={edit @step.doses}/>
      :every_other_day | :alternating => {
        <p class="alert warning">
          "Days are counted from the starting date, so check that it's a day for this first dose."
        </p>
        <DoseFields legend={alternate_days(@step, 0)} doses={edit @step.doses}/>
        if @step.pattern == :alternating {
          <DoseFields legend={alternate_days(@step, 1)} doses={edit @step.other_doses}/>
        }
      }
      :weekdays => {
        <div class="weekdays" role="group" aria-label="Days of the week">
          for day in 0..calendar.days_in_week {
            <label>
              <input type="checkbox" checked={edit @step.is_chosen[day]}/>{words.weekday_name(day)}
            </label>
          }
        </div>
        <DoseFields legend="Tablets on those days" doses={edit @step.doses}/>
        <DoseFields legend="Tablets on the other days, if any" doses={edit @step.other_doses}/>
      }
      :pause => {}
    }
    if @step.pattern != :pause and (number else 1) == 1 {
      <small class="muted">"For half a tablet, type 0.5 or 1/2."</small>
    }
  </div>
}

// Names real dates, since it's easy to start alternating on the wrong day.
fn alternate_days(step: StepDraft, offset: Int) -> Text {
  if step.first_day is some(date) and calendar.day_from(date) is some(first) {
    day = first + offset
    return "Tablets on {words.day_and_date(day)}, then {words.date(day + 2)} and so on"
  }

  if offset == 0 { "Tablets on the first day" } else { "Tablets on the second day" }
}

view DoseFields(legend: Str, edit doses: List<Text>) {
  <fieldset>
    <legend>{legend}</legend>
    <div class="doses">
      for index, time_of_day in TimeOfDay.all key index {
        <label>
          {time_of_day.label} <input
            inputmode="decimal"
            autocomplete="off"
            value={edit @doses[index]}
          />
        </label>
      }
    </div>
  </fieldset>
}
