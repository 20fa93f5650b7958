import ./fixtures { example_cabinet, sunday }

fn typed_step(day: Int, morning: Str, pattern: Pattern = :daily) -> StepDraft {
  StepDraft { first_day: calendar.date_of(day), pattern, doses: [morning, "", "", ""] }
}

fn problem_with(steps: List<StepDraft>, last_day: time.Date? = none) -> Text {
  _ = Draft { name: "A", steps, last_day }.read() catch problem { return problem.message }
  "none"
}

test "opening a label and saving it changes nothing" {
  saved = example_cabinet().bottles[each(0..4)].medicine
  expect from_medicine(saved).read() == saved
}

test "a step keeps its doses through the form" (doses: DayDoses, other_doses: DayDoses) {
  if doses.is_empty() { return }
  rhythm = each(Rhythm.alternating, Rhythm.weekdays([0, 3, 6]))
  step = Step { first_day: sunday, rhythm, doses, other_doses }
  expect from_step(step).read() == step
}

test "a pause is still a pause when its label is opened again" {
  pause = Step { first_day: sunday, doses: DayDoses {} }
  expect from_step(pause).read() == pause
}

test "a dose can be up to 99 tablets, and a count up to 9,999" {
  expect read_dose("99") == 198 and read_count("9999") == 19_998
  expect read_dose("99.5") fails Problem { .. }
  expect read_count("9999.5") fails Problem { .. }
}

test "hidden fields are ignored" {
  step = StepDraft { ..typed_step(sunday, "1", :every_other_day), other_doses: ["2", "x", "", ""] }
  expect step.read().other_doses.is_empty()
  expect typed_step(sunday, "1", :pause).read().doses.is_empty()
}

test "a dose that can't be followed exactly is refused" {
  expect problem_with([typed_step(sunday, "0.75")])
    == "“0.75” isn't a number of whole or half tablets."
  expect problem_with([typed_step(sunday, "500")]).contains("more tablets than")
  expect problem_with([typed_step(sunday, each("", "0"))]).starts_with("Enter a dose")
  expect problem_with([typed_step(sunday, "1", :alternating)]).contains("second day's dose")
  expect problem_with([typed_step(sunday, "1", :weekdays)]).contains("day of the week")
}

test "dates have to be there, and in order" {
  first = typed_step(sunday, "2")
  expect problem_with([first, StepDraft {}]) == "Step 2: Enter the starting date."
  expect problem_with([first, typed_step(sunday, "1")]).starts_with("Each step has to start later")
  expect problem_with([first], calendar.date_of(sunday - 1)).starts_with("The last day can't")
  expect problem_with([first], calendar.date_of(sunday)) == "none"
  expect problem_with([first, typed_step(sunday + 2, "1")], calendar.date_of(sunday + 1))
    .starts_with("The last day can't")
  expect problem_with([first], time.Date.of(27, 1, 10)) == "Check the year in 0027-01-10."
}
