test "weekdays agree with the standard calendar" (day: Day) {
  expect weekday(day) == date_of(day).weekday() % 7
  expect day_from(date_of(day)) == day
}

test "the coming Sunday is today on a Sunday" {
  sunday = 20_828
  expect "{date_of(sunday)}" == "2027-01-10"
  expect sunday_on_or_after(sunday - each(0..7)) == sunday
}

test "a compartment knows its day and its time" (time_of_day: TimeOfDay) {
  day_index = each(0..7)
  at = compartment_at(day_index, time_of_day)
  expect (day_of(100, at), time_of(at)) == (100 + day_index, time_of_day)
}
