// How dates and compartments are written.
import locale
import ./rules/bottle { Bottle }
import ./rules/calendar { Compartment, TimeOfDay }
import ./rules/contents { Pieces }
import ./rules/span { DatedBox }
import ./rules/tablets

pub fn weekday(day: Int) -> Text { locale.date(calendar.date_of(day), :weekday) }

pub fn short_weekday(day: Int) -> Text { locale.date(calendar.date_of(day), :short_weekday) }

// Gives "Mar 7".
pub fn date(day: Int) -> Text { locale.date(calendar.date_of(day), :month_and_day) }

// Gives "Mar 7, 2027".
pub fn full_date(day: Int) -> Text { locale.date(calendar.date_of(day)) }

// Gives "Sun" for 0.
pub fn weekday_name(number: Int) -> Text {
  locale.weekday_name(if number == 0 { 7 } else { number }, short: true)
}

// Gives "Sunday, Mar 7".
pub fn day_and_date(day: Int) -> Text { "{weekday(day)}, {date(day)}" }

// Gives "Mar 7 to Mar 13".
pub fn days(first: Int, last: Int) -> Text {
  if first == last { date(first) } else { "{date(first)} to {date(last)}" }
}

pub fn dates(box: DatedBox) -> Text { days(box.first_day, box.last_day) }

// Gives "box for Mar 7 to Mar 13" or "4 boxes from Mar 7 to Apr 3", for some of `all`.
pub fn boxes(named: [DatedBox], all: [DatedBox]) -> Text {
  if named is [only] { return "box for {dates(only)}" }
  "{named.size} boxes from {stretches(named, all)}"
}

// Gives "Mar 7 to Mar 20 and Mar 28 to Apr 3". A stretch ends where a box in `all` is left out.
fn stretches(named: [DatedBox], all: [DatedBox]) -> Text {
  var found = List<Text>(), first: Int? = none
  for i, box in all {
    if not named.has(box) { continue }
    from = first else box.first_day
    goes_on = all.get(i + 1) is some(next) and named.has(next)
    if not goes_on { found.push(days(from, box.last_day)) }
    first = if goes_on { from } else { none }
  }

  locale.list(found)
}

// Gives "Sunday morning".
pub fn compartment(start: Int, at: Compartment) -> Text {
  "{weekday(calendar.day_of(start, at))} {calendar.time_of(at).name}"
}

// Gives "Sunday morning, Mar 7".
pub fn dated_time(day: Int, time_of_day: TimeOfDay) -> Text {
  "{weekday(day)} {time_of_day.name}, {date(day)}"
}

// Gives "2 whole and 1 half", or "nothing".
pub fn pieces(found: Pieces) -> Text {
  var parts = List<Text>()
  if found.whole > 0 { parts.push("{found.whole} whole") }
  if found.halves > 0 { parts.push(found.halves.with_noun("half", "halves")) }
  if parts.is_empty() { "nothing" } else { parts.join(" and ") }
}

// Gives "7 tablets of Demoxin 5 mg", unless there are none.
pub fn tablets_of(bottle: Bottle, amount: Int) -> Text? {
  if amount == 0 { return none }
  "{tablets.phrase(amount)} of {bottle.medicine.title()}"
}
