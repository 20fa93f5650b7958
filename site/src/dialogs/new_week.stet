// Chooses the week to fill, and says what that means for the tablets that are already in the box.
import locale
import time
import widgets/dialog
import ../navigation
import ../rules/calendar { Day, days_in_week }
import ../rules/tablets
import ../state
import ../words
import ./question

// A date any later than this is a slip in typing the year.
const most_days_ahead = 180

var is_open = false

pub fn choose() { @is_open = true }

pub view NewWeekDialog() {
  if @is_open { <WeekForm/> }
}

fn likely_start() -> Int {
  ahead = if state.week.has_in(state.week.span.chosen_box(), :placed) { days_in_week } else { 0 }
  max(state.week.span.start + ahead, state.today)
}

fn read_start(date: time.Date?) -> Day? {
  day = try calendar.day_from(try date)
  if state.today <= day <= state.today + most_days_ahead { day } else { none }
}

fn begin(start: Day) {
  if not question.is_current(state.week) { return }
  today = state.today
  state.change(it => it.move_to(start, today))
  navigation.show(:bottles)
  @is_open = false
}

view WeekForm() {
  var date: time.Date? = calendar.date_of(likely_start())

  live start = read_start(@date)

  <dialog.Dialog aria-label="Choose a week" on.close={@is_open = false}>
    <form on.submit={if @start is some(day) { begin(day) }}>
      <h2>"Choose a week"</h2>
      <label>"First day" <input type="date" value={edit @date}/></label>
      if @start is some(day) {
        <Consequences start={day}/>
      } else {
        <p class="danger" role="alert">"Choose today, or a day in the next few months."</p>
      }
      <footer>
        <button type="button" on.click={@is_open = false}>"Cancel"</button>
        <button class="primary" disabled={@start is none}>"Start this week"</button>
      </footer>
    </form>
  </dialog.Dialog>
}

view Consequences(start: Day) {
  returns = state.week.bottles.filter_map(bottle => {
    amount = state.week.returned_by(bottle, start)
    if amount > 0 {
      some("{tablets.phrase(amount)} of {bottle.medicine.title()}")
    } else {
      none
    }
  })

  after = state.week.moved_to(start, state.today)
  gap_count = after.bottles.sum(bottle => {
    lacking = bottle.fill.compartments(:lit) + bottle.fill.compartments(:short)
    lacking.count(at => after.span.day_of(at) < start)
  })

  <p>
    "You'll fill an empty box for {words.day_and_date(start)} to {words.day_and_date(start + days_in_week - 1)}. "
    "The directions and the counts carry over."
  </p>
  if not returns.is_empty() {
    <p class="alert warning">
      "You've already placed tablets for {words.date(start)} or later. First put those back in their bottles: {locale.list(returns)}. "
      "If you find a different number, as when some were taken today, recount that bottle afterward."
    </p>
  }
  if gap_count > 0 {
    <p class="alert danger">
      "The page will go on showing {gap_count.with_noun("gap", "gaps")} before then, to be filled first."
    </p>
  }
}
