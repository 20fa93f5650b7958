// Chooses the week to fill, and says what that means for the tablets that are already in the box.
import locale
import time
import widgets/dialog
import ../navigation
import ../parts/which_box
import ../presses
import ../rules/bottle { Bottle }
import ../rules/calendar { Day }
import ../rules/span { DatedBox, Span }
import ../state
import ../words
import ./question

// A date any later than this is a slip in typing the year.
const most_days_ahead = 180

var is_open = false

pub fn choose() { @is_open = true }

pub view NewWeekDialog() {
  if @is_open { <WeekForm/> }
}

fn likely_start() -> Int {
  span = state.cabinet.span
  max(if state.cabinet.sitting_has(:placed) { span.end() } else { span.start }, state.today)
}

fn read_start(date: time.Date?) -> Day? {
  day = try calendar.day_from(try date)
  if state.today <= day <= state.today + most_days_ahead { day } else { none }
}

fn begin(start: Day) {
  if not presses.admit() or not question.check_unchanged(state.cabinet) { return }
  today = state.today
  state.change(it => it.move_to(start, today))
  which_box.forget_use()
  navigation.show(:bottles)
  @is_open = false
}

view WeekForm() {
  var date: time.Date? = calendar.date_of(likely_start())
  var is_picking = false

  live start = read_start(@date)

  <dialog.Dialog aria-label="Choose a week" on.close={@is_open = false}>
    <form on.submit={if @start is some(day) { begin(day) }}>
      <h2>"Choose a week"</h2>
      // The page doesn't hear a click in the browser's calendar, only the date that it picks.
      <label>
        "First day"
        <input
          type="date"
          value={edit @date}
          on.pointerdown={@is_picking = true}
          on.keydown={@is_picking = false}
          on.input={if @is_picking { presses.hear() }}
        />
      </label>
      if @start is some(day) {
        <Consequences start={day}/>
      } else {
        <p class="danger" role="alert">"Choose today, or a day in the next few months."</p>
      }
      <footer>
        <button type="button" on.click={@is_open = false}>"Cancel"</button>
        <button class="primary" disabled={@start is none}>"Start this week"</button>
      </footer>
    </form>
  </dialog.Dialog>
}

// Says what comes out of one of several boxes, if anything does.
view ReturnsFrom(box: DatedBox, start: Day) {
  returns = state.cabinet.bottles.filter_map(bottle => {
    first = state.cabinet.first_returned(bottle, start)
    called_back = bottle.compartments_in(box, :placed).filter(at => at >= first)
    words.tablets_of(bottle, bottle.amount_for(called_back))
  })

  if not returns.is_empty() {
    <li>"From {which_box.name([box])}: {locale.list(returns)}"</li>
  }
}

view Consequences(start: Day) {
  returns = state.cabinet.bottles.filter_map(
    bottle => words.tablets_of(bottle, state.cabinet.returned_by(bottle, start))
  )
  in_doubt =
    state.boxes.filter(box => box.last_day >= start and state.cabinet.span.is_in_doubt(box))
  (next, bottles) = state.cabinet.preview(start, state.today)
  boxes: Text = if next.box_count == 1 { "an empty box" } else { "{next.box_count} empty boxes" }

  <p>
    "You'll fill {boxes} for {words.day_and_date(start)} to {words.day_and_date(next.end() - 1)}. "
    "The directions and the counts carry over."
  </p>
  if not returns.is_empty() {
    <p class="alert warning">
      "You've already placed tablets for {words.date(start)} or later. First put those back in their bottles: {locale.list(returns)}. "
      "If you find a different number, as when some were taken today, recount that bottle afterward."
    </p>
    if state.has_several_boxes {
      <ul class="paper dose-list">
        for box in state.boxes { <ReturnsFrom box={box} start={start}/> }
      </ul>
    }
  }
  if bottles.any(bottle => bottle.placed_in_all(next.sitting()) > 0) {
    <p>"A dose that went in before one that you passed over still counts, so leave it as it is."</p>
  }
  if not in_doubt.is_empty() {
    <p class="alert warning">
      "An old save can't tell what's in {which_box.name(in_doubt)}, so look there too. "
      "Return any other tablets for {words.date(start)} or later to their bottles, and recount those afterward."
    </p>
  }
  <KeptGaps next={next} bottles={bottles}/>
}

fn count_lacking(bottles: [Bottle], box: DatedBox) -> Int {
  bottles
    .flat_map(it => it.compartments_in(box, :lit) + it.compartments_in(box, :short))
    .count(at => calendar.day_of(box.origin, at) >= state.today)
}

view KeptGaps(next: Span, bottles: [Bottle]) {
  lacking = next.kept_boxes().filter(box => count_lacking(bottles, box) > 0)
  gaps = lacking.sum(box => count_lacking(bottles, box))

  if lacking.is_empty() { return }

  <p class="alert danger">
    "The {words.boxes(lacking, next.kept_boxes())} will be kept, "
    "with {gaps.with_noun("gap", "gaps")} to fill first."
  </p>
}
