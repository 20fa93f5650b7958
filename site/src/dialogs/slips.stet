// A slip for each box, to print for whoever takes the tablets. Nothing on one relies on color.
import icons { Icon }
import widgets/dialog
import ../parts/box_shape
import ../rules/bottle { Bottle }
import ../rules/calendar { Compartment, TimeOfDay }
import ../rules/contents
import ../rules/medicine { Medicine }
import ../rules/slip
import ../rules/span { DatedBox }
import ../rules/tablets
import ../state
import ../words

var is_open = false

pub view SlipsButton(...button) {
  <button on.click={@is_open = true} ...>
    <Icon name={icons.printer}/>
    if state.has_several_boxes { "Slips for the boxes" } else { "Slip for the box" }
  </button>
}

// The slips give the day of printing, so they're drawn afresh if midnight has just passed.
fn print() {
  state.update_today()
  Window.print()
}

// An open dialog is printed in place of the page.
pub view SlipsDialog() {
  if not @is_open { return }

  <dialog.Dialog class="slips" aria-label="Slips" on.close={@is_open = false}>
    <header class="row screen-only">
      <button class="primary" on.click={print()}>"Print, one to a sheet"</button>
      <button class="end" on.click={@is_open = false}>"Close"</button>
    </header>
    for box in state.boxes { <Slip box={box}/> }
  </dialog.Dialog>
}

fn bottles_at(box: DatedBox, time_of_day: TimeOfDay) -> List<Bottle> {
  state.cabinet.bottles.filter(bottle => slip.has_line(bottle, box, time_of_day))
}

// What fits on a sheet of A4 or Letter, in points.
const sheet_width = 490
const sheet_height = 670
const name_width = 105

// A letter is about half as wide as the type is high.
fn count_lines(text: Str, width: Int, points: Int) -> Int {
  (text.char_count() * points).ceil_div(2 * width)
}

// The largest type that's likely to keep a slip on its sheet, down to the smallest that can be
// read.
fn points_for(box: DatedBox, listed: [Bottle]) -> Int {
  names = TimeOfDay.all.flat_map(row => bottles_at(box, row)).map(it => it.medicine.title())
  entries = listed.map(it => "{it.medicine.title()}{describe(it.medicine)}")
  headings = if state.cabinet.span.is_in_doubt(box) { 19 } else { 16 }
  for points in reverse 7..=12 {
    in_grid = names.sum(name => count_lines(name, name_width, points))
    in_list = entries.sum(entry => count_lines(entry, sheet_width, points))

    // A line is 1¼ times as high as its type, and a row's edges take ⅓ of one.
    lines = headings + in_grid + names.size / 3 + in_list + listed.size / 6
    if lines * points * 5 / 4 <= sheet_height { return points }
  }

  6
}

view Slip(box: DatedBox) {
  // The columns are in the order of the box's own lids.
  days = box_shape.columns_for(box.start).map(i => box.start + i).filter(day => box.has_day(day))
  listed = state.cabinet.bottles.filter(it => TimeOfDay.all.any(row => slip.has_line(it, box, row)))
  missing = slip.count_missing(state.cabinet.bottles, box)

  <article class="slip" style.--type="{points_for(box, listed)}pt">
    <h2>"Box for {words.dates(box)}"</h2>
    <p class="printed">
      "Printed on {words.weekday(state.today)}, {words.full_date(state.today)}."
    </p>
    if missing == 0 {
      <p class="verdict">"Nothing is missing."</p>
    } else {
      <p class="verdict">
        <b>"{missing.with_noun("dose is", "doses are")} missing from this box."</b>
        " Ask whoever filled it, or your pharmacist."
      </p>
    }
    if state.cabinet.span.is_in_doubt(box) {
      <p>
        <b>"This box's record is from an old save, so a missing dose may already be in."</b>
        " Look before you add one."
      </p>
    }
    <div class="grid">
      <table>
        <thead>
          <tr>
            <th scope="col">{words.dates(box)}</th>
            for day in days {
              <th scope="col">{words.short_weekday(day)} " " <span>{words.date(day)}</span></th>
            }
          </tr>
        </thead>
        for time_of_day in box_shape.rows { <Row box={box} days={days} time_of_day={time_of_day}/> }
      </table>
    </div>
    <p>
      "Each number beside a medicine is in tablets."
      if box.compartment(box.first_day, :morning) < state.cabinet.passed {
        " One in parentheses is what went in for a day that has passed."
      }
    </p>
    <ul class="medicines">
      for bottle in listed {
        <li><b>{bottle.medicine.title()}</b>{describe(bottle.medicine)}</li>
      }
    </ul>
  </article>
}

view Row(box: DatedBox, days: [Int], time_of_day: TimeOfDay) {
  compartments = days.map(day => box.compartment(day, time_of_day))

  <tbody class={time_of_day.name}>
    <tr class="pieces">
      <th scope="rowgroup">{time_of_day.label}</th>
      for at in compartments { <td>{describe_pieces(at)}</td> }
    </tr>
    for bottle in bottles_at(box, time_of_day) {
      <tr>
        <th scope="row">{bottle.medicine.title()}</th>
        for at in compartments {
          match slip.mark(bottle, at, state.cabinet.passed) {
            :no_dose => <td>"–"</td>
            :is_in(dose) => <td>{tablets.number(dose)}</td>
            :was_in(dose) => <td>"({tablets.number(dose)})"</td>
            :missing(dose) => <td class="missing">"Missing {tablets.number(dose)}"</td>
          }
        }
      </tr>
    }
  </tbody>
}

fn describe_pieces(at: Compartment) -> Text {
  count = contents.pieces(state.cabinet.bottles, at).total()
  if at < state.cabinet.passed { return "Past" }
  if count == 0 { "Empty" } else { count.with_noun("piece", "pieces") }
}

// What follows a medicine's name, as in ": white oval tablet. Take with food".
fn describe(medicine: Medicine) -> Text {
  look = medicine.look
  noun = if look.shape == :capsule { "" } else { " tablet" }
  ": {look.color.name} {look.shape.name}{noun}. {medicine.note}"
}
