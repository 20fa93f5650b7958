// The last check: count what's in each compartment, a day at a time.
import icons { Icon }
import ../dialogs/new_week
import ../dialogs/take_out
import ../navigation
import ../parts/box { PillBox, Tablets, WaitingMark, describe }
import ../parts/box_shape
import ../parts/box_tabs { BoxTabs }
import ../parts/buttons { RoutineButton, StepButton }
import ../parts/ledger { Ledger }
import ../parts/pills { Pills }
import ../parts/which_box { BoxNotice }
import ../presses
import ../rules/bottle { count_gaps }
import ../rules/calendar { Compartment }
import ../rules/contents
import ../rules/span { DatedBox }
import ../rules/tablets
import ../state
import ../words

fn compartments_of(box: DatedBox, day: Int) -> List<Compartment> {
  box_shape.rows.map(row => box.compartment(day, row))
}

fn uncounted_in(box: DatedBox, day: Int) -> List<Compartment> {
  compartments_of(box, day).filter(at => state.cabinet.needs_count(at))
}

// A box can be counted as soon as it's filled, even if another isn't.
fn day_to_count(box: DatedBox) -> Int? {
  if not state.cabinet.is_filled(box) { return none }
  for day in box.first_day..=box.last_day {
    if not uncounted_in(box, day).is_empty() { return day }
  }

  none
}

// The first box that can be counted, or else the first that's still to be filled.
fn unfinished_box() -> DatedBox? {
  state.boxes.first_where(box => day_to_count(box) is not none)
    else state.boxes.first_where(box => not state.cabinet.is_filled(box))
}

pub view Counting() {
  var chosen_day: Int? = none
  var looked_at: DatedBox? = none

  live shown =
    box_tabs.still_there(@looked_at) else unfinished_box() else state.boxes[state.boxes.size - 1]
  live day = if @chosen_day is some(chosen) and @shown.has_day(chosen) {
    @chosen_day
  } else {
    day_to_count(@shown)
  }

  fn look_at(box: DatedBox, chosen: Int? = none) {
    @looked_at = box
    @chosen_day = chosen
  }

  // Once a box has been counted, the routine goes on to the next.
  fn finish_day(was_counted: Bool) {
    @chosen_day = none
    if was_counted and day_to_count(@shown) is none { @looked_at = none }
  }

  action spill(at: Compartment) {
    skip if running

    if not presses.admit() or not await take_out.confirm_spill(at) { return }
    look_at(state.cabinet.span.box_for(at))
    state.change(cabinet => cabinet.spill(at))
    which_box.forget_use()
  }

  <div class="screen">
    <section class="card stack guide">
      if @day is some(day) {
        <DayCount box={@shown} day={day} on.done={finish_day(value)} on.spill={spill(value)}/>
      } else if not state.cabinet.is_filled(@shown) {
        <h2>"The count comes last"</h2>
        <p>
          "There's still a bottle to finish"
          if state.has_several_boxes { " before you count {which_box.name([@shown])}" }
          ". These numbers are what has gone in so far."
        </p>
        <StepButton on.press={navigation.show(:fill)}>"Go on filling"</StepButton>
      } else if state.cabinet.is_over() {
        <h2>"Nothing left to count"</h2>
        <p>"These numbers are what went in."</p>
      } else {
        <Finished box={@shown} on.next={@looked_at = none}/>
      }
    </section>
    <section class="bench">
      <BoxTabs id="boxes" shown={@shown} bottles={state.cabinet.bottles} on.select={look_at(value)}>
        <PillBox label="Pieces in each compartment" box={@shown} rows={box_shape.rows}>
          view compartment(at) {
            its_day = state.cabinet.span.day_of(at)
            <CountedWell
              box={@shown}
              at={at}
              is_current={@day == its_day}
              on.choose={look_at(@shown, chosen: its_day)}
            />
          }
        </PillBox>
      </BoxTabs>
      <Ledger/>
    </section>
  </div>
}

view CountedWell(box: DatedBox, at: Compartment, is_current: Bool, on.choose) {
  portions = contents.settled(state.cabinet.bottles, at)

  <RoutineButton
    class="plain well"
    class.gap={portions.any(it => it.is_gap())}
    class.current={is_current}
    aria-label={describe(box, at, portions)}
    on.click={on.choose()}
  >
    <b class="figure">"{contents.pieces(state.cabinet.bottles, at).total()}"</b>
    <Tablets portions={portions}/>
    <WaitingMark bottles={state.cabinet.bottles} at={at}/>
    if state.cabinet.is_counted(at) { <Icon class="tick" name={icons.check}/> }
  </RoutineButton>
}

// After a top-up, this asks only about the compartments that changed. A day with nothing to count
// is simply shown.
view DayCount(box: DatedBox, day: Int, on.done: Bool, on.spill: Compartment) {
  live to_count = if state.cabinet.is_filled(box) { uncounted_in(box, day) } else { [] }

  fn mark_counted() {
    if not presses.admit() { return }
    counted = copy @to_count
    state.change(cabinet => for at in counted { cabinet.mark_counted(at) })
    if not counted.is_empty() { which_box.note_use(box) }
    on.done(not counted.is_empty())
  }

  if not @to_count.is_empty() { <BoxNotice box={box}/> }
  <header role="status">
    <p class="eyebrow">
      if @to_count.is_empty() { "What went in" } else { "Count the pieces" }
      if state.has_several_boxes { ": {which_box.name([box])}" }
    </p>
    <h2>{words.day_and_date(day)}</h2>
  </header>
  if day == state.today and not @to_count.is_empty() {
    <p class="alert warning">
      "This is today. Skip any that have been taken, and don't fill them again."
    </p>
  }
  <ul class="compartments" tabindex="-1">
    for at in if @to_count.is_empty() { compartments_of(box, day) } else { @to_count } {
      <Breakdown at={at} on.spill={on.spill(at)}/>
    }
  </ul>
  <StepButton handler_admits on.press={mark_counted()}>
    if @to_count.is_empty() { "Back" } else { "These match" }
  </StepButton>
  <details>
    <summary>"If one doesn't match"</summary>
    <p>
      "Tip it out, and put back just what's listed. A stray tablet has often landed next door, so look there before you take another from the bottle. If you can't tell which is which, ask your pharmacist."
    </p>
  </details>
}

view Breakdown(at: Compartment, on.spill) {
  pieces = contents.pieces(state.cabinet.bottles, at)

  <li>
    <b class="total" aria-hidden="true">"{pieces.total()}"</b>
    <div>
      <div class="row">
        <p class="tally"><b>{calendar.time_of(at).label}</b>": {words.pieces(pieces)}"</p>
        if state.cabinet.can_spill(at) {
          <RoutineButton
            class="small end"
            aria-label="It spilled: {words.compartment(state.cabinet.span.origin, at)}"
            on.click={on.spill()}
          >
            "It spilled"
          </RoutineButton>
        }
      </div>
      for portion in contents.settled(state.cabinet.bottles, at) {
        if portion.is_gap() {
          <p class="portion danger">"Gap: {tablets.number(portion.dose)} × {portion.title}"</p>
        } else {
          <p class="portion">
            <span>"{tablets.number(portion.dose)} × {portion.title}"</span>
            <Pills look={portion.look} dose={portion.dose}/>
          </p>
        }
      }
    </div>
  </li>
}

view Finished(box: DatedBox, on.next) {
  bottles = state.cabinet.bottles
  gap_count = count_gaps(bottles, [box])
  others = state.boxes.filter(other => other != box and count_gaps(bottles, [other]) > 0)

  if gap_count == 0 {
    <Icon class="seal" name={icons.badge_check}/>
    <h2>
      "The box "
      if state.has_several_boxes { "for {words.dates(box)} " }
      "is filled and counted"
    </h2>
    <p>"Close the lids. Every dose for the week is in."</p>
  } else {
    <Icon class="seal incomplete" name={icons.badge_alert}/>
    <h2>
      "Counted"
      if state.has_several_boxes { " {which_box.name([box])}" }
      ", with {gap_count.with_noun("gap", "gaps")}"
    </h2>
    <p>"Close the lids, and put a bit of tape on each one that's marked as a gap."</p>
  }
  if not others.is_empty() {
    <p class="alert warning">
      "Don't forget {count_gaps(bottles, others).with_noun("gap", "gaps")} in {which_box.name(others)}."
    </p>
  }
  if unfinished_box() is some(next) {
    <StepButton on.press={on.next()}>"Go on to {which_box.name([next])}"</StepButton>
  } else {
    <StepButton on.press={navigation.show(:refills)}>"See the refill list"</StepButton>
    <button class="large" on.click={new_week.choose()}>"Fill another week"</button>
  }
}
