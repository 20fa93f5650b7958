// The pill box. Each screen draws its own compartments in it.
import icons { Icon }
import ../rules/bottle { Bottle }
import ../rules/calendar { Compartment, TimeOfDay }
import ../rules/contents { Portion }
import ../rules/span { DatedBox }
import ../rules/tablets
import ../state
import ../words
import ./box_shape
import ./box_tabs { BoxTabs }
import ./pills { Pills }

table icon_for(time_of_day: TimeOfDay) -> icons.Drawing {
  :morning => icons.sunrise
  :noon    => icons.sun
  :evening => icons.sunset
  :bedtime => icons.moon
}

pub view PillBox(
  label: Str,
  box: DatedBox,
  rows: [TimeOfDay],
  compartment: view(Compartment),
  is_dimmed: Bool = false,
  is_moved_to: Bool = false,
  ...div,
) {
  is_named = state.has_several_boxes

  <div
    class="box"
    style.--rows="{rows.size}"
    class.dimmed={is_dimmed}
    role="group"
    class.named={is_named}
    aria-label={if is_named { "{label}, {words.dates(box)}" } else { "{label}" }}
    ...
  >
    if is_named {
      <h3 class="box-name" class.moved={is_moved_to}>"Box for {words.dates(box)}"</h3>
    }
    <div class="times" aria-hidden="true">
      <span></span>
      for time_of_day in rows {
        <span class="time">
          <Icon name={icon_for(time_of_day)}/><span>{time_of_day.label}</span>
        </span>
      }
    </div>
    for day_index in box_shape.columns_for(box.start) {
      day = box.start + day_index
      if not box.has_day(day) {
        <div class="day unused" aria-hidden="true">
          <div class="lid"><b>{words.short_weekday(day)}</b></div>
        </div>
        continue
      }
      <div class="day weekday-{calendar.weekday(day)}" class.past={day < state.today}>
        <div class="lid">
          <b>{words.short_weekday(day)}</b>
          <small>
            if day == state.today { "Today" } else { {words.date(day)} }
          </small>
        </div>
        for time_of_day in rows { compartment(box.compartment(day, time_of_day)) }
      </div>
    }
  </div>
}

// A compartment that's only there to be looked at. A screen reader is told what's in it.
pub view Well(box: DatedBox, at: Compartment, portions: [Portion], children: view(), ...div) {
  <div
    class="well"
    class.gap={portions.any(it => it.is_gap())}
    role="img"
    aria-label={describe(box, at, portions)}
    ...
  >
    children()
  </div>
}

pub fn describe(box: DatedBox, at: Compartment, portions: [Portion]) -> Text {
  parts = portions.map(it => {
    amount = "{tablets.phrase(it.dose)} of {it.title}"
    if it.is_gap() { "missing {amount}" } else { amount }
  })

  listed = if parts.is_empty() { "empty" } else { parts.join(", ") }
  "{words.compartment(box.origin, at)}: {listed}"
}

// The tablets in a compartment, and a mark if any are missing.
pub view Tablets(portions: [Portion], is_faint: Bool = false) {
  for portion in portions if not portion.is_gap() {
    <Pills look={portion.look} dose={portion.dose} is_faint={is_faint}/>
  }
  <GapMark count={portions.count(it => it.is_gap())}/>
}

pub view GapMark(count: Int) {
  if count > 0 {
    <span class="gap-mark">
      if count == 1 { "Gap" } else { "{count} gaps" }
    </span>
  }
}

// Once filling has begun, a compartment that still lacks a dose says so. That keeps a gap marked
// between its refill and its top-up.
pub view WaitingMark(bottles: [Bottle], at: Compartment) {
  is_waiting = bottles.any(bottle => bottle.fill.status(at) == :lit)
  has_begun =
    state.has_kept_box or bottles.any(bottle => bottle.fill.placed() > 0 or bottle.fill.spilled > 0)

  if has_begun and is_waiting and contents.gaps(bottles, at).is_empty() {
    <span class="waiting-mark">"To fill"</span>
  }
}

pub view CurrentBox(box: DatedBox) {
  <PillBox label="What's in the box" box={box} rows={box_shape.rows}>
    view compartment(at) {
      portions = contents.settled(state.cabinet.bottles, at)
      <Well box={box} at={at} portions={portions}>
        <Tablets portions={portions}/><WaitingMark bottles={state.cabinet.bottles} at={at}/>
      </Well>
    }
  </PillBox>
}

// The box as it will be once these bottles have given all that they can.
pub view PlannedBox(label: Str, box: DatedBox, bottles: [Bottle]) {
  <PillBox label={label} box={box} rows={box_shape.rows_for(bottles)}>
    view compartment(at) {
      portions = contents.portions(bottles, at)
      <Well box={box} at={at} portions={portions}>
        <Tablets portions={portions}/><WaitingMark bottles={bottles} at={at}/>
      </Well>
    }
  </PillBox>
}

// The same for each of the boxes, beginning with the sitting's first.
pub view PlannedBoxes(id: HtmlName, label: Str, bottles: [Bottle]) {
  var looked_at: DatedBox? = none

  live shown = box_tabs.still_there(@looked_at) else state.cabinet.chosen_box()

  <BoxTabs id={id} shown={@shown} bottles={bottles} on.select={@looked_at = value}>
    <PlannedBox label={label} box={@shown} bottles={bottles}/>
  </BoxTabs>
}
