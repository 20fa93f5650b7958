// Boxes look alike, so while there are several, whatever speaks of one gives its dates.
import locale
import ../rules/calendar { Compartment }
import ../rules/span { DatedBox }
import ../state
import ../words

// Gives "the box for Mar 7 to Mar 13", or just "the box" if there's no other.
pub fn name(boxes: [DatedBox]) -> Text {
  if not state.has_several_boxes { return "the box" }
  noun = if boxes.size == 1 { "box" } else { "boxes" }
  "the {noun} for {locale.list(boxes.map(words.dates))}"
}

// Gives "Sunday morning in the box for Mar 7 to Mar 13", or just "Sunday morning".
pub fn compartment(at: Compartment) -> Text {
  within = words.compartment(state.week.span.origin, at)
  if state.has_several_boxes { "{within} in {name([state.week.box_for(at)])}" } else { within }
}
