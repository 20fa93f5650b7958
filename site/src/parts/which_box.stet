// Boxes look alike, so while there are several, whatever speaks of one gives its dates.
import icons { Icon }
import ../rules/calendar { Compartment }
import ../rules/span { DatedBox }
import ../state
import ../words

// The box that this tab last saw filled or counted. After a reload, a new week or being sent to
// another box, the person could be holding any of them.
var last_used: DatedBox? = none

pub fn note_use(box: DatedBox) { @last_used = box }

pub fn forget_use() { @last_used = none }

pub fn is_a_move_to(box: DatedBox) -> Bool { state.has_several_boxes and @last_used != box }

// Stands above an instruction, and stands out until something has been done in that box.
pub view BoxNotice(box: DatedBox) {
  task announce {
    restart on box

    if @last_used != box { forget_use() }
    Window.scroll_into_view("box-notice")
  }

  if not state.has_several_boxes { return }

  <p id="box-notice" class="box-notice" class.moved={is_a_move_to(box)} role="status">
    if is_a_move_to(box) {
      <span><Icon name={icons.arrow_right_left}/>" Go to the box for "</span>
    } else {
      <span>"Stay with the box for "</span>
    }
    <b>{words.dates(box)}</b>
  </p>
}

// Gives "the box for Mar 7 to Mar 13" or "the 4 boxes from Mar 7 to Apr 3", or just "the box" if
// there's no other.
pub fn name(boxes: [DatedBox]) -> Text {
  if state.has_several_boxes { "the {words.boxes(boxes, state.boxes)}" } else { "the box" }
}

// Gives "Sunday morning in the box for Mar 7 to Mar 13", or just "Sunday morning".
pub fn compartment(at: Compartment) -> Text {
  within = words.compartment(state.cabinet.span.origin, at)
  if state.has_several_boxes {
    "{within} in {name([state.cabinet.span.box_for(at)])}"
  } else {
    within
  }
}
