// One bottle: its label, and its part in the boxes.
import json { Json }
import ./calendar { Compartment }
import ./fill { Fill, Status, amount_placed }
import ./medicine { Medicine }
import ./span { DatedBox, Span }
import ./tablets { Halves }

// The person has passed over the doses before `passed_over`, which counts as `Span.time_at` does,
// so it means the same in any week. `fill.passed` says what's closed, by that or by the date.
pub data Bottle is Json { key id: Int, medicine: Medicine, fill: Fill, passed_over: Int = 0 }

// The compartment that the bottle fills next, if it has any lit.
pub fn Bottle.next_dose(self) -> Compartment? {
  claim result is none
    or (result is some(at) and at < @fill.cells.size and @fill.status(at) == :lit)
  claim every at in 0..@fill.cells.size {
    if @fill.status(at) == :lit { result is some(next) and next <= at }
  }

  for at in @fill.passed..@fill.cells.size {
    if @fill.status(at) == :lit { return at }
  }

  none
}

// What these doses take, whether or not they're in.
pub fn Bottle.amount_for(self, compartments: [Compartment]) -> Int {
  compartments.sum(at => Int(@fill.cells[at].dose))
}

pub fn Bottle.placed_in(self, at: Compartment) -> Halves {
  require at < @fill.cells.size
  claim result == if @fill.cells[at].is_placed { Int(@fill.cells[at].dose) } else { 0 }

  amount_placed(@fill.cells[at])
}

pub fn Bottle.compartments_in(self, box: DatedBox, wanted: Status) -> List<Compartment> {
  claim every at in 0..@fill.cells.size {
    result.has(at) == (box.has(at) and @fill.status(at) == wanted)
  }

  calendar.compartments(@fill.cells.size).filter(at => box.has(at) and @fill.status(at) == wanted)
}

pub fn Bottle.compartments_in_all(self, boxes: [DatedBox], wanted: Status) -> List<Compartment> {
  boxes.flat_map(box => @compartments_in(box, wanted))
}

pub fn Bottle.placed_in_all(self, boxes: [DatedBox]) -> Int {
  @amount_for(@compartments_in_all(boxes, :placed))
}

// Those of `boxes` in which the bottle has a dose with this status.
pub fn Bottle.boxes_with(self, boxes: [DatedBox], wanted: Status) -> List<DatedBox> {
  boxes.filter(box => not @compartments_in(box, wanted).is_empty())
}

pub fn Bottle.gaps_in(self, box: DatedBox) -> List<Compartment> {
  claim every at in 0..@fill.cells.size {
    result.has(at) == (box.has(at) and @fill.lacks(at) and @fill.status(at) != :lit)
  }

  @compartments_in(box, :missed) + @compartments_in(box, :short)
}

pub fn count_gaps(bottles: [Bottle], boxes: [DatedBox]) -> Int {
  bottles.sum(bottle => boxes.sum(box => bottle.gaps_in(box).size))
}

// The bottle once its sitting has the number of boxes that `next` has.
pub fn Bottle.resized(self, next: Span) -> Bottle {
  require @fill.passed <= next.size()

  var fill = @fill.resized(next.doses(@medicine.directions))
  fill.pass_to(next.boundary_at(@passed_over))
  Bottle { ..self, fill }
}
