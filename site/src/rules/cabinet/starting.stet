// Starting a week: which boxes are kept, and which tablets go back in their bottles.
part of cabinet

// Whether the person has passed over this bottle's dose for `time` or later, whatever the date
// says.
spec fn is_passed_over(bottle: Bottle, time: Int) -> Bool { time < bottle.passed_over }

// Whether a week that begins on `start` calls back the bottle's dose for `time`. One up to a dose
// that was passed over stays, unless the new sitting ends too soon to hold it.
spec fn Cabinet.calls_back(self, bottle: Bottle, time: Int, start: Day) -> Bool {
  time >= 4 * start
    and not (is_passed_over(bottle, time) and time < 4 * (start + 7 * @span.box_count))
}

// Tablets that were placed for `start` or later go back in their bottle when a week begins then,
// whichever box they're in, since those days are about to be filled again.
pub fn Cabinet.returned_by(self, bottle: Bottle, start: Day) -> Halves {
  require bottle.fill.cells.size == @span.size()
  claim result == range_list(0, bottle.fill.cells.size).sum(at => {
    is_wanted = @calls_back(bottle, 4 * @span.origin + at, start)
    if is_wanted and bottle.fill.cells.get(at) is some(cell) and cell.is_placed {
      Int(cell.dose)
    } else {
      0
    }
  })

  bottle.fill.placed_from(@first_returned(bottle, start))
}

// Where those tablets begin. They include any whose day the date has closed, since a week never
// starts before today, and so that date may have been wrong.
pub fn Cabinet.first_returned(self, bottle: Bottle, start: Day) -> Boundary {
  end = (start + calendar.days_in_week * @span.box_count) * calendar.times_in_day
  max(@span.boundary_before(start), @span.boundary_at(min(bottle.passed_over, end)))
}

// What's done in a kept box doesn't make the sitting any more than a plan.
fn Cabinet.use(self) -> Use {
  claim if @sitting_has(:placed) { result == :touched }
  claim if @sitting_has(:short) and not @sitting_has(:lit) { result != :plan }
  claim if result == :waiting { not @sitting_has(:lit) }

  is_counted = @counted.any((time, _) => time >= @span.start * calendar.times_in_day)
  if @sitting_has(:placed) or @was_touched or is_counted { return :touched }
  if @sitting_has(:short) and not @sitting_has(:lit) { :waiting } else { :plan }
}

// The compartments that stay just as they are, as the first ones of the span `next`.
fn Cabinet.staying(self, next: Span) -> (Boundary, Boundary) {
  end = if @use() == :plan { min(@span.start, next.start) } else { next.start }
  (@span.boundary_before(min(next.origin, end)), @span.boundary_before(end))
}

fn Cabinet.carried_over(self, bottle: Bottle, next: Span) -> Bottle {
  require bottle.fill.cells.size == @span.size()
  proved require next.box_count == @span.box_count
  proved require next.origin >= @span.origin or next.origin == next.start
  claim result.fill.placed() + result.fill.left <= bottle.fill.placed() + bottle.fill.left

  // A kept day is as it was. Any other is empty, but for a dose that isn't called back.
  spec kept = @staying(next).1 - @staying(next).0
  claim result.fill.cells.size == next.size()
  claim every at, cell in result.fill.cells {
    was = bottle.fill.cells.get(at + 4 * (next.origin - @span.origin))
    time = 4 * next.origin + at
    is_left_in = time >= 4 * next.start and not @calls_back(bottle, time, next.start)
    if at < kept or (is_left_in and was?.is_placed == true) {
      was == cell
    } else {
      cell == Cell { dose: next.dose_for(bottle.medicine.directions, at) }
    }
  }

  (from, to) = @staying(next)
  doses = next.doses(bottle.medicine.directions)[to - from..]

  // What went in before a dose that was passed over isn't called back, so it's still in.
  first = @span.boundary_before(next.start)
  history = bottle.fill.cells[first..@first_returned(bottle, next.start)]
  later = cells_for(doses, history, next.boundary_at(@span.time_at(first)) - (to - from))
  returned = @returned_by(bottle, next.start)
  prove history.sum(amount_placed) + returned == bottle.fill.placed_from(first)
  prove bottle.fill.placed_from(first) <= bottle.fill.placed_from(to)

  count = bottle.fill.left + returned
  closed = next.boundary_at(bottle.passed_over)
  Bottle { ..bottle, fill: bottle.fill.carried_over(from, to, later, count, closed: closed) }
}

// A compartment for each of `doses`. They're empty, but for the doses of `history` that went in,
// which are for those from `first` on.
fn cells_for(doses: [Dose], history: [Cell], first: Int) -> List<Cell> {
  require history.is_empty() or 0 <= first <= doses.size - history.size
  claim result.size == doses.size and result.sum(amount_placed) <= history.sum(amount_placed)
  claim every at, cell in result {
    cell
      == if history.get(at - first) is some(was) and was.is_placed {
        was
      } else {
        Cell { dose: doses[at] }
      }
  }

  var cells = doses.map(dose => Cell { dose })
  for i, cell in history {
    invariant cells.sum(amount_placed) <= history[..i].sum(amount_placed)

    if cell.is_placed { cells[first + i] = cell }
  }

  cells
}

// The boxes and the bottles that `move_to` leaves, for saying so before it's done.
pub fn Cabinet.preview(self, start: Day, today: Day) -> (Span, List<Bottle>) {
  next = @span.moved_to(start, today, @use())
  (next, @bottles.map(bottle => @carried_over(bottle, next)))
}

// Begins a sitting on `start`, with the same bottles and as many empty boxes.
pub fn Cabinet.move_to(edit self, start: Day, today: Day) {
  claim identical(@span, (old @span).moved_to(start, today, (old self).use()))
  claim @open_id is none and @bottles.size == old @bottles.size
  claim every i, was in old @bottles {
    @bottles[i].id == was.id
      and @bottles[i].medicine == was.medicine
      and @bottles[i].passed_over == was.passed_over
      and @bottles[i].fill.left == was.fill.left + (old self).returned_by(was, start)
      and @bottles[i].fill.refilled == 0
      and @bottles[i].fill.corrected == 0
      and @bottles[i].fill.spilled == 0
  }

  claim @passed == 0 or 4 * @span.origin + @passed <= 4 * old @span.origin + old @passed

  // The new boxes are open and uncounted, and hold nothing that's been called back.
  claim every at in @span.boundary_before(start)..@span.size() {
    @needs_count(at) and every i, was in old @bottles {
      not @bottles[i].fill.cells[at].is_placed
        or not (old self).calls_back(was, 4 * @span.origin + at, start)
    }
  }

  // Each dose in a box, from today on, is called back or is still in the same compartment.
  claim every i, was in old @bottles {
    every at, cell in was.fill.cells {
      time = 4 * old @span.origin + at
      if amount_placed(cell) > 0
          and (old @span).has_box(old @span.origin + at / 4)
          and time >= 4 * today
          and not (old self).calls_back(was, time, start) {
        @bottles[i].fill.cells.get(at + 4 * (old @span.origin - @span.origin)) == cell
      }
    }
  }

  // What was passed over stays closed, and nothing else in the new boxes is.
  claim every i, was in old @bottles {
    every at in 0..@span.size() {
      time = 4 * @span.origin + at
      was_closed = time < 4 * old @span.origin + was.fill.passed
      if is_passed_over(was, time) {
        at < @bottles[i].fill.passed
      } else {
        at >= @bottles[i].fill.passed or (was_closed and time < 4 * start)
      }
    }
  }

  (span, bottles) = @preview(start, today)
  (from, to) = @staying(span)
  var counted = copy @counted
  counted.retain((time, _) => span.time_at(0) <= time < span.time_at(to - from))
  self = Cabinet {
    span,
    passed: (@passed - from).clamp(0, to - from),
    bottles,
    counted,
    next_id: @next_id,
  }
}
