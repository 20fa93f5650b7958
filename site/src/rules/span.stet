// The days that the page is looking after, and which box each is in. They run from the first day of
// the earliest box that's kept to the last day of the sitting.
import json { Json }
import ./calendar { Boundary, Compartment, Day, TimeOfDay, days_in_week, times_in_day }
import ./directions { Directions }
import ./tablets { Dose }

pub const max_boxes = 6

// How many boxes are filled at a sitting.
pub type BoxCount = Int where 1 <= it <= max_boxes

// What had become of a sitting when the person moved on. It's `touched` if a dose in it was placed,
// passed over, counted, or taken out by changed directions or a spill. If not, it's `waiting` if it
// has gaps and nothing to fill them with.
pub type Use = plan | waiting | touched
pub Use is Json

// A box that the person has moved on from, by the first day of its week. One that's known only from
// an old save `is_in_doubt`, since it may hold doses that aren't on record.
pub data KeptBox is Json { start: Day, use: Use, is_in_doubt: Bool = false }

// Compartments are numbered from the morning of `origin`, and the sitting's boxes run on from
// `start`. `kept` gives each day's box. Its days from `start` on are empty, and only matter if
// they're later skipped.
pub type Span {
  pub readonly origin: Day,
  pub readonly start: Day,
  pub readonly kept: Map<Int, KeptBox>,
  pub readonly box_count: BoxCount = 1,
} where origin <= start
  claim every day, box in @kept { @origin <= day and box.start <= day < box.start + 7 }

pub Span is Json

pub fn Span.new(start: Day) -> Span { Span { origin: start, start, kept: Map() } }

// The span for an old save, which has some `days` of its kept boxes, but not where those began.
// They're taken to lie whole weeks from `start`, and to run from their first such day to their
// last.
pub fn Span.around(start: Day, days: [Day]) -> Span {
  claim result.start == start and result.box_count == 1
  claim every day in days { result.kept.has(day) }
  claim every _, box in result.kept { box.is_in_doubt and box.use == :touched }

  var kept = Map<Int, KeptBox>(), origin = start
  for last in days {
    box = KeptBox {
      start: max(0, last - (last - start).floor_mod(days_in_week)),
      use: :touched,
      is_in_doubt: true,
    }

    first = days.filter(day => box.start <= day <= last).min() else last
    for day in first..last + 1 { kept[day] = box }
    origin = min(origin, first)
  }

  Span { origin, start, kept }
}

// The day after the last box.
pub fn Span.end(self) -> Int {
  claim result == @start + 7 * @box_count

  @start + days_in_week * @box_count
}

// How many compartments there are, counting those of any days that were skipped.
pub fn Span.size(self) -> Size { (@end() - @origin) * times_in_day }

pub fn Span.day_of(self, at: Compartment) -> Int { calendar.day_of(@origin, at) }

pub fn Span.boundary_before(self, day: Day) -> Boundary {
  calendar.boundary_before(@origin, day, @size())
}

// Counts the times of day since 1970, so it means the same whichever week is chosen.
pub fn Span.time_at(self, at: Boundary) -> Int { @origin * times_in_day + at }

pub fn Span.boundary_at(self, time: Int) -> Boundary {
  time.clamp(@time_at(0), @time_at(@size())) - @time_at(0)
}

pub fn Span.has_box(self, day: Int) -> Bool { day >= @start or @kept.has(day) }

pub fn Span.dose_for(self, directions: Directions, at: Compartment) -> Dose {
  spec day = @origin + at / 4
  claim if day >= @start or @kept.has(day) {
    result == directions.dose_for(@origin, at)
  } else {
    result == 0
  }

  if @has_box(@day_of(at)) { directions.dose_for(@origin, at) } else { 0 }
}

pub fn Span.doses(self, directions: Directions) -> List<Dose> {
  claim result.size == @size()
  claim every at in 0..@size() { result[at] == @dose_for(directions, at) }

  List.filled_by(@size(), at => @dose_for(directions, at))
}

// The span with another number of boxes in its sitting.
pub fn Span.resized(self, box_count: BoxCount) -> Span {
  claim result.origin == @origin and result.start == @start and result.box_count == box_count

  // A dropped day is uncovered, even if an older box once had it. No other day changes its box.
  claim every day: Int {
    if result.end() <= day < @end() {
      not result.kept.has(day)
    } else {
      result.kept.get(day) == @kept.get(day)
    }
  }

  var next = Span { ..self, box_count }
  dropped_from = next.end()
  next.kept.retain((day, _) => day < dropped_from or day >= @end())
  next
}

// The span once a week has begun on `start`. `use` describes the sitting that's being left.
pub fn Span.moved_to(self, start: Day, today: Day, use: Use) -> Span {
  claim result.start == start and (result.origin >= @origin or result.origin == start)
  claim result.box_count == @box_count

  // A day that's still to come keeps its box, and gains one only from a sitting that wasn't a plan.
  claim every day: Int {
    if day >= min(today, result.origin) {
      result.kept.has(day) == (@kept.has(day) or (use != :plan and @start <= day < @end()))
    }
  }

  // Days that were emptied stay with their kept box, until something is done in a new one.
  claim every day, box in @kept {
    if day >= today and box.use == :touched and use != :touched { result.kept.get(day) == box }
  }

  // No box comes into doubt. Only the sitting that's being left can take a coming day from one.
  claim every day, box in result.kept { not box.is_in_doubt or @kept.get(day) == box }
  claim every day, box in @kept {
    if day >= today and not (@start <= day < @end()) { result.kept.get(day) == box }
  }

  var kept = copy @kept
  for day in @start..@end() {
    invariant every other: Int {
      kept.has(other) == (@kept.has(other) or (use != :plan and @start <= other < day))
    }

    invariant every other, box in @kept {
      use == :touched or box.use != :touched or kept.get(other) == box
    }

    invariant every other, box in kept { box.start <= other < box.start + 7 }

    if use == :touched or (use == :waiting and kept.get(day)?.use != :touched) {
      kept[day] = KeptBox { start: day - (day - @start) % days_in_week, use }
    }
  }

  // The only past days to keep are those of the box that's being taken today.
  var origin = start
  for day, box in kept {
    invariant every other, _ in kept { _rest.has(other) or other < today or origin <= other }

    if day < origin and (day >= today or kept.get(today)?.start == box.start) { origin = day }
  }

  kept.retain((day, _) => day >= origin)
  Span { ..self, origin, start, kept }
}

// A box as it's drawn and named. It's laid out for the week from `start`, but another box may have
// taken over some of those days.
pub data DatedBox { origin: Day, start: Day, key first_day: Int, last_day: Int }

pub fn DatedBox.has_day(self, day: Int) -> Bool { @first_day <= day <= @last_day }

pub fn DatedBox.has(self, at: Compartment) -> Bool { @has_day(calendar.day_of(@origin, at)) }

pub fn DatedBox.compartment(self, day: Int, time_of_day: TimeOfDay) -> Compartment {
  calendar.compartment_at(day - @origin, time_of_day)
}

pub fn DatedBox.compartments(self) -> List<Compartment> {
  first = @compartment(@first_day, :morning)
  List.filled_by((@last_day - @first_day + 1) * times_in_day, i => Compartment(first + i))
}

// Whether `box` may hold doses that aren't on record. The sitting's own boxes began empty.
pub fn Span.is_in_doubt(self, box: DatedBox) -> Bool {
  claim result == any day, kept in @kept {
    kept.is_in_doubt and day < @start and box.first_day <= day <= box.last_day
  }

  @kept.any((day, kept) => kept.is_in_doubt and day < @start and box.has_day(day))
}

// The sitting's boxes, in date order.
pub fn Span.sitting(self) -> List<DatedBox> {
  claim result.size == @box_count
  claim every i, box in result {
    box.origin == @origin
      and box.start == @start + 7 * i
      and box.first_day == box.start
      and box.last_day == box.start + 6
  }

  List.filled_by(@box_count, i => {
    start = @start + days_in_week * i
    DatedBox { origin: @origin, start, first_day: start, last_day: start + days_in_week - 1 }
  })
}

// The kept boxes that come before the sitting, in date order.
pub fn Span.kept_boxes(self) -> List<DatedBox> {
  // Every day that has a box is drawn in that box, and no other day is.
  claim every day, kept in @kept {
    day >= @start or any box in result { box.has_day(day) and box.start == kept.start }
  }

  claim every box in result {
    box.origin == @origin
      and box.last_day < @start
      and every day in box.first_day..=box.last_day { @kept.get(day)?.start == box.start }
  }

  var found = List<DatedBox>()
  for day in @origin..@start {
    kept = @kept.get(day) else continue
    if found.last() is some(last) and last.start == kept.start and last.last_day == day - 1 {
      found[found.size - 1].last_day = day
    } else {
      found.push(DatedBox { origin: @origin, start: kept.start, first_day: day, last_day: day })
    }
  }

  found
}

// The kept boxes, and then the sitting's, whether or not their days are over.
pub fn Span.boxes(self) -> List<DatedBox> { @kept_boxes() + @sitting() }

// The box for a compartment that has a dose.
pub fn Span.box_for(self, at: Compartment) -> DatedBox {
  @boxes().first_where(box => box.has(at)) else panic("a dose has no box")
}
