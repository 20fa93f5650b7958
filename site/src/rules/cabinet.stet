// All that the page looks after: the sitting's boxes, the boxes that are kept from before it, and
// the bottles that fill them, of which at most one is open.
import json { Json }
import ./bottle { Bottle }
import ./calendar { Boundary, Compartment, Day, TimeOfDay, compartments_per_box }
import ./fill { Cell, Fill, Status, amount_placed }
import ./medicine { Medicine }
import ./span { BoxCount, DatedBox, Span, Use }
import ./tablets { Count, Dose, Halves }

part cabinet/stock, cabinet/filling, cabinet/counts, cabinet/spills, cabinet/resizing
part cabinet/starting, cabinet/saving, cabinet/old_week

// The date has closed the compartments before `passed`. `counted` goes by `Span.time_at`, so that a
// kept box keeps its counts. `was_touched` remembers what leaves no tablet in the sitting to show
// for it: a dose that was passed over, or that changed directions or a spill took out.
pub type Cabinet {
  pub readonly span: Span,
  pub readonly passed: Boundary = 0,
  pub readonly bottles: List<Bottle> = [],
  pub readonly open_id: Int? = none,
  counted: Map<Int, List<Held>> = Map(),
  was_touched: Bool = false,
  next_id: Int = 1,
}
  claim @passed <= @span.size()
  claim every bottle in @bottles { bottle.fill.cells.size == @span.size() }
  // In every box, each coming dose is the one that its directions give for that day and time.
  claim every bottle in @bottles {
    every at in bottle.fill.passed..bottle.fill.cells.size {
      bottle.fill.cells[at].dose == @span.dose_for(bottle.medicine.directions, at)
    }
  }
  // A dose is only ever closed by the date, or by being passed over.
  claim every bottle in @bottles {
    bottle.fill.passed <= @passed or 4 * @span.origin + bottle.fill.passed <= bottle.passed_over
  }
  // An id names one bottle at most, and the bottle that's open is on the list.
  claim every later, bottle in @bottles {
    bottle.id < @next_id and every earlier in 0..later { @bottles[earlier].id != bottle.id }
  }
  claim @open_id is none or any bottle in @bottles { bottle.id == @open_id }
  // Only `place` ever ticks a dose off as in the box, and only `open` takes a cap off.
  claim every pub method except [place] { @has_no_more_placed_than(old self) }
  claim every pub method except [open] { @open_id is none or @open_id == old @open_id }
  // No count vouches for a tablet that went in after it was made.
  claim every pub method { @has_counted_nothing_placed_since(old self) }
  // Only opening an old save, by `upgrade`, can put a dose out of turn.
  claim every pub method { @has_no_more_out_of_turn_than(old self) }
  // What's written off never comes back, even in a new week. A bottle and its boxes only gain
  // tablets by the person's own count.
  claim every pub method except [add, refill, recount] { @has_no_more_tablets_than(old self) }
  claim every pub method except [spill] { @has_no_more_spilled_than(old self) }

// Whether the bottle `id` has its dose in the box, for a time that's counted as by `Span.time_at`.
spec fn Cabinet.has_placed(self, id: Int, time: Int) -> Bool {
  at = time - 4 * @span.origin
  any bottle in @bottles {
    bottle.id == id and 0 <= at < bottle.fill.cells.size and bottle.fill.cells[at].is_placed
  }
}

spec fn Cabinet.has_no_more_placed_than(self, before: Cabinet) -> Bool {
  every bottle in @bottles {
    every at, cell in bottle.fill.cells {
      if cell.is_placed { before.has_placed(bottle.id, 4 * @span.origin + at) }
    }
  }
}

spec fn Cabinet.has_counted_nothing_placed_since(self, before: Cabinet) -> Bool {
  every bottle in @bottles {
    every at, cell in bottle.fill.cells {
      if cell.is_placed and @is_counted(at) { before.has_placed(bottle.id, 4 * @span.origin + at) }
    }
  }
}

// Whether each dose that's out of turn already was, for the same bottle, day and time.
spec fn Cabinet.has_no_more_out_of_turn_than(self, before: Cabinet) -> Bool {
  every bottle in @bottles {
    every at, cell in bottle.fill.cells {
      if cell.is_out_of_turn {
        was_at = at + 4 * (@span.origin - before.span.origin)
        any was in before.bottles { was.id == bottle.id and was.fill.cells.get(was_at) == cell }
      }
    }
  }
}

spec fn Cabinet.has_no_more_tablets_than(self, before: Cabinet) -> Bool {
  every bottle in @bottles {
    any was in before.bottles {
      was.id == bottle.id
        and bottle.fill.placed() + bottle.fill.left <= was.fill.placed() + was.fill.left
    }
  }
}

spec fn Cabinet.has_no_more_spilled_than(self, before: Cabinet) -> Bool {
  every bottle in @bottles {
    bottle.fill.spilled == 0 or any was in before.bottles {
      was.id == bottle.id and was.fill.spilled == bottle.fill.spilled
    }
  }
}

// Whether the boxes, the date and the counts are all as they were.
spec fn Cabinet.has_same_boxes_as(self, before: Cabinet) -> Bool {
  identical(@span, before.span) and @passed == before.passed and identical(@counted, before.counted)
}

// Whether nothing has changed but the fill of the bottle `id`.
spec fn Cabinet.differs_only_in_fill(self, before: Cabinet, id: Int) -> Bool {
  @has_same_boxes_as(before)
    and @open_id == before.open_id
    and @bottles.size == before.bottles.size
    and every i, was in before.bottles {
      identical(
        @bottles[i],
        if was.id == id { Bottle { ..was, fill: @bottles[i].fill } } else { was },
      )
    }
}

pub fn Cabinet.new(start: Day, box_count: BoxCount = 1) -> Cabinet {
  claim result.bottles.is_empty() and result.span.box_count == box_count

  Cabinet { span: Span(start).resized(box_count) }
}

// Another tab may have removed a bottle, so a change to one that's gone does nothing.
fn Cabinet.position(self, id: Int) -> Size? { @bottles.find_where(bottle => bottle.id == id) }

pub fn Cabinet.bottle(self, id: Int) -> Bottle? {
  claim every bottle in @bottles {
    if bottle.id == id { identical(result, some(bottle)) }
  }

  claim (result is none) == every bottle in @bottles { bottle.id != id }

  @bottles[try @position(id)]
}

pub fn Cabinet.is_over(self) -> Bool { @passed == @span.size() }

// Whether the device has given a later date than `today`. Only today's doses can be passed over, so
// a later one that's closed shows that too.
pub fn Cabinet.has_date_gone_back(self, today: Day) -> Bool {
  claim result == any at in 0..@span.size() {
    day = @span.origin + at / 4
    (day >= today and at < @passed)
      or (day > today and any bottle in @bottles { at < bottle.fill.passed })
  }

  @passed > @span.boundary_before(today)
    or @bottles.any(
      bottle => bottle.fill.passed > @span.boundary_at((today + 1) * calendar.times_in_day)
    )
}

// The boxes that are shown. Each but the last is put away once it's over, and comes out again if
// the date goes back.
pub fn Cabinet.boxes_on(self, today: Int) -> List<DatedBox> {
  claim result.last() == @span.sitting().last()

  // No coming dose or gap is in a box that can't be looked at.
  claim every at in 0..@span.size() {
    if (at >= @passed or @span.day_of(at) >= today) and @span.has_box(@span.day_of(at)) {
      any box in result { box.has(at) }
    }
  }

  first_day = min(min(@span.day_of(@passed), today), @span.end() - 1)
  @span.boxes().filter(box => box.last_day >= first_day)
}

// The first of the sitting's boxes that the date hasn't closed, or else its last.
pub fn Cabinet.chosen_box(self) -> DatedBox {
  sitting = @span.sitting()
  sitting.first_where(box => box.last_day >= @span.day_of(@passed)) else sitting[sitting.size - 1]
}

// Whether any bottle has a dose with this status in `box`.
pub fn Cabinet.has_in(self, box: DatedBox, wanted: Status) -> Bool {
  claim result == any bottle in @bottles {
    any at in 0..@span.size() { box.has(at) and bottle.fill.status(at) == wanted }
  }

  @bottles.any(bottle => not bottle.compartments_in(box, wanted).is_empty())
}

// The same for the whole sitting, with any of its boxes that have been put away.
pub fn Cabinet.sitting_has(self, wanted: Status) -> Bool {
  claim result == any bottle in @bottles {
    any at in 0..@span.size() {
      @span.origin + at / 4 >= @span.start and bottle.fill.status(at) == wanted
    }
  }

  @span.sitting().any(box => @has_in(box, wanted))
}

// Closes the days before `today`, so that none of their doses is lit again.
pub fn Cabinet.catch_up(edit self, today: Day) {
  claim every bottle in @bottles {
    every at in 0..@span.size() {
      if @span.day_of(at) < today { bottle.fill.status(at) != :lit }
    }
  }

  // It closes nothing from today on, and changes nothing else.
  claim identical(@span, old @span) and identical(@counted, old @counted)
  claim @open_id == old @open_id
  claim @bottles.size == old @bottles.size
  claim every at in 0..@span.size() {
    (at < @passed) == (at < old @passed or @span.day_of(at) < today)
  }

  claim every i, was in old @bottles {
    fill = @bottles[i].fill
    @bottles[i] == Bottle { ..was, fill }
      and fill.passed == max(was.fill.passed, @passed)
      and fill.cells == was.fill.cells
      and fill.left == was.fill.left
  }

  @passed = max(@passed, @span.boundary_before(today))
  for edit bottle in @bottles { bottle.fill.pass_to(@passed) }
}

fn takes_from_sitting(span: Span, before: Fill, after: Fill) -> Bool {
  require after.cells.size == before.cells.size

  before.emptied_by(after).any(at => span.day_of(at) >= span.start)
}
