// Filling from one bottle at a time.
part of cabinet

pub fn Cabinet.open_bottle(self) -> Bottle? { @bottle(try @open_id) }

pub fn Cabinet.open(edit self, id: Int) {
  claim if old @open_id is not none { identical(self, old self) }
  claim if old @open_id is none and @bottles.any(bottle => bottle.id == id) { @open_id == id }
  claim @has_same_boxes_as(old self) and identical(@bottles, old @bottles)

  if @open_id is none and @position(id) is not none { @open_id = id }
}

pub fn Cabinet.close(edit self, id: Int) {
  claim if old @open_id == id { @open_id is none } else { @open_id == old @open_id }
  claim @has_same_boxes_as(old self) and identical(@bottles, old @bottles)

  if @open_id == id { @open_id = none }
}

pub fn Cabinet.place(edit self, id: Int, at: Compartment) {
  require at < @span.size()

  // Tablets only come out of the bottle that's open.
  claim @bottles.size == old @bottles.size
  claim every i, bottle in old @bottles { bottle.id == @open_id or identical(@bottles[i], bottle) }
  claim @differs_only_in_fill(Cabinet { ..old self, counted: @counted }, id)
  claim every other: Int {
    other == @span.time_at(at) or @counted.get(other) == (old @counted).get(other)
  }

  claim every i, was in old @bottles {
    if was.id == id and @open_id == id and was.fill.status(at) == :lit {
      fill = @bottles[i].fill
      fill.status(at) == :placed
        and fill.left == was.fill.left - was.fill.cells[at].dose
        and fill.differs_only_at(was.fill, at)
    } else {
      identical(@bottles[i], was)
    }
  }

  index = @position(id) else return
  if @open_id != id or @bottles[index].fill.status(at) != :lit { return }
  @bottles[index].fill.place(at)
  _ = @counted.swap_remove(@span.time_at(at))
}

pub fn Cabinet.take_back(edit self, id: Int, at: Compartment) {
  require at < @span.size()

  // Tablets only go back into the bottle that's open.
  claim @open_id == id or identical(self, old self)
  claim @differs_only_in_fill(old self, id)
  claim every i, was in old @bottles {
    if was.id == id
        and @open_id == id
        and was.fill.status(at) == :placed
        and at >= was.fill.passed {
      fill = @bottles[i].fill
      fill.is_waiting_again(was.fill, at)
        and fill.left == was.fill.left + was.fill.cells[at].dose
        and fill.differs_only_at(was.fill, at)
    } else {
      identical(@bottles[i], was)
    }
  }

  if @open_id == id { @bottles[@position(id) else return].fill.take_back(at) }
}

// The page knows the date, but only the person knows which of today's doses are behind them.
pub fn Cabinet.pass_over(edit self, id: Int, at: Compartment) {
  require at < @span.size()
  claim @has_same_boxes_as(old self) and @open_id == old @open_id
  claim @bottles.size == old @bottles.size
  claim every i, was in old @bottles {
    fill = @bottles[i].fill
    end = 4 * @span.origin + at + 1
    passed_over = if at >= @passed { max(was.passed_over, end) } else { was.passed_over }
    if was.id == id {
      identical(@bottles[i], Bottle { ..was, fill, passed_over })
        and fill.passed == max(was.fill.passed, at + 1)
        and fill.cells == was.fill.cells
        and fill.left == was.fill.left
    } else {
      identical(@bottles[i], was)
    }
  }

  edit bottle = @bottles[@position(id) else return]
  if at >= @passed {
    bottle.passed_over = max(bottle.passed_over, @span.time_at(at + 1))
  }

  bottle.fill.pass_to(at + 1)
  if @span.day_of(at) >= @span.start { @was_touched = true }
}

// Whether the bottle's next dose adds to a box that it has been used for, or to a compartment that
// has been counted. Anything else is a first filling.
pub fn Cabinet.is_top_up(self, bottle: Bottle) -> Bool {
  at = bottle.next_dose() else return false
  bottle.placed_in_all([@span.box_for(at)]) > 0 or @is_counted(at)
}

// Whether everything that can go in `box` is in, and the last bottle is closed.
pub fn Cabinet.is_filled(self, box: DatedBox) -> Bool {
  claim result
    == (@open_id is none and every bottle in @bottles {
      every at in 0..@span.size() { not box.has(at) or bottle.fill.status(at) != :lit }
    })

  // A box that's called filled, with no gaps, isn't missing any dose.
  claim every bottle in @bottles {
    every at in 0..@span.size() {
      if result and box.has(at) and bottle.fill.lacks(at) { bottle.gaps_in(box).has(at) }
    }
  }

  @open_id is none and not @has_in(box, :lit)
}
