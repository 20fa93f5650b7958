// One bottle's part in the boxes: which of its doses are in them, and what it still holds.
import json { Json }
import ./calendar { Boundary, Compartment }
import ./tablets { Count, Dose, Halves }

// An old save can have next week's doses in while a kept box is short. Only such a dose is
// `is_out_of_turn`, and only until it comes out.
pub data Cell is Json { dose: Dose, is_placed: Bool = false, is_out_of_turn: Bool = false }

pub fn amount_placed(cell: Cell) -> Dose {
  if cell.is_placed { cell.dose } else { 0 }
}

fn amount_owed(cell: Cell) -> Dose {
  if cell.is_placed { 0 } else { cell.dose }
}

// A dose is `lit` if it can be placed now, and `short` if the bottle runs out first. It's `missed`
// if its time passed before it was placed.
pub type Status = no_dose | placed | lit | short | missed

// The compartments before `passed` are history, so nothing goes into them or comes back out.
// `corrected` is the sum of the differences that recounts have found, and `spilled` is what has
// been written off.
pub type Fill {
  pub readonly cells: List<Cell>,
  pub readonly passed: Boundary = 0,
  pub readonly starting: Halves,
  pub readonly refilled: Halves = 0,
  pub readonly corrected: Int = 0,
  pub readonly spilled: Halves = 0,
  pub readonly left: Halves,
} where passed <= cells.size
  // No tablet appears or goes missing.
  claim @cells.sum(amount_placed) + @left + @spilled == @starting + @refilled + @corrected
  // Only a spill writes a tablet off, and nothing writes it back on.
  claim every pub method except [spill] { @spilled == old @spilled }
  // A dose is only ever in the box if the bottle can still cover every earlier one.
  claim every at in @passed..@cells.size {
    if @cells[at].is_placed and not @cells[at].is_out_of_turn {
      owed_through(@cells, @passed, at) <= @left
    }
  }
  // No change rewrites a dose whose time has passed, or whether it was placed.
  claim every pub method {
    @cells.size == old @cells.size
      and @passed >= old @passed
      and every at in 0..old @passed { @cells[at] == (old @cells)[at] }
  }
  // No change puts a dose out of turn, to get round the order of filling.
  claim every pub method {
    every at, cell in @cells {
      if cell.is_out_of_turn { (old @cells).get(at) == cell }
    }
  }

pub Fill is Json

fn owed_through(cells: [Cell], first: Int, last: Int) -> Int {
  cells[first..last + 1].sum(amount_owed)
}

pub fn Fill.new(doses: [Dose], count: Halves) -> Fill {
  claim result.cells.size == doses.size and result.starting == count and result.left == count
  claim result.passed == 0 and result.refilled == 0 and result.corrected == 0
  claim result.spilled == 0
  claim every at in 0..doses.size { result.cells[at] == Cell { dose: doses[at] } }

  Fill { cells: doses.map(dose => Cell { dose }), starting: count, left: count }
}

// Whether all of a starting count of `count` is still in the bottle, and none in the box.
pub spec fn Fill.is_untouched(self, count: Int) -> Bool {
  @starting == count
    and @left == count
    and @refilled == 0
    and @corrected == 0
    and @spilled == 0
    and every cell in @cells { not cell.is_placed }
}

pub fn Fill.placed(self) -> Int {
  claim result == @cells.sum(cell => if cell.is_placed { Int(cell.dose) } else { 0 })

  @cells.sum(amount_placed)
}

pub fn Fill.placed_from(self, first: Boundary) -> Halves {
  require first <= @cells.size

  @cells[first..].sum(amount_placed)
}

// The starting count, with any refills, corrections and spills since.
pub fn Fill.supply(self) -> Int {
  claim result == @placed() + @left

  @starting + @refilled + @corrected - @spilled
}

// Whether a compartment should have a dose from this bottle, and doesn't. Claims use this and
// `can_reach` in place of the code's helpers, so that one slip can't change both.
pub spec fn Fill.lacks(self, at: Compartment) -> Bool {
  require at < @cells.size

  @cells[at].dose > 0 and not @cells[at].is_placed
}

// Whether the bottle holds enough for all that's still to go in, up to and including `at`.
pub spec fn Fill.can_reach(self, at: Compartment) -> Bool {
  require at < @cells.size

  at >= @passed
    and @cells[@passed..at + 1].sum(cell => if cell.is_placed { 0 } else { Int(cell.dose) })
      <= @left
}

// Whether the total is the same, and every compartment but `at` stands as it did.
pub spec fn Fill.differs_only_at(self, before: Fill, at: Compartment) -> Bool {
  @placed() + @left == before.placed() + before.left
    and @passed == before.passed
    and @cells.size == before.cells.size
    and every other in 0..@cells.size { other == at or @cells[other] == before.cells[other] }
}

pub fn Fill.status(self, at: Compartment) -> Status {
  require at < @cells.size
  claim (result == :no_dose) == (@cells[at].dose == 0)
  claim (result == :placed) == (@cells[at].dose > 0 and @cells[at].is_placed)
  claim (result == :missed) == (@lacks(at) and at < @passed)
  claim (result == :lit) == (@lacks(at) and @can_reach(at))

  // Nobody is told to put in a dose that the bottle doesn't hold.
  claim if result == :lit { @cells[at].dose <= @left }

  if @cells[at].dose == 0 { return :no_dose }
  if @cells[at].is_placed { return :placed }
  if at < @passed { return :missed }
  if owed_through(@cells, @passed, at) <= @left { :lit } else { :short }
}

pub fn Fill.compartments(self, wanted: Status) -> List<Compartment> {
  claim every at in 0..@cells.size { result.has(at) == (@status(at) == wanted) }
  claim every later in 0..result.size {
    every earlier in 0..later { result[earlier] < result[later] }
  }

  calendar.compartments(@cells.size).filter(at => @status(at) == wanted)
}

// How much more the bottle needs to finish the boxes.
pub fn Fill.shortfall(self) -> Halves {
  claim (result == 0) == every at in 0..@cells.size { @status(at) != :short }

  max(0, @cells[@passed..].sum(amount_owed) - @left)
}

// What the bottle will still hold once the boxes are filled.
pub fn Fill.surplus(self) -> Halves { max(0, @left - @cells[@passed..].sum(amount_owed)) }

// Once the bottle has run out, it fills nothing later, even a smaller dose that would fit.
pub proof fn earliest_doses_come_first(fill: Fill, earlier: Compartment, later: Compartment) {
  require earlier < later < fill.cells.size and fill.status(earlier) == :short
  claim fill.status(later) != :lit
  claim fill.status(later) is :short | :no_dose or fill.cells[later].is_out_of_turn
}

// Moves a whole dose from the bottle to the box, if its compartment is lit.
pub fn Fill.place(edit self, at: Compartment) {
  require at < @cells.size
  claim @supply() == old @supply()
  claim if old @status(at) == :lit {
    @status(at) == :placed and @left == old @left - @cells[at].dose
  } else {
    identical(self, old self)
  }

  // So the lit compartments can be filled in any order.
  claim every other in 0..@cells.size { other == at or @status(other) == (old self).status(other) }

  if @status(at) != :lit { return }
  @left -= @cells[at].dose
  @cells[at] = Cell { dose: @cells[at].dose, is_placed: true }
}

pub spec fn Fill.is_waiting_again(self, before: Fill, at: Compartment) -> Bool {
  require at < @cells.size and at < before.cells.size

  @status(at) == :lit or (@status(at) == :short and before.cells[at].is_out_of_turn)
}

// Undoes `place`, unless that dose's time has passed.
pub fn Fill.take_back(edit self, at: Compartment) {
  require at < @cells.size
  claim @supply() == old @supply()
  claim if old @status(at) == :placed and at >= @passed {
    @is_waiting_again(old self, at) and @left == old @left + @cells[at].dose
  } else {
    identical(self, old self)
  }

  claim every other in 0..@cells.size { other == at or @cells[other] == (old @cells)[other] }

  if @status(at) != :placed or at < @passed { return }
  @left += @cells[at].dose
  @cells[at] = Cell { dose: @cells[at].dose }
}

pub fn Fill.pass_to(edit self, now: Boundary) {
  require now <= @cells.size
  claim @passed == max(old @passed, now) and @cells == old @cells and @left == old @left

  @passed = max(@passed, now)
}

pub fn Fill.refill(edit self, added: Count) {
  claim @left == old @left + added and @cells == old @cells
  claim @refilled == old @refilled + added and @starting == old @starting and @passed == old @passed

  // The shortfall is just what it takes to close every gap, and half a tablet less won't do.
  claim (added >= old @shortfall()) == every at in 0..@cells.size { @status(at) != :short }

  @refilled += added
  @left += added
  prove @shortfall() == max(0, old @shortfall() - added)
}

// If `left` is too little for a dose that's still waiting, the latest doses come back out of the
// box, so that the earliest are the ones filled.
fn call_back_latest(
  edit cells: List<Cell>,
  edit left: Halves,
  passed: Boundary,
  spares_out_of_turn: Bool = false,
) {
  require passed <= cells.size
  claim cells.size == old cells.size
  claim cells.sum(amount_placed) + left == (old cells).sum(amount_placed) + old left
  claim every at, was in old cells {
    cells[at] == was
      or (cells[at] == Cell { dose: was.dose }
        and at >= passed
        and not (spares_out_of_turn and was.is_out_of_turn)
        and owed_through(cells, passed, at) > left)
  }

  claim every at in passed..cells.size {
    if cells[at].is_placed and not (spares_out_of_turn and cells[at].is_out_of_turn) {
      owed_through(cells, passed, at) <= left
    }
  }

  claim if (old cells)[passed..].sum(amount_owed) <= old left { left == old left }

  for at in reverse passed..cells.size {
    if owed_through(cells, passed, at) <= left { break }
    if spares_out_of_turn and cells[at].is_out_of_turn { continue }
    left += amount_placed(cells[at])
    cells[at] = Cell { dose: cells[at].dose }
  }
}

// Takes the person's word for what the bottle holds.
pub fn Fill.recount(edit self, counted: Count) {
  claim @placed() + @left == old @placed() + counted
  claim every at in 0..@cells.size { @cells[at].dose == (old @cells)[at].dose }
  claim @passed == old @passed and @refilled == old @refilled
  claim if old @placed() > 0 or @spilled > 0 { @starting == old @starting }

  // A recount ticks nothing off. It only calls a dose back if that dose is then short, even with
  // all that was called back in the bottle again.
  claim every at in 0..@cells.size {
    if (old @cells)[at].is_placed {
      @status(at) is :placed | :short | :no_dose
    } else {
      not @cells[at].is_placed
    }
  }

  // If the bottle covers all that's still to go in, no tablet has to be moved.
  claim if counted >= (old @cells)[@passed..].sum(amount_owed) { @left == counted }

  // Until the bottle has been used, a recount is simply a better starting count.
  if @placed() == 0 and @refilled == 0 and @spilled == 0 {
    (@starting, @corrected) = (counted, 0)
  } else {
    @corrected += counted - @left
  }

  @left = counted
  call_back_latest(edit @cells, edit @left, @passed)
}

// Follows changed directions. Each dose that differs goes back in the bottle, to be filled afresh.
pub fn Fill.redirect(edit self, doses: [Dose]) {
  require doses.size == @cells.size
  claim @placed() + @left == old @placed() + old @left and @passed == old @passed
  claim every at in @passed..@cells.size { @cells[at].dose == doses[at] }
  claim @starting == old @starting and @refilled == old @refilled

  // A dose that differs comes out, and nothing is ticked off. Any other dose only comes out if it's
  // then short, even with all that was called back in the bottle again.
  claim every at in @passed..@cells.size {
    if (old @cells)[at].is_placed and (old @cells)[at].dose == doses[at] {
      @status(at) is :placed | :short | :no_dose
    } else {
      not @cells[at].is_placed
    }
  }

  for at in @passed..@cells.size {
    if @cells[at].dose == doses[at] { continue }
    @left += amount_placed(@cells[at])
    @cells[at] = Cell { dose: doses[at] }
  }

  call_back_latest(edit @cells, edit @left, @passed)
}

// Writes off the dose in `at`. If the bottle can't replace it, the latest doses are called back, as
// for a recount, but any that an old save left out of turn stay in.
pub fn Fill.spill(edit self, at: Compartment) {
  require @passed <= at < @cells.size
  spec lost = if (old @cells)[at].is_placed { Int((old @cells)[at].dose) } else { 0 }
  claim @spilled == old @spilled + lost and @placed() + @left == old @placed() + old @left - lost
  claim @starting == old @starting and @refilled == old @refilled and @corrected == old @corrected
  claim @passed == old @passed and amount_placed(@cells[at]) == 0
  claim if lost == 0 { identical(self, old self) }

  // Nothing is ticked off. Another dose only comes out if it's then short, even with all that was
  // called back in the bottle again.
  claim every other, was in old @cells {
    @cells[other] == was
      or (@cells[other] == Cell { dose: was.dose }
        and (other == at or (not was.is_out_of_turn and @status(other) is :short | :no_dose)))
  }

  // If the bottle covers the lost dose and all that's still to go in, no tablet has to be moved.
  claim if old @left >= lost + (old @cells)[@passed..].sum(amount_owed) { @left == old @left }

  if @status(at) != :placed { return }
  @spilled += @cells[at].dose
  @cells[at] = Cell { dose: @cells[at].dose }
  call_back_latest(edit @cells, edit @left, @passed, spares_out_of_turn: true)
}

// Begins a new account, with the compartments `from..to` as they stand, and then `later`. The
// bottle now holds `count`. What was closed stays closed, and so is all that's before `closed`.
pub fn Fill.carried_over(
  self,
  from: Boundary,
  to: Boundary,
  later: [Cell],
  count: Halves,
  closed: Boundary = 0,
) -> Fill {
  require from <= to <= @cells.size and count >= @left and closed <= to - from + later.size
  require every at, cell in later { not cell.is_placed or to - from + at < closed }
  claim result.cells.size == to - from + later.size
  claim every at in 0..to - from { result.cells[at] == @cells[from + at] }
  claim every at in to - from..result.cells.size { result.cells[at] == later[at - (to - from)] }
  claim result.passed == max((@passed - from).clamp(0, to - from), closed)
  claim result.left == count and result.refilled == 0 and result.corrected == 0
  claim result.spilled == 0
  claim result.placed() + @placed_from(to) <= @placed() + later.sum(amount_placed)

  cells = @cells[from..to] + later
  Fill {
    cells,
    passed: max((@passed - from).clamp(0, to - from), closed),
    starting: cells.sum(amount_placed) + count,
    left: count,
  }
}

// The same account, with one compartment for each of `doses`. Those that are added are empty, and
// the tablets in those that are dropped are back in the bottle.
pub fn Fill.resized(self, doses: [Dose]) -> Fill {
  require @passed <= doses.size
  claim result.cells.size == doses.size and result.passed == @passed
  claim every at, cell in result.cells {
    cell == if at < @cells.size { @cells[at] } else { Cell { dose: doses[at] } }
  }

  claim result.placed() + result.left == @placed() + @left
  claim result.starting == @starting and result.refilled == @refilled
  claim result.corrected == @corrected and result.spilled == @spilled

  staying = min(@cells.size, doses.size)
  Fill {
    ..self,
    cells: @cells[..staying] + doses[staying..].map(dose => Cell { dose }),
    left: @left + @placed_from(staying),
  }
}

// Puts the compartments of kept boxes in front, for an old save that lacks them.
// `passed` of those are behind the person.
pub fn Fill.preceded_by(self, earlier: [Cell], passed: Boundary) -> Fill {
  require passed <= earlier.size
  spec before = earlier + @cells
  claim result.left == @left and result.cells.size == before.size
  claim result.passed == if @passed > 0 { earlier.size + @passed } else { passed }
  claim every at, cell in result.cells {
    cell.dose == before[at].dose and cell.is_placed == before[at].is_placed
  }

  first = if @passed > 0 { earlier.size + @passed } else { passed }
  joined = earlier + @cells
  cells = List.filled_by(joined.size, at => Cell {
    ..joined[at],
    is_out_of_turn: joined[at].is_placed
      and at >= first
      and owed_through(joined, first, at) > @left,
  })

  Fill { ..self, cells, passed: first, starting: @starting + earlier.sum(amount_placed) }
}

// What `recount`, `redirect` and `spill` would leave, for asking before any is done.
pub fn Fill.recounted(self, counted: Count) -> Fill {
  var after = copy self
  after.recount(counted)
  after
}

pub fn Fill.redirected(self, doses: [Dose]) -> Fill {
  require doses.size == @cells.size

  var after = copy self
  after.redirect(doses)
  after
}

pub fn Fill.after_spill(self, at: Compartment) -> Fill {
  require @passed <= at < @cells.size

  var after = copy self
  after.spill(at)
  after
}

// The compartments that someone has to empty of these tablets, for the box to match `after`.
pub fn Fill.emptied_by(self, after: Fill) -> List<Compartment> {
  require after.cells.size == @cells.size
  claim every at in 0..@cells.size {
    result.has(at) == (amount_placed(@cells[at]) > 0 and amount_placed(after.cells[at]) == 0)
  }

  calendar.compartments(@cells.size)
    .filter(at => @status(at) == :placed and after.status(at) != :placed)
}
