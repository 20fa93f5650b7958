// Counting what's in each compartment.
part of cabinet

// How much of one bottle's medicine a compartment holds.
pub data Held is Json { id: Int, amount: Halves }

fn Cabinet.held_in(self, at: Compartment) -> List<Held> {
  require at < @span.size()
  claim every bottle in @bottles {
    cell = bottle.fill.cells[at]
    if cell.is_placed and cell.dose > 0 { result.has(Held { id: bottle.id, amount: cell.dose }) }
  }

  claim every held in result {
    any bottle in @bottles {
      cell = bottle.fill.cells[at]
      bottle.id == held.id and cell.is_placed and cell.dose == held.amount
    }
  }

  @bottles
    .map(bottle => Held { id: bottle.id, amount: bottle.placed_in(at) })
    .filter(it => it.amount > 0)
}

// A count only stands while the compartment holds just what it held then.
pub fn Cabinet.is_counted(self, at: Compartment) -> Bool {
  require at < @span.size()

  @counted.get(@span.time_at(at)) == @held_in(at)
}

pub fn Cabinet.needs_count(self, at: Compartment) -> Bool {
  require at < @span.size()

  at >= @passed and not @is_counted(at)
}

pub fn Cabinet.mark_counted(edit self, at: Compartment) {
  require at < @span.size()
  claim not @needs_count(at) and identical(@bottles, old @bottles)
  claim every other: Int {
    other == @span.time_at(at) or @counted.get(other) == (old @counted).get(other)
  }

  @counted[@span.time_at(at)] = @held_in(at)
}

// If a dose goes into a counted compartment or comes out of it, it has to be counted again.
pub proof fn a_change_needs_a_new_count(
  before: Cabinet,
  after: Cabinet,
  i: Size,
  j: Size,
  at: Compartment,
) {
  require identical(before.span, after.span) and at < before.span.size()
  require identical(before.counted, after.counted) and before.is_counted(at) and at >= after.passed
  require i < before.bottles.size and j < after.bottles.size
  require before.bottles[i].id == after.bottles[j].id
  claim if before.bottles[i].placed_in(at) != after.bottles[j].placed_in(at) {
    after.needs_count(at)
  }
}
