// A week's box and the bottles that fill it, of which at most one is open.
import json { Json }
import ./calendar { Boundary, Compartment, Day, TimeOfDay, compartment_count }
import ./fill { Fill, amount_placed }
import ./medicine { Medicine }
import ./tablets { Count, Dose, Halves }

pub data Bottle is Json { key id: Int, medicine: Medicine, fill: Fill }

pub fn Bottle.has_lit(self) -> Bool { not @fill.compartments(:lit).is_empty() }

pub fn Bottle.placed_in(self, at: Compartment) -> Halves { amount_placed(@fill.cells[at]) }

pub fn has_begun(bottles: [Bottle]) -> Bool { bottles.any(bottle => bottle.fill.placed() > 0) }

// A dose that the previous box still lacked when this week was started.
pub data EarlierGap is Json { title: Text, day: Int, time_of_day: TimeOfDay, dose: Dose }

// How much of one bottle's medicine a compartment holds.
data Held is Json { id: Int, amount: Halves }

pub type Week {
  pub readonly start: Day,
  pub readonly passed: Boundary = 0,
  pub readonly bottles: List<Bottle> = [],
  pub readonly open_id: Int? = none,
  pub readonly earlier_gaps: List<EarlierGap> = [],
  counted: Map<Int, List<Held>> = Map(),
  next_id: Int = 1,
}
  // Every dose that can still be placed is the one that its directions give for that day and time.
  claim every bottle in @bottles {
    every at in bottle.fill.passed..compartment_count {
      bottle.fill.cells[at].dose == bottle.medicine.directions.dose_for(@start, at)
    }
  }

pub Week is Json

pub fn Week.new(start: Day) -> Week { Week { start } }

// Another tab may have removed a bottle, so a change to one that's gone does nothing.
fn Week.position(self, id: Int) -> Size? { @bottles.find_where(bottle => bottle.id == id) }

pub fn Week.bottle(self, id: Int) -> Bottle? { @bottles[try @position(id)] }

pub fn Week.open_bottle(self) -> Bottle? { @bottle(try @open_id) }

// A label that's entered twice would double its doses. Case and spaces don't make a title
// different.
pub fn Week.has_twin(self, medicine: Medicine, own_id: Int?) -> Bool {
  @bottles.any(
    bottle => bottle.id != own_id and bottle.medicine.title_key() == medicine.title_key()
  )
}

pub fn Week.is_over(self) -> Bool { @passed == compartment_count }

// Whether everything that can go in the box is in, and the last bottle is closed.
pub fn Week.is_filled(self) -> Bool {
  @open_id is none and not @bottles.any(bottle => bottle.has_lit())
}

// Closes the days before `today`, so that none of their doses is lit again.
pub fn Week.catch_up(edit self, today: Day) {
  claim every bottle in @bottles {
    every at in 0..compartment_count {
      if calendar.day_of(@start, at) < today { bottle.fill.status(at) != :lit }
    }
  }

  @passed = max(@passed, calendar.boundary_before(@start, today))
  for edit bottle in @bottles { bottle.fill.pass_to(@passed) }
}

pub fn Week.add(edit self, medicine: Medicine, count: Count) {
  var fill = Fill(medicine.directions.week_from(@start), count)
  fill.pass_to(@passed)
  @bottles.push(Bottle { id: @next_id, medicine, fill })
  @next_id += 1
}

pub fn Week.revise(edit self, id: Int, medicine: Medicine) {
  edit bottle = @bottles[@position(id) else return]
  bottle.fill.redirect(medicine.directions.week_from(@start))
  bottle.medicine = medicine
}

pub fn Week.remove(edit self, id: Int) {
  @close(id)
  @bottles.retain(bottle => bottle.id != id)
}

pub fn Week.open(edit self, id: Int) {
  claim if old @open_id is not none { identical(self, old self) }

  if @open_id is none and @position(id) is not none { @open_id = id }
}

pub fn Week.close(edit self, id: Int) {
  if @open_id == id { @open_id = none }
}

pub fn Week.place(edit self, id: Int, at: Compartment) {
  // Tablets only come out of the bottle that's open.
  claim @bottles.size == old @bottles.size
  claim every i, bottle in old @bottles { bottle.id == @open_id or identical(@bottles[i], bottle) }

  if @open_id == id { @bottles[@position(id) else return].fill.place(at) }
}

pub fn Week.take_back(edit self, id: Int, at: Compartment) {
  if @open_id == id { @bottles[@position(id) else return].fill.take_back(at) }
}

// The page knows the date, but only the person knows which of today's doses are behind them.
pub fn Week.pass_over(edit self, id: Int, at: Compartment) {
  @bottles[@position(id) else return].fill.pass_to(at + 1)
}

pub fn Week.recount(edit self, id: Int, counted: Count) {
  @bottles[@position(id) else return].fill.recount(counted)
}

pub fn Week.refill(edit self, id: Int, added: Count) {
  @bottles[@position(id) else return].fill.refill(added)
}

fn Week.held_in(self, at: Compartment) -> List<Held> {
  @bottles
    .map(bottle => Held { id: bottle.id, amount: bottle.placed_in(at) })
    .filter(it => it.amount > 0)
}

// A count only stands while the compartment holds just what it held then.
pub fn Week.is_counted(self, at: Compartment) -> Bool { @counted.get(at) == @held_in(at) }

pub fn Week.needs_count(self, at: Compartment) -> Bool { at >= @passed and not @is_counted(at) }

pub fn Week.mark_counted(edit self, at: Compartment) { @counted[at] = @held_in(at) }

// Tablets that were placed for `start` or later go back in their bottle when a week begins then,
// since those days are about to be filled again.
pub fn Week.returned_by(self, bottle: Bottle, start: Day) -> Halves {
  bottle.fill.placed_from(max(bottle.fill.passed, calendar.boundary_before(@start, start)))
}

// Begins an empty box on `start`, with the same bottles.
pub fn Week.move_to(edit self, start: Day, today: Day) {
  claim @start == start and @bottles.size == old @bottles.size
  claim every i, bottle in old @bottles {
    count = bottle.fill.left + (old self).returned_by(bottle, start)
    @bottles[i].medicine == bottle.medicine and @bottles[i].fill.starting == count
  }

  bottles = @bottles.map(bottle => {
    count = bottle.fill.left + @returned_by(bottle, start)
    Bottle { ..bottle, fill: Fill(bottle.medicine.directions.week_from(start), count) }
  })

  self = Week { start, bottles, earlier_gaps: @gaps_before(start, today), next_id: @next_id }
}

// The doses that are still ahead and unfilled, but that a week beginning on `start` wouldn't cover.
pub fn Week.gaps_before(self, start: Day, today: Day) -> List<EarlierGap> {
  (@earlier_gaps + @unfilled()).filter(gap => today <= gap.day < start)
}

// A week that was never begun is only a plan, and leaves no gaps behind.
fn Week.unfilled(self) -> List<EarlierGap> {
  if not has_begun(@bottles) { return [] }

  var found = List<EarlierGap>()
  for at in calendar.all_compartments {
    for bottle in @bottles {
      if bottle.fill.status(at) is :no_dose | :placed { continue }
      found.push(EarlierGap {
        title: bottle.medicine.title(),
        day: calendar.day_of(@start, at),
        time_of_day: calendar.time_of(at),
        dose: bottle.fill.cells[at].dose,
      })
    }
  }

  found
}
