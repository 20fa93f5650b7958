// A week's box and the bottles that fill it, of which at most one is open.
import json { Json }
import ./calendar { Boundary, Compartment, Day, TimeOfDay, compartment_count, times_in_day }
import ./directions { Directions }
import ./fill { Fill, amount_placed }
import ./medicine { Medicine }
import ./tablets { Count, Dose, Halves }

// A dose that went into an earlier box, for a day before this week.
pub data EarlierDose is Json { day: Int, time_of_day: TimeOfDay, dose: Dose }

// Before this week was chosen, the person passed over the doses before `passed_over`. That counts
// the times of day since 1970, so it means the same in any week.
pub data Bottle is Json {
  key id: Int,
  medicine: Medicine,
  fill: Fill,
  earlier_doses: List<EarlierDose> = [],
  passed_over: Int = 0,
}

pub fn Bottle.has_lit(self) -> Bool { not @fill.compartments(:lit).is_empty() }

pub fn Bottle.placed_in(self, at: Compartment) -> Halves {
  claim result == if @fill.cells[at].is_placed { Int(@fill.cells[at].dose) } else { 0 }

  amount_placed(@fill.cells[at])
}

pub fn has_begun(bottles: [Bottle]) -> Bool {
  claim result == any bottle in bottles {
    any cell in bottle.fill.cells { cell.is_placed and cell.dose > 0 }
  }

  bottles.any(bottle => bottle.fill.placed() > 0)
}

// A dose that an earlier box lacked, or that was called back out of it for another week.
pub data EarlierGap is Json { title: Text, day: Int, time_of_day: TimeOfDay, dose: Dose }

// The gaps that a week beginning on `start` makes, by calling doses back from earlier boxes.
fn Bottle.gaps_made_from(self, start: Day) -> List<EarlierGap> {
  @earlier_doses.filter(it => it.day >= start).map(it => EarlierGap {
    title: @medicine.title(),
    day: it.day,
    time_of_day: it.time_of_day,
    dose: it.dose,
  })
}

// How much of one bottle's medicine a compartment holds.
data Held is Json { id: Int, amount: Halves }

pub type Week {
  pub readonly start: Day,
  pub readonly passed: Boundary = 0,
  pub readonly bottles: List<Bottle> = [],
  pub readonly open_id: Int? = none,
  pub readonly earlier_gaps: List<EarlierGap> = [],
  counted: Map<Int, List<Held>> = Map(),
  has_passed_over: Bool = false,
  next_id: Int = 1,
} where passed <= compartment_count
  claim every bottle in @bottles { bottle.fill.cells.size == compartment_count }
  // Every dose that can still be placed is the one that its directions give for that day and time.
  claim every bottle in @bottles {
    every at in bottle.fill.passed..compartment_count {
      bottle.fill.cells[at].dose == bottle.medicine.directions.dose_for(@start, at)
    }
  }
  // An id names one bottle at most, and the bottle that's open is on the list.
  // allow(slow-guard): one person has a few dozen bottles at most.
  claim every later, bottle in @bottles {
    bottle.id < @next_id and every earlier in 0..later { @bottles[earlier].id != bottle.id }
  }
  claim @open_id is none or any bottle in @bottles { bottle.id == @open_id }
  // Only `place` ever ticks a dose off as in the box, and only `open` takes a cap off.
  claim every pub method except [place] { @has_no_more_placed_than(old self) }
  claim every pub method except [open] { @open_id is none or @open_id == old @open_id }
  // No count vouches for a tablet that went in after it was made.
  claim every pub method { @has_counted_nothing_placed_since(old self) }

pub Week is Json

spec fn Week.has_no_more_placed_than(self, before: Week) -> Bool {
  every bottle in @bottles {
    every at in 0..compartment_count {
      if bottle.fill.cells[at].is_placed {
        any was in before.bottles { was.id == bottle.id and was.fill.cells[at].is_placed }
      }
    }
  }
}

spec fn Week.has_counted_nothing_placed_since(self, before: Week) -> Bool {
  every bottle in @bottles {
    every at in 0..compartment_count {
      if bottle.fill.cells[at].is_placed and @is_counted(at) {
        any was in before.bottles { was.id == bottle.id and was.fill.cells[at].is_placed }
      }
    }
  }
}

// Whether the dates, the counts and the earlier gaps are all as they were.
spec fn Week.is_same_box_as(self, before: Week) -> Bool {
  @start == before.start
    and @passed == before.passed
    and identical(@counted, before.counted)
    and identical(@earlier_gaps, before.earlier_gaps)
}

// Whether nothing has changed but the fill of the bottle `id`.
spec fn Week.differs_only_in_fill(self, before: Week, id: Int) -> Bool {
  @is_same_box_as(before)
    and @open_id == before.open_id
    and @bottles.size == before.bottles.size
    and every i, was in before.bottles {
      identical(
        @bottles[i],
        if was.id == id { Bottle { ..was, fill: @bottles[i].fill } } else { was },
      )
    }
}

pub fn Week.new(start: Day) -> Week { Week { start } }

// Another tab may have removed a bottle, so a change to one that's gone does nothing.
fn Week.position(self, id: Int) -> Size? { @bottles.find_where(bottle => bottle.id == id) }

pub fn Week.bottle(self, id: Int) -> Bottle? {
  claim every bottle in @bottles {
    if bottle.id == id { identical(result, some(bottle)) }
  }

  claim (result is none) == every bottle in @bottles { bottle.id != id }

  @bottles[try @position(id)]
}

pub fn Week.open_bottle(self) -> Bottle? { @bottle(try @open_id) }

// A label that's entered twice would double its doses. Case and spaces don't make a title
// different.
pub fn Week.has_twin(self, medicine: Medicine, own_id: Int?) -> Bool {
  @bottles.any(
    bottle => bottle.id != own_id and bottle.medicine.title_key() == medicine.title_key()
  )
}

pub fn Week.is_over(self) -> Bool { @passed == compartment_count }

// Whether everything that can go in the box is in, and the last bottle is closed.
pub fn Week.is_filled(self) -> Bool {
  claim result
    == (@open_id is none and every bottle in @bottles {
      every at in 0..compartment_count { bottle.fill.status(at) != :lit }
    })

  // A box that's called filled, with no gaps, isn't missing any dose.
  claim every bottle in @bottles {
    every at in 0..compartment_count {
      if result and bottle.fill.lacks(at) { bottle.fill.gaps().has(at) }
    }
  }

  @open_id is none and not @bottles.any(bottle => bottle.has_lit())
}

// Closes the days before `today`, so that none of their doses is lit again.
pub fn Week.catch_up(edit self, today: Day) {
  claim every bottle in @bottles {
    every at in 0..compartment_count {
      if calendar.day_of(@start, at) < today { bottle.fill.status(at) != :lit }
    }
  }

  // It closes nothing from today on, and changes nothing else.
  claim identical(@earlier_gaps, old @earlier_gaps) and identical(@counted, old @counted)
  claim @open_id == old @open_id
  claim @start == old @start and @bottles.size == old @bottles.size
  claim every at in 0..compartment_count {
    (at < @passed) == (at < old @passed or calendar.day_of(@start, at) < today)
  }

  claim every i, was in old @bottles {
    fill = @bottles[i].fill
    @bottles[i] == Bottle { ..was, fill }
      and fill.passed == max(was.fill.passed, @passed)
      and fill.cells == was.fill.cells
      and fill.left == was.fill.left
  }

  @passed = max(@passed, calendar.boundary_before(@start, today, compartment_count))
  for edit bottle in @bottles { bottle.fill.pass_to(@passed) }
}

pub fn Week.add(edit self, medicine: Medicine, count: Count) {
  claim @is_same_box_as(old self) and @open_id == old @open_id
  claim @bottles.size == old @bottles.size + 1
  claim every i, was in old @bottles { identical(@bottles[i], was) }
  claim @bottles.last() is some(added)
    and added.medicine == medicine
    and added.fill.is_untouched(count)
    and added.fill.passed == @passed

  var fill = Fill(medicine.directions.week_from(@start), count)
  fill.pass_to(@passed)
  @bottles.push(Bottle { id: @next_id, medicine, fill })
  @next_id += 1
}

pub fn Week.revise(edit self, id: Int, medicine: Medicine) {
  claim @is_same_box_as(old self) and @open_id == old @open_id
  claim @bottles.size == old @bottles.size
  claim every i, was in old @bottles {
    if was.id == id {
      fill = was.fill.redirected(medicine.directions.week_from(@start))
      @bottles[i] == Bottle { ..was, medicine, fill }
    } else {
      identical(@bottles[i], was)
    }
  }

  edit bottle = @bottles[@position(id) else return]
  bottle.fill.redirect(medicine.directions.week_from(@start))
  bottle.medicine = medicine
}

pub fn Week.remove(edit self, id: Int) {
  claim @is_same_box_as(old self)
  claim identical(@bottles, (old @bottles).filter(bottle => bottle.id != id))
  claim old @open_id == id or @open_id == old @open_id

  @close(id)
  @bottles.retain(bottle => bottle.id != id)
}

pub fn Week.open(edit self, id: Int) {
  claim if old @open_id is not none { identical(self, old self) }
  claim if old @open_id is none and @bottles.any(bottle => bottle.id == id) { @open_id == id }
  claim @is_same_box_as(old self) and identical(@bottles, old @bottles)

  if @open_id is none and @position(id) is not none { @open_id = id }
}

pub fn Week.close(edit self, id: Int) {
  claim if old @open_id == id { @open_id is none } else { @open_id == old @open_id }
  claim @is_same_box_as(old self) and identical(@bottles, old @bottles)

  if @open_id == id { @open_id = none }
}

pub fn Week.place(edit self, id: Int, at: Compartment) {
  // Tablets only come out of the bottle that's open.
  claim @bottles.size == old @bottles.size
  claim every i, bottle in old @bottles { bottle.id == @open_id or identical(@bottles[i], bottle) }
  claim @differs_only_in_fill(Week { ..old self, counted: @counted }, id)
  claim every other in 0..compartment_count {
    other == at or @counted.get(other) == (old @counted).get(other)
  }

  claim every i, was in old @bottles {
    if was.id == id and @open_id == id and was.fill.status(at) == :lit {
      fill = @bottles[i].fill
      fill.status(at) == :placed
        and fill.left == was.fill.left - was.fill.cells[at].dose
        and fill.differs_only_at(was.fill, at)
    } else {
      identical(@bottles[i], was)
    }
  }

  index = @position(id) else return
  if @open_id != id or @bottles[index].fill.status(at) != :lit { return }
  @bottles[index].fill.place(at)
  _ = @counted.swap_remove(at)
}

pub fn Week.take_back(edit self, id: Int, at: Compartment) {
  // Tablets only go back into the bottle that's open.
  claim @open_id == id or identical(self, old self)
  claim @differs_only_in_fill(old self, id)
  claim every i, was in old @bottles {
    if was.id == id
        and @open_id == id
        and was.fill.status(at) == :placed
        and at >= was.fill.passed {
      fill = @bottles[i].fill
      fill.status(at) == :lit
        and fill.left == was.fill.left + was.fill.cells[at].dose
        and fill.differs_only_at(was.fill, at)
    } else {
      identical(@bottles[i], was)
    }
  }

  if @open_id == id { @bottles[@position(id) else return].fill.take_back(at) }
}

// The page knows the date, but only the person knows which of today's doses are behind them.
pub fn Week.pass_over(edit self, id: Int, at: Compartment) {
  claim @differs_only_in_fill(old self, id)
  claim every i, was in old @bottles {
    fill = @bottles[i].fill
    if was.id == id {
      fill.passed == max(was.fill.passed, at + 1)
        and fill.cells == was.fill.cells
        and fill.left == was.fill.left
    }
  }

  @bottles[@position(id) else return].fill.pass_to(at + 1)
  @has_passed_over = true
}

pub fn Week.recount(edit self, id: Int, counted: Count) {
  claim @differs_only_in_fill(old self, id)
  claim every i, was in old @bottles {
    if was.id == id { @bottles[i].fill == was.fill.recounted(counted) }
  }

  @bottles[@position(id) else return].fill.recount(counted)
}

pub fn Week.refill(edit self, id: Int, added: Count) {
  claim @differs_only_in_fill(old self, id)
  claim every i, was in old @bottles {
    fill = @bottles[i].fill
    if was.id == id {
      fill.left == was.fill.left + added and fill.cells == was.fill.cells
    }
  }

  @bottles[@position(id) else return].fill.refill(added)
}

fn Week.held_in(self, at: Compartment) -> List<Held> {
  claim every bottle in @bottles {
    cell = bottle.fill.cells[at]
    if cell.is_placed and cell.dose > 0 { result.has(Held { id: bottle.id, amount: cell.dose }) }
  }

  claim every held in result {
    any bottle in @bottles {
      cell = bottle.fill.cells[at]
      bottle.id == held.id and cell.is_placed and cell.dose == held.amount
    }
  }

  @bottles
    .map(bottle => Held { id: bottle.id, amount: bottle.placed_in(at) })
    .filter(it => it.amount > 0)
}

// A count only stands while the compartment holds just what it held then.
pub fn Week.is_counted(self, at: Compartment) -> Bool { @counted.get(at) == @held_in(at) }

pub fn Week.needs_count(self, at: Compartment) -> Bool { at >= @passed and not @is_counted(at) }

pub fn Week.mark_counted(edit self, at: Compartment) {
  claim not @needs_count(at) and identical(@bottles, old @bottles)
  claim every other in 0..compartment_count {
    other == at or @counted.get(other) == (old @counted).get(other)
  }

  @counted[at] = @held_in(at)
}

// If a dose goes into a counted compartment or comes out of it, it has to be counted again.
pub proof fn a_change_needs_a_new_count(
  before: Week,
  after: Week,
  i: Size,
  j: Size,
  at: Compartment,
) {
  require identical(before.counted, after.counted) and before.is_counted(at) and at >= after.passed
  require i < before.bottles.size and j < after.bottles.size
  require before.bottles[i].id == after.bottles[j].id
  claim if before.bottles[i].placed_in(at) != after.bottles[j].placed_in(at) {
    after.needs_count(at)
  }
}

// Tablets that were placed for `start` or later go back in their bottle when a week begins then,
// whichever box they're in, since those days are about to be filled again.
pub fn Week.returned_by(self, bottle: Bottle, start: Day) -> Halves {
  spec called_back = bottle.earlier_doses.filter(boxed => boxed.day >= start)
  claim result == called_back.sum(boxed => Int(boxed.dose)) + @placed_from(bottle, start)

  earlier = bottle.earlier_doses.sum(it => if it.day >= start { Int(it.dose) } else { 0 })
  earlier + @placed_from(bottle, start)
}

fn Week.placed_from(self, bottle: Bottle, start: Day) -> Halves {
  claim result == range_list(0, compartment_count).sum(at => {
    is_ahead = at >= bottle.fill.passed and @start + at / 4 >= start
    if is_ahead and bottle.fill.cells.get(at) is some(cell) and cell.is_placed {
      Int(cell.dose)
    } else {
      0
    }
  })

  bottle.fill.placed_from(
    max(bottle.fill.passed, calendar.boundary_before(@start, start, compartment_count))
  )
}

// The doses that stay in their boxes when a week begins on `start`, and are still to be taken.
fn Week.left_behind(self, bottle: Bottle, start: Day, today: Day) -> List<EarlierDose> {
  placed = bottle.fill.compartments(:placed)
    .filter(at => at >= bottle.fill.passed)
    .map(at => EarlierDose {
      day: calendar.day_of(@start, at),
      time_of_day: calendar.time_of(at),
      dose: bottle.fill.cells[at].dose,
    })

  (bottle.earlier_doses + placed).filter(it => today <= it.day < start)
}

// The bottle's `passed_over`, with anything that has been passed over in this week.
fn Week.passed_over_by(self, bottle: Bottle) -> Int {
  if bottle.fill.passed <= @passed { return bottle.passed_over }
  max(bottle.passed_over, @start * times_in_day + bottle.fill.passed)
}

// Begins an empty box on `start`, with the same bottles.
pub fn Week.move_to(edit self, start: Day, today: Day) {
  claim @start == start and @bottles.size == old @bottles.size
  claim every i, bottle in old @bottles {
    count = bottle.fill.left + (old self).returned_by(bottle, start)
    @bottles[i].medicine == bottle.medicine and @bottles[i].fill.is_untouched(count)
  }

  claim every i, bottle in old @bottles { @bottles[i].id == bottle.id }

  // What was passed over stays closed, and nothing else is.
  claim every i, was in old @bottles {
    every at in 0..compartment_count {
      time = 4 * start + at
      is_newly_passed = was.fill.passed > old @passed and time < 4 * old @start + was.fill.passed
      (at < @bottles[i].fill.passed) == (is_newly_passed or time < was.passed_over)
    }
  }

  claim @passed == 0 and @open_id is none and @counted.size == 0
  claim @earlier_gaps == (old self).gaps_left(start, today)

  bottles = @bottles.map(bottle => {
    count = bottle.fill.left + @returned_by(bottle, start)
    passed_over = @passed_over_by(bottle)
    var fill = Fill(bottle.medicine.directions.week_from(start), count)
    fill.pass_to((passed_over - start * times_in_day).clamp(0, compartment_count))
    Bottle { ..bottle, fill, earlier_doses: @left_behind(bottle, start, today), passed_over }
  })

  self = Week { start, bottles, earlier_gaps: @gaps_left(start, today), next_id: @next_id }
}

fn Week.covers(self, day: Int) -> Bool { @start <= day < @start + calendar.days_in_week }

// A week is only a plan while it could be filled, and nothing has been done about it.
fn Week.is_in_use(self) -> Bool {
  claim if has_begun(@bottles) or @is_filled() { result }

  is_touched = has_begun(@bottles) or @has_passed_over or @counted.size > 0
  is_touched or not @bottles.any(bottle => bottle.has_lit())
}

// Once it's in use, this box takes the place of any earlier one for its own days.
fn Week.replaces(self, gap: EarlierGap) -> Bool {
  claim result == (@is_in_use() and @start <= gap.day <= @start + 6)

  @covers(gap.day) and @is_in_use()
}

// The earlier gaps for the refill list. Those from this week on will be filled with their own week,
// and are only kept in case that's skipped.
pub fn Week.gaps_to_list(self, today: Day) -> List<EarlierGap> {
  claim is_permutation(result, @earlier_gaps.filter(gap => today <= gap.day < @start))

  @earlier_gaps
    .filter(gap => today <= gap.day < @start)
    .sorted_by(gap => (gap.day, Int(gap.time_of_day)))
}

// An earlier gap's dose is only worth naming while a bottle's directions still give it.
pub fn Week.still_directs(self, gap: EarlierGap) -> Bool {
  @bottles.any(bottle => {
    dose = bottle.medicine.directions.doses_on(gap.day).at(gap.time_of_day)
    bottle.medicine.title() == gap.title and dose == gap.dose
  })
}

// The first day that an earlier box is wrong for, if a bottle's directions go from `was` to `now`.
// Any bottle's dose shows that a day has a box, since `was` may have given nothing that day.
pub fn Week.first_outdated_day(self, was: Directions, now: Directions, today: Day) -> Int? {
  @bottles
    .flat_map(bottle => bottle.earlier_doses.map(it => it.day))
    .filter(day => day >= today and was.doses_on(day) != now.doses_on(day))
    .min()
}

// Whether `gap` describes what `bottle` should put in the compartment `at`.
spec fn Week.is_gap_for(self, gap: EarlierGap, bottle: Bottle, at: Compartment) -> Bool {
  gap.title == bottle.medicine.title()
    and gap.day == @start + at / 4
    and Int(gap.time_of_day) == at % 4
    and gap.dose == bottle.fill.cells[at].dose
}

// Whether a dose is still wanted, and out of this box, once a week has begun on `start`.
spec fn Week.will_lack(self, bottle: Bottle, at: Compartment, start: Day) -> Bool {
  is_called_back = bottle.fill.cells[at].dose > 0 and @start + at / 4 >= start
  at >= bottle.fill.passed and (bottle.fill.lacks(at) or is_called_back)
}

spec fn Week.is_missing(self, gap: EarlierGap, start: Day) -> Bool {
  any bottle in @bottles {
    any at in 0..compartment_count {
      @will_lack(bottle, at, start) and @is_gap_for(gap, bottle, at)
    }
  }
}

// The doses that are still ahead and in no box, once a week has begun on `start`.
pub fn Week.gaps_left(self, start: Day, today: Day) -> List<EarlierGap> {
  // Whatever date is chosen, no dose that's due from today on is forgotten.
  claim every bottle in @bottles {
    every at in 0..compartment_count {
      if @is_in_use() and @will_lack(bottle, at, start) and today <= @start + at / 4 {
        any gap in result { @is_gap_for(gap, bottle, at) }
      }
    }
  }

  claim every gap in @earlier_gaps {
    if today <= gap.day and not @replaces(gap) { result.has(gap) }
  }

  // Nobody is told to top up a dose that's in the box, has passed, or was passed over.
  claim every gap in result {
    still_stands = @earlier_gaps.has(gap) and not @replaces(gap)
    is_made = any bottle in @bottles { bottle.gaps_made_from(start).has(gap) }
    today <= gap.day and (is_made or @is_missing(gap, start) or still_stands)
  }

  standing = @earlier_gaps.filter(gap => not @replaces(gap))
  made = @bottles.flat_map(bottle => bottle.gaps_made_from(start))
  (standing + made + @unfilled(start)).filter(gap => today <= gap.day)
}

// A week that's only a plan leaves no gaps behind.
fn Week.unfilled(self, start: Day) -> List<EarlierGap> {
  claim every gap in result { @is_missing(gap, start) }
  claim every bottle in @bottles {
    every at in 0..compartment_count {
      if @is_in_use() and @will_lack(bottle, at, start) {
        any gap in result { @is_gap_for(gap, bottle, at) }
      }
    }
  }

  if not @is_in_use() { return [] }

  var found = List<EarlierGap>()
  for at in calendar.compartments(compartment_count) {
    day = calendar.day_of(@start, at)
    for bottle in @bottles {
      cell = bottle.fill.cells[at]
      if cell.dose == 0 or at < bottle.fill.passed or (cell.is_placed and day < start) { continue }
      found.push(EarlierGap {
        title: bottle.medicine.title(),
        day,
        time_of_day: calendar.time_of(at),
        dose: cell.dose,
      })
    }
  }

  found
}
