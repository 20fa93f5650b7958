// All that the page looks after: the sitting's boxes, the boxes that are kept from before it, and
// the bottles that fill them, of which at most one is open.
import json { Json }
import ./calendar { Boundary, Compartment, Day, compartments_per_box }
import ./fill { Fill, Status, amount_placed }
import ./medicine { Medicine }
import ./old_week { WeekV1 }
import ./span { BoxCount, DatedBox, Span, Use }
import ./tablets { Count, Halves }

// The person has passed over the doses before `passed_over`, and perhaps more since the date was
// last read. That counts the times of day since 1970, so it means the same in any week.
pub data Bottle is Json { key id: Int, medicine: Medicine, fill: Fill, passed_over: Int = 0 }

pub fn Bottle.has_lit(self) -> Bool { not @fill.compartments(:lit).is_empty() }

pub fn Bottle.placed_in(self, at: Compartment) -> Halves {
  require at < @fill.cells.size
  claim result == if @fill.cells[at].is_placed { Int(@fill.cells[at].dose) } else { 0 }

  amount_placed(@fill.cells[at])
}

pub fn Bottle.compartments_in(self, box: DatedBox, wanted: Status) -> List<Compartment> {
  claim every at in 0..@fill.cells.size {
    result.has(at) == (box.has(at) and @fill.status(at) == wanted)
  }

  calendar.compartments(@fill.cells.size).filter(at => box.has(at) and @fill.status(at) == wanted)
}

pub fn Bottle.gaps_in(self, box: DatedBox) -> List<Compartment> {
  claim every at in 0..@fill.cells.size {
    result.has(at) == (box.has(at) and @fill.lacks(at) and @fill.status(at) != :lit)
  }

  @compartments_in(box, :missed) + @compartments_in(box, :short)
}

pub fn Bottle.placed_in_all(self, boxes: [DatedBox]) -> Int {
  boxes.flat_map(box => @compartments_in(box, :placed)).sum(at => @placed_in(at))
}

// How much of one bottle's medicine a compartment holds.
pub data Held is Json { id: Int, amount: Halves }

// `counted` goes by `Span.time_at`, so that a kept box keeps its counts. `has_lost_dose` says that
// changed directions or a spill have taken a dose out of the sitting.
pub type Cabinet {
  pub readonly span: Span,
  pub readonly passed: Boundary = 0,
  pub readonly bottles: List<Bottle> = [],
  pub readonly open_id: Int? = none,
  counted: Map<Int, List<Held>> = Map(),
  has_passed_over: Bool = false,
  has_lost_dose: Bool = false,
  next_id: Int = 1,
}
  claim @passed <= @span.size()
  claim every bottle in @bottles { bottle.fill.cells.size == @span.size() }
  // In every box, each coming dose is the one that its directions give for that day and time.
  claim every bottle in @bottles {
    every at in bottle.fill.passed..bottle.fill.cells.size {
      bottle.fill.cells[at].dose == @span.dose_for(bottle.medicine.directions, at)
    }
  }
  // An id names one bottle at most, and the bottle that's open is on the list.
  // allow(slow-guard): one person has a few dozen bottles at most.
  claim every later, bottle in @bottles {
    bottle.id < @next_id and every earlier in 0..later { @bottles[earlier].id != bottle.id }
  }
  claim @open_id is none or any bottle in @bottles { bottle.id == @open_id }
  // Only `place` ever ticks a dose off as in the box, and only `open` takes a cap off.
  claim every pub method except [place] { @has_no_more_placed_than(old self) }
  claim every pub method except [open] { @open_id is none or @open_id == old @open_id }
  // No count vouches for a tablet that went in after it was made.
  claim every pub method { @has_counted_nothing_placed_since(old self) }
  // Only opening an old save, by `upgrade`, can put a dose out of turn.
  claim every pub method { @has_no_more_out_of_turn_than(old self) }
  // What's written off never comes back, even in a new week. A bottle and its boxes only gain
  // tablets by the person's own count.
  claim every pub method except [add, refill, recount] { @has_no_more_tablets_than(old self) }
  claim every pub method except [spill] { @has_no_more_spilled_than(old self) }

pub Cabinet is Json {
  is_saved = true
  version = 2
  has_lost_dose as "was_redirected"
  fn upgrade(take old: WeekV1) -> Cabinet {
    span = old.span()
    before = span.size() - compartments_per_box
    var counted = Map<Int, List<Held>>()
    for at in 0..compartments_per_box {
      if old.counted.get(at) is some(held) { counted[span.time_at(before + at)] = held }
    }

    Cabinet {
      span,
      passed: if old.passed > 0 { before + old.passed } else { 0 },
      bottles: old.bottles.map(bottle => bottle.upgraded(span)),
      open_id: old.open_id,
      counted,
      has_passed_over: old.has_passed_over,
      next_id: old.next_id,
    }
  }
}

// Whether the bottle `id` has its dose in the box, for a time that's counted as by `Span.time_at`.
spec fn Cabinet.has_placed(self, id: Int, time: Int) -> Bool {
  at = time - 4 * @span.origin
  any bottle in @bottles {
    bottle.id == id and 0 <= at < bottle.fill.cells.size and bottle.fill.cells[at].is_placed
  }
}

spec fn Cabinet.has_no_more_placed_than(self, before: Cabinet) -> Bool {
  every bottle in @bottles {
    every at, cell in bottle.fill.cells {
      if cell.is_placed { before.has_placed(bottle.id, 4 * @span.origin + at) }
    }
  }
}

spec fn Cabinet.has_counted_nothing_placed_since(self, before: Cabinet) -> Bool {
  every bottle in @bottles {
    every at, cell in bottle.fill.cells {
      if cell.is_placed and @is_counted(at) { before.has_placed(bottle.id, 4 * @span.origin + at) }
    }
  }
}

// Whether each dose that's out of turn already was, for the same bottle, day and time.
spec fn Cabinet.has_no_more_out_of_turn_than(self, before: Cabinet) -> Bool {
  every bottle in @bottles {
    every at, cell in bottle.fill.cells {
      if cell.is_out_of_turn {
        was_at = at + 4 * (@span.origin - before.span.origin)
        any was in before.bottles { was.id == bottle.id and was.fill.cells.get(was_at) == cell }
      }
    }
  }
}

spec fn Cabinet.has_no_more_tablets_than(self, before: Cabinet) -> Bool {
  every bottle in @bottles {
    any was in before.bottles {
      was.id == bottle.id
        and bottle.fill.placed() + bottle.fill.left <= was.fill.placed() + was.fill.left
    }
  }
}

spec fn Cabinet.has_no_more_spilled_than(self, before: Cabinet) -> Bool {
  every bottle in @bottles {
    bottle.fill.spilled == 0 or any was in before.bottles {
      was.id == bottle.id and was.fill.spilled == bottle.fill.spilled
    }
  }
}

// Whether the boxes, the date and the counts are all as they were.
spec fn Cabinet.has_same_boxes_as(self, before: Cabinet) -> Bool {
  identical(@span, before.span) and @passed == before.passed and identical(@counted, before.counted)
}

// Whether nothing has changed but the fill of the bottle `id`.
spec fn Cabinet.differs_only_in_fill(self, before: Cabinet, id: Int) -> Bool {
  @has_same_boxes_as(before)
    and @open_id == before.open_id
    and @bottles.size == before.bottles.size
    and every i, was in before.bottles {
      identical(
        @bottles[i],
        if was.id == id { Bottle { ..was, fill: @bottles[i].fill } } else { was },
      )
    }
}

pub fn Cabinet.new(start: Day, box_count: BoxCount = 1) -> Cabinet {
  claim result.bottles.is_empty() and result.span.box_count == box_count

  Cabinet { span: Span(start).resized(box_count) }
}

// Another tab may have removed a bottle, so a change to one that's gone does nothing.
fn Cabinet.position(self, id: Int) -> Size? { @bottles.find_where(bottle => bottle.id == id) }

pub fn Cabinet.bottle(self, id: Int) -> Bottle? {
  claim every bottle in @bottles {
    if bottle.id == id { identical(result, some(bottle)) }
  }

  claim (result is none) == every bottle in @bottles { bottle.id != id }

  @bottles[try @position(id)]
}

pub fn Cabinet.open_bottle(self) -> Bottle? { @bottle(try @open_id) }

// A label that's entered twice would double its doses. Case and spaces don't make a title
// different.
pub fn Cabinet.has_twin(self, medicine: Medicine, own_id: Int?) -> Bool {
  @bottles.any(
    bottle => bottle.id != own_id and bottle.medicine.title_key() == medicine.title_key()
  )
}

pub fn Cabinet.is_over(self) -> Bool { @passed == @span.size() }

// Whether the device has given a later date than `today`. Only today's doses can be passed over, so
// a later one shows that too.
pub fn Cabinet.has_date_gone_back(self, today: Day) -> Bool {
  claim result == any at in 0..@span.size() {
    day = @span.origin + at / 4
    (day >= today and at < @passed)
      or (day > today and any bottle in @bottles { at < bottle.fill.passed })
  }

  @passed > @span.boundary_before(today)
    or @bottles.any(
      bottle => bottle.fill.passed > @span.boundary_at((today + 1) * calendar.times_in_day)
    )
}

// The kept boxes, and then the sitting's. Each but the last is put away once it's over, and comes
// out again if the date goes back.
pub fn Cabinet.boxes_on(self, today: Int) -> List<DatedBox> {
  claim result.last() == @span.sitting().last()

  // No coming dose or gap is in a box that can't be looked at.
  claim every at in 0..@span.size() {
    if (at >= @passed or @span.day_of(at) >= today) and @span.has_box(@span.day_of(at)) {
      any box in result { box.has(at) }
    }
  }

  first_day = min(min(@span.day_of(@passed), today), @span.end() - 1)
  (@span.kept_boxes() + @span.sitting()).filter(box => box.last_day >= first_day)
}

// The same, by the latest date that the cabinet has seen.
pub fn Cabinet.boxes(self) -> List<DatedBox> { @boxes_on(@span.day_of(@passed)) }

// The first of the sitting's boxes that hasn't been put away.
pub fn Cabinet.chosen_box(self) -> DatedBox {
  @boxes().first_where(box => box.first_day >= @span.start) else panic("the last box is gone")
}

// The box for a dose that's still to come.
pub fn Cabinet.box_for(self, at: Compartment) -> DatedBox {
  @boxes().first_where(box => box.has(at)) else panic("a coming dose has no box")
}

// Whether the bottle's next dose adds to a box that it has been used for, or to a compartment that
// has been counted. Anything else is a first filling.
pub fn Cabinet.is_top_up(self, bottle: Bottle) -> Bool {
  at = bottle.fill.compartments(:lit).first() else return false
  bottle.placed_in_all([@box_for(at)]) > 0 or @is_counted(at)
}

// Whether any bottle has a dose with this status in `box`.
pub fn Cabinet.has_in(self, box: DatedBox, wanted: Status) -> Bool {
  claim result == any bottle in @bottles {
    any at in 0..@span.size() { box.has(at) and bottle.fill.status(at) == wanted }
  }

  @bottles.any(bottle => not bottle.compartments_in(box, wanted).is_empty())
}

// The same for the whole sitting, with any of its boxes that have been put away.
pub fn Cabinet.sitting_has(self, wanted: Status) -> Bool {
  claim result == any bottle in @bottles {
    any at in 0..@span.size() {
      @span.origin + at / 4 >= @span.start and bottle.fill.status(at) == wanted
    }
  }

  @span.sitting().any(box => @has_in(box, wanted))
}

// Whether everything that can go in `box` is in, and the last bottle is closed.
pub fn Cabinet.is_filled(self, box: DatedBox) -> Bool {
  claim result
    == (@open_id is none and every bottle in @bottles {
      every at in 0..@span.size() { not box.has(at) or bottle.fill.status(at) != :lit }
    })

  // A box that's called filled, with no gaps, isn't missing any dose.
  claim every bottle in @bottles {
    every at in 0..@span.size() {
      if result and box.has(at) and bottle.fill.lacks(at) { bottle.gaps_in(box).has(at) }
    }
  }

  @open_id is none and not @has_in(box, :lit)
}

// Closes the days before `today`, so that none of their doses is lit again.
pub fn Cabinet.catch_up(edit self, today: Day) {
  claim every bottle in @bottles {
    every at in 0..@span.size() {
      if @span.day_of(at) < today { bottle.fill.status(at) != :lit }
    }
  }

  // It closes nothing from today on, and changes nothing else.
  claim identical(@span, old @span) and identical(@counted, old @counted)
  claim @open_id == old @open_id
  claim @bottles.size == old @bottles.size
  claim every at in 0..@span.size() {
    (at < @passed) == (at < old @passed or @span.day_of(at) < today)
  }

  claim every i, was in old @bottles {
    fill = @bottles[i].fill
    @bottles[i] == Bottle { ..was, fill, passed_over: (old self).passed_over_by(was) }
      and fill.passed == max(was.fill.passed, @passed)
      and fill.cells == was.fill.cells
      and fill.left == was.fill.left
  }

  // The date may be wrong, so what was passed over is noted before the date can cover it.
  @bottles = @bottles.map(bottle => Bottle { ..bottle, passed_over: @passed_over_by(bottle) })
  @passed = max(@passed, @span.boundary_before(today))
  for edit bottle in @bottles { bottle.fill.pass_to(@passed) }
}

pub fn Cabinet.add(edit self, medicine: Medicine, count: Count) {
  claim @has_same_boxes_as(old self) and @open_id == old @open_id
  claim @bottles.size == old @bottles.size + 1
  claim every i, was in old @bottles { identical(@bottles[i], was) }
  claim @bottles.last() is some(added)
    and added.medicine == medicine
    and added.fill.is_untouched(count)
    and added.fill.passed == @passed

  var fill = Fill(@span.doses(medicine.directions), count)
  fill.pass_to(@passed)
  @bottles.push(Bottle { id: @next_id, medicine, fill })
  @next_id += 1
}

pub fn Cabinet.revise(edit self, id: Int, medicine: Medicine) {
  claim @has_same_boxes_as(old self) and @open_id == old @open_id
  claim @bottles.size == old @bottles.size
  claim every i, was in old @bottles {
    if was.id == id {
      fill = was.fill.redirected(@span.doses(medicine.directions))
      @bottles[i] == Bottle { ..was, medicine, fill }
    } else {
      identical(@bottles[i], was)
    }
  }

  // A sitting that this empties isn't mistaken for a plan.
  claim if (old self).sitting_has(:placed) { @use() == :touched }

  edit bottle = @bottles[@position(id) else return]
  before = copy bottle.fill
  bottle.fill.redirect(@span.doses(medicine.directions))
  bottle.medicine = medicine
  if takes_from_sitting(@span, before, bottle.fill) { @has_lost_dose = true }
}

fn takes_from_sitting(span: Span, before: Fill, after: Fill) -> Bool {
  require after.cells.size == before.cells.size

  before.emptied_by(after).any(at => span.day_of(at) >= span.start)
}

pub fn Cabinet.remove(edit self, id: Int) {
  claim @has_same_boxes_as(old self)
  claim identical(@bottles, (old @bottles).filter(bottle => bottle.id != id))
  claim old @open_id == id or @open_id == old @open_id

  @close(id)
  @bottles.retain(bottle => bottle.id != id)
}

pub fn Cabinet.open(edit self, id: Int) {
  claim if old @open_id is not none { identical(self, old self) }
  claim if old @open_id is none and @bottles.any(bottle => bottle.id == id) { @open_id == id }
  claim @has_same_boxes_as(old self) and identical(@bottles, old @bottles)

  if @open_id is none and @position(id) is not none { @open_id = id }
}

pub fn Cabinet.close(edit self, id: Int) {
  claim if old @open_id == id { @open_id is none } else { @open_id == old @open_id }
  claim @has_same_boxes_as(old self) and identical(@bottles, old @bottles)

  if @open_id == id { @open_id = none }
}

pub fn Cabinet.place(edit self, id: Int, at: Compartment) {
  require at < @span.size()

  // Tablets only come out of the bottle that's open.
  claim @bottles.size == old @bottles.size
  claim every i, bottle in old @bottles { bottle.id == @open_id or identical(@bottles[i], bottle) }
  claim @differs_only_in_fill(Cabinet { ..old self, counted: @counted }, id)
  claim every other: Int {
    other == @span.time_at(at) or @counted.get(other) == (old @counted).get(other)
  }

  claim every i, was in old @bottles {
    if was.id == id and @open_id == id and was.fill.status(at) == :lit {
      fill = @bottles[i].fill
      fill.status(at) == :placed
        and fill.left == was.fill.left - was.fill.cells[at].dose
        and fill.differs_only_at(was.fill, at)
    } else {
      identical(@bottles[i], was)
    }
  }

  index = @position(id) else return
  if @open_id != id or @bottles[index].fill.status(at) != :lit { return }
  @bottles[index].fill.place(at)
  _ = @counted.swap_remove(@span.time_at(at))
}

pub fn Cabinet.take_back(edit self, id: Int, at: Compartment) {
  require at < @span.size()

  // Tablets only go back into the bottle that's open.
  claim @open_id == id or identical(self, old self)
  claim @differs_only_in_fill(old self, id)
  claim every i, was in old @bottles {
    if was.id == id
        and @open_id == id
        and was.fill.status(at) == :placed
        and at >= was.fill.passed {
      fill = @bottles[i].fill
      fill.is_waiting_again(was.fill, at)
        and fill.left == was.fill.left + was.fill.cells[at].dose
        and fill.differs_only_at(was.fill, at)
    } else {
      identical(@bottles[i], was)
    }
  }

  if @open_id == id { @bottles[@position(id) else return].fill.take_back(at) }
}

// The page knows the date, but only the person knows which of today's doses are behind them.
pub fn Cabinet.pass_over(edit self, id: Int, at: Compartment) {
  require at < @span.size()
  claim @differs_only_in_fill(old self, id)
  claim every i, was in old @bottles {
    fill = @bottles[i].fill
    if was.id == id {
      fill.passed == max(was.fill.passed, at + 1)
        and fill.cells == was.fill.cells
        and fill.left == was.fill.left
    }
  }

  @bottles[@position(id) else return].fill.pass_to(at + 1)
  if @span.day_of(at) >= @span.start { @has_passed_over = true }
}

pub fn Cabinet.recount(edit self, id: Int, counted: Count) {
  claim @differs_only_in_fill(old self, id)
  claim every i, was in old @bottles {
    if was.id == id { @bottles[i].fill == was.fill.recounted(counted) }
  }

  @bottles[@position(id) else return].fill.recount(counted)
}

pub fn Cabinet.refill(edit self, id: Int, added: Count) {
  claim @differs_only_in_fill(old self, id)
  claim every i, was in old @bottles {
    fill = @bottles[i].fill
    if was.id == id {
      fill.left == was.fill.left + added and fill.cells == was.fill.cells
    }
  }

  @bottles[@position(id) else return].fill.refill(added)
}

fn Cabinet.held_in(self, at: Compartment) -> List<Held> {
  require at < @span.size()
  claim every bottle in @bottles {
    cell = bottle.fill.cells[at]
    if cell.is_placed and cell.dose > 0 { result.has(Held { id: bottle.id, amount: cell.dose }) }
  }

  claim every held in result {
    any bottle in @bottles {
      cell = bottle.fill.cells[at]
      bottle.id == held.id and cell.is_placed and cell.dose == held.amount
    }
  }

  @bottles
    .map(bottle => Held { id: bottle.id, amount: bottle.placed_in(at) })
    .filter(it => it.amount > 0)
}

// A count only stands while the compartment holds just what it held then.
pub fn Cabinet.is_counted(self, at: Compartment) -> Bool {
  require at < @span.size()

  @counted.get(@span.time_at(at)) == @held_in(at)
}

pub fn Cabinet.needs_count(self, at: Compartment) -> Bool {
  require at < @span.size()

  at >= @passed and not @is_counted(at)
}

pub fn Cabinet.mark_counted(edit self, at: Compartment) {
  require at < @span.size()
  claim not @needs_count(at) and identical(@bottles, old @bottles)
  claim every other: Int {
    other == @span.time_at(at) or @counted.get(other) == (old @counted).get(other)
  }

  @counted[@span.time_at(at)] = @held_in(at)
}

// If a dose goes into a counted compartment or comes out of it, it has to be counted again.
pub proof fn a_change_needs_a_new_count(
  before: Cabinet,
  after: Cabinet,
  i: Size,
  j: Size,
  at: Compartment,
) {
  require identical(before.span, after.span) and at < before.span.size()
  require identical(before.counted, after.counted) and before.is_counted(at) and at >= after.passed
  require i < before.bottles.size and j < after.bottles.size
  require before.bottles[i].id == after.bottles[j].id
  claim if before.bottles[i].placed_in(at) != after.bottles[j].placed_in(at) {
    after.needs_count(at)
  }
}

// Passing over one bottle's dose says that its time has passed, and that goes for every bottle.
pub fn Cabinet.can_spill(self, at: Compartment) -> Bool {
  require at < @span.size()
  claim result
    == (at >= @passed
      and (every bottle in @bottles { at >= bottle.fill.passed })
      and any bottle in @bottles {
        bottle.fill.cells[at].is_placed and bottle.fill.cells[at].dose > 0
      })

  at >= @passed
    and @bottles.all(bottle => at >= bottle.fill.passed)
    and @bottles.any(bottle => bottle.placed_in(at) > 0)
}

// Writes off all that's in one compartment.
pub fn Cabinet.spill(edit self, at: Compartment) {
  require at < @span.size()
  claim (old self).can_spill(at) or identical(self, old self)
  claim identical(@span, old @span) and @passed == old @passed and @open_id == old @open_id
  claim @bottles.size == old @bottles.size
  claim every other: Int {
    other == @span.time_at(at) or @counted.get(other) == (old @counted).get(other)
  }

  claim if (old self).can_spill(at) {
    @needs_count(at) and every i, was in old @bottles {
      @bottles[i] == Bottle { ..was, fill: was.fill.after_spill(at) }
    }
  }

  // Each bottle loses just what it had there, from the books for good.
  claim every i, was in old @bottles {
    fill = @bottles[i].fill
    if (old self).can_spill(at) {
      @bottles[i].placed_in(at) == 0
        and fill.spilled == was.fill.spilled + was.placed_in(at)
        and fill.placed() + fill.left == was.fill.placed() + was.fill.left - was.placed_in(at)
    }
  }

  // A sitting that this empties isn't mistaken for a plan, which would hide its gaps.
  claim if (old self).sitting_has(:placed) { @use() == :touched }

  if not @can_spill(at) { return }
  if @bottles.any(bottle => takes_from_sitting(@span, bottle.fill, bottle.fill.after_spill(at))) {
    @has_lost_dose = true
  }

  @bottles = @bottles.map(bottle => Bottle { ..bottle, fill: bottle.fill.after_spill(at) })
  _ = @counted.swap_remove(@span.time_at(at))
}

// A box can't be dropped once its first day has come, and a sitting that's over can't change.
pub fn Cabinet.can_have(self, box_count: BoxCount) -> Bool {
  spec first_dropped = 4 * (@span.start + 7 * box_count - @span.origin)
  claim result
    == (@passed < @span.size()
      and @passed < first_dropped
      and every bottle in @bottles { bottle.fill.passed <= first_dropped })

  size = @span.resized(box_count).size()
  not @is_over() and @passed < size and @bottles.all(bottle => bottle.fill.passed <= size)
}

fn Bottle.resized(self, next: Span) -> Bottle {
  require @fill.passed <= next.size()

  var fill = @fill.resized(next.doses(@medicine.directions))
  fill.pass_to(next.boundary_at(@passed_over))
  Bottle { ..self, fill }
}

// Adds empty boxes to the sitting, or drops its last ones and takes their tablets back.
pub fn Cabinet.set_box_count(edit self, box_count: BoxCount) {
  claim if (old self).can_have(box_count) {
    identical(@span, (old @span).resized(box_count))
  } else {
    identical(self, old self)
  }

  claim @passed == old @passed and @open_id == old @open_id and @bottles.size == old @bottles.size

  // No tablet appears or goes missing, none moves in a box that stays, and a new box is empty.
  claim every i, was in old @bottles {
    fill = @bottles[i].fill
    @bottles[i] == Bottle { ..was, fill }
      and fill.placed() + fill.left == was.fill.placed() + was.fill.left
      and every at, cell in fill.cells {
        if at < was.fill.cells.size { cell == was.fill.cells[at] } else { not cell.is_placed }
      }
  }

  // The boxes that stay keep their counts, and those that are dropped lose theirs.
  claim every at in 0..max(@span.size(), (old @span).size()) {
    time = 4 * @span.origin + at
    @counted.get(time) == if at < @span.size() { (old @counted).get(time) } else { none }
  }

  if not @can_have(box_count) { return }
  span = @span.resized(box_count)
  var counted = copy @counted
  counted.retain((time, _) => time < span.time_at(span.size()))
  self = Cabinet { ..self, span, bottles: @bottles.map(bottle => bottle.resized(span)), counted }
}

// Whether the person has passed over this bottle's dose for `time` or later, whatever the date
// says.
spec fn Cabinet.is_passed_over(self, bottle: Bottle, time: Int) -> Bool {
  time < bottle.passed_over
    or (bottle.fill.passed > @passed and time < 4 * @span.origin + bottle.fill.passed)
}

// Whether a week that begins on `start` calls back the bottle's dose for `time`. One up to a dose
// that was passed over stays, unless the new sitting ends too soon to hold it.
spec fn Cabinet.calls_back(self, bottle: Bottle, time: Int, start: Day) -> Bool {
  time >= 4 * start
    and not (@is_passed_over(bottle, time) and time < 4 * (start + 7 * @span.box_count))
}

// Tablets that were placed for `start` or later go back in their bottle when a week begins then,
// whichever box they're in, since those days are about to be filled again.
pub fn Cabinet.returned_by(self, bottle: Bottle, start: Day) -> Halves {
  require bottle.fill.cells.size == @span.size()
  claim result == range_list(0, bottle.fill.cells.size).sum(at => {
    is_wanted = @calls_back(bottle, 4 * @span.origin + at, start)
    if is_wanted and bottle.fill.cells.get(at) is some(cell) and cell.is_placed {
      Int(cell.dose)
    } else {
      0
    }
  })

  bottle.fill.placed_from(@first_returned(bottle, start))
}

// Where those tablets begin. They include any whose day the date has closed, since a week never
// starts before today, and so that date may have been wrong.
pub fn Cabinet.first_returned(self, bottle: Bottle, start: Day) -> Boundary {
  end = (start + calendar.days_in_week * @span.box_count) * calendar.times_in_day
  max(@span.boundary_before(start), @span.boundary_at(min(@passed_over_by(bottle), end)))
}

// The bottle's `passed_over`, with anything that has been passed over since that was noted.
fn Cabinet.passed_over_by(self, bottle: Bottle) -> Int {
  if bottle.fill.passed <= @passed { return bottle.passed_over }
  max(bottle.passed_over, @span.time_at(bottle.fill.passed))
}

// What's done in a kept box doesn't make the sitting any more than a plan.
fn Cabinet.use(self) -> Use {
  claim if @sitting_has(:placed) { result == :touched }
  claim if @sitting_has(:short) and not @sitting_has(:lit) { result != :plan }
  claim if result == :waiting { not @sitting_has(:lit) }

  is_counted = @counted.any((time, _) => time >= @span.start * calendar.times_in_day)
  if @sitting_has(:placed) or @has_passed_over or @has_lost_dose or is_counted { return :touched }
  if @sitting_has(:short) and not @sitting_has(:lit) { :waiting } else { :plan }
}

// The compartments that stay just as they are, as the first ones of the span `next`.
fn Cabinet.staying(self, next: Span) -> (Boundary, Boundary) {
  end = if @use() == :plan { min(@span.start, next.start) } else { next.start }
  (@span.boundary_before(min(next.origin, end)), @span.boundary_before(end))
}

fn Cabinet.carried_over(self, bottle: Bottle, next: Span) -> Bottle {
  require bottle.fill.cells.size == @span.size()
  claim result.fill.placed() + result.fill.left <= bottle.fill.placed() + bottle.fill.left

  (from, to) = @staying(next)
  doses = next.doses(bottle.medicine.directions)
  count = bottle.fill.left + @returned_by(bottle, next.start)
  var fill = bottle.fill.carried_over(from, to, doses[to - from..], count)
  passed_over = @passed_over_by(bottle)
  fill.pass_to(next.boundary_at(passed_over))

  // What went in before a dose that was passed over isn't called back, so it's still in.
  first = @span.boundary_before(next.start)
  history = bottle.fill.cells[first..@first_returned(bottle, next.start)]
  prove history.sum(amount_placed) + @returned_by(bottle, next.start)
    == bottle.fill.placed_from(first)
  prove bottle.fill.placed_from(first) <= bottle.fill.placed_from(to)
  Bottle {
    ..bottle,
    fill: fill.with_history(next.boundary_at(@span.time_at(first)), history),
    passed_over,
  }
}

// The boxes and the bottles that `move_to` leaves, for saying so before it's done.
pub fn Cabinet.preview(self, start: Day, today: Day) -> (Span, List<Bottle>) {
  next = @span.moved_to(start, today, @use())
  (next, @bottles.map(bottle => @carried_over(bottle, next)))
}

// Begins a sitting on `start`, with the same bottles and as many empty boxes.
pub fn Cabinet.move_to(edit self, start: Day, today: Day) {
  claim identical(@span, (old @span).moved_to(start, today, (old self).use()))
  claim @open_id is none and @bottles.size == old @bottles.size
  claim every i, was in old @bottles {
    @bottles[i].id == was.id
      and @bottles[i].medicine == was.medicine
      and @bottles[i].fill.left == was.fill.left + (old self).returned_by(was, start)
      and @bottles[i].fill.refilled == 0
      and @bottles[i].fill.corrected == 0
      and @bottles[i].fill.spilled == 0
  }

  claim @passed == 0 or 4 * @span.origin + @passed <= 4 * old @span.origin + old @passed

  // The new boxes are open and uncounted, and hold nothing that's been called back.
  claim every at in @span.boundary_before(start)..@span.size() {
    @needs_count(at) and every i, was in old @bottles {
      not @bottles[i].fill.cells[at].is_placed
        or not (old self).calls_back(was, 4 * @span.origin + at, start)
    }
  }

  // Each dose in a box, from today on, is called back or is still in the same compartment.
  claim every i, was in old @bottles {
    every at, cell in was.fill.cells {
      time = 4 * old @span.origin + at
      if amount_placed(cell) > 0
          and (old @span).has_box(old @span.origin + at / 4)
          and time >= 4 * today
          and not (old self).calls_back(was, time, start) {
        @bottles[i].fill.cells.get(at + 4 * (old @span.origin - @span.origin)) == cell
      }
    }
  }

  // What was passed over stays closed, and nothing else in the new boxes is.
  claim every i, was in old @bottles {
    every at in 0..@span.size() {
      time = 4 * @span.origin + at
      was_closed = time < 4 * old @span.origin + was.fill.passed
      if (was_closed and was.fill.passed > old @passed) or time < was.passed_over {
        at < @bottles[i].fill.passed
      } else {
        at >= @bottles[i].fill.passed or (was_closed and time < 4 * start)
      }
    }
  }

  (span, bottles) = @preview(start, today)
  (from, to) = @staying(span)
  var counted = copy @counted
  counted.retain((time, _) => span.time_at(0) <= time < span.time_at(to - from))
  self = Cabinet {
    span,
    passed: (@passed - from).clamp(0, to - from),
    bottles,
    counted,
    next_id: @next_id,
  }
}
