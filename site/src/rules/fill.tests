// The doses go in the first compartments, and the rest of the week has none.
fn fill_of(doses: [Dose], count: Halves) -> Fill {
  Fill(List.filled_by(28, at => doses.get(at) else 0), count)
}

fn statuses(fill: Fill, count: Size) -> List<Status> {
  List.filled_by(count, at => fill.status(at))
}

test "a short bottle gives no part of a dose, and doesn't skip to a smaller one" {
  fill = fill_of([4, 0, 4, 1], 7)
  expect statuses(fill, 4) == [:lit, :no_dose, :short, :short]
  expect fill.shortfall() == 2
}

test "a bottle with exactly enough ends up empty" {
  var fill = fill_of([3, 1, 3], 7)
  for at in [2, 0, 1] { fill.place(at) }
  expect (fill.placed(), fill.left, fill.shortfall()) == (7, 0, 0)
}

test "placing or taking back twice moves the tablets once" {
  var fill = fill_of([3, 3], 10)
  for _ in 0..2 { fill.place(1) }
  expect fill.left == 7
  for _ in 0..2 { fill.take_back(1) }
  expect fill == fill_of([3, 3], 10)
}

test "a late refill lights only the doses that are still ahead" {
  var fill = fill_of([2, 2, 2, 2], 2)
  fill.place(0)
  fill.pass_to(2)
  expect fill.shortfall() == 4
  fill.refill(2)
  fill.take_back(0)
  expect statuses(fill, 4) == [:placed, :missed, :lit, :short]
}

type InWeek = Int where 0 <= it < 28
type SmallDose = Int where 0 <= it <= 5

test "any order of filling ends as dealing from the first dose would" (
  doses: List<SmallDose>,
  count: u8,
  taps: List<InWeek>,
) {
  var fill = fill_of(doses.map(dose => Dose(dose)), count)
  for at in taps { fill.place(at) }
  for at in fill.compartments(:lit) { fill.place(at) }

  var left = Int(count), has_run_out = false
  for cell in fill.cells {
    if cell.dose > left { has_run_out = true }
    if not has_run_out { left -= cell.dose }
    expect cell.is_placed == (cell.dose > 0 and not has_run_out)
  }

  expect fill.left == left
}

test "a recount before filling replaces the starting count" {
  var fill = fill_of([2, 2], 10)
  fill.recount(3)
  expect fill == fill_of([2, 2], 3)
}

test "a bottle that's found short takes back its latest doses for the earlier ones" {
  var before = fill_of([2, 2, 2, 2], 20)
  for at in [0, 2, 3] { before.place(at) }
  var after = copy before
  after.recount(1)
  expect statuses(after, 4) == [:placed, :lit, :placed, :short]
  expect before.emptied_by(after) == [3]
  expect (after.starting, after.corrected, after.left) == (20, -13, 3)
}

test "new directions keep what's past, and what comes before the first change" {
  var fill = fill_of([2, 2, 2, 2], 8)
  for at in 0..4 { fill.place(at) }
  fill.pass_to(1)
  fill.redirect(fill_of([1, 2, 3, 2], 0).cells.map(cell => cell.dose))
  expect statuses(fill, 4) == [:placed, :placed, :lit, :short]
  expect (fill.placed(), fill.left) == (4, 4)
}

test "new directions leave a later dose in, while the bottle covers those before it" {
  var fill = fill_of([2, 2, 2, 2], 9)
  for at in 0..4 { fill.place(at) }
  fill.redirect(fill_of([2, 3, 2, 2], 0).cells.map(cell => cell.dose))
  expect statuses(fill, 4) == [:placed, :lit, :placed, :placed] and fill.left == 3
}

test "a spilled dose is written off once, and is lit again" {
  var fill = fill_of([2, 3, 2], 10)
  for at in 0..3 { fill.place(at) }
  for _ in 0..2 { fill.spill(1) }
  expect statuses(fill, 3) == [:placed, :lit, :placed]
  expect (fill.placed(), fill.left, fill.spilled) == (4, 3, 3)
}

test "a bottle that can't replace a spilled dose takes back as few of its latest as it can" {
  var before = fill_of([2, 3, 1, 1, 1], 9)
  for at in 0..5 { before.place(at) }
  after = before.after_spill(1)
  expect statuses(after, 5) == [:placed, :lit, :placed, :short, :short]
  expect before.emptied_by(after) == [1, 3, 4] and (after.left, after.spilled) == (3, 3)
}

test "a recount after the only dose has spilled keeps the starting count and the spill" {
  var fill = fill_of([2], 10)
  fill.place(0)
  fill.spill(0)
  fill.recount(7)
  expect (fill.starting, fill.corrected, fill.spilled, fill.left) == (10, -1, 2, 7)
}
