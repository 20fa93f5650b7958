import ./fixtures { demoxin, example_cabinet, fictatin, filled_cabinet, samplamine, sunday }
import ./refills
import ./directions

test "the example week uses what its labels add up to" {
  cabinet = filled_cabinet()
  expect cabinet.is_filled(cabinet.chosen_box())
  expect cabinet.bottles.map(bottle => bottle.fill.placed()) == [28, 11, 30, 8]
  expect cabinet.bottles.map(bottle => bottle.fill.left) == [52, 5, 10, 0]
}

test "a second bottle can't be opened or used until the first is closed" {
  var cabinet = example_cabinet()
  cabinet.open(demoxin)
  before = copy cabinet
  cabinet.open(samplamine)
  cabinet.place(samplamine, 0)
  cabinet.close(samplamine)
  expect cabinet == before
}

test "a dose only goes back into the bottle that's open" {
  var cabinet = filled_cabinet()
  if each(false, true) { cabinet.open(demoxin) }
  before = copy cabinet
  cabinet.take_back(samplamine, 2)
  expect cabinet == before

  cabinet.close(demoxin)
  cabinet.open(samplamine)
  cabinet.take_back(samplamine, 2)
  expect cabinet.bottles.map(bottle => bottle.fill.left) == [54, 5, 10, 0]
}

test "removing the open bottle frees the counter, and later changes to it do nothing" {
  var cabinet = example_cabinet()
  cabinet.open(demoxin)
  cabinet.remove(demoxin)
  before = copy cabinet
  cabinet.open(demoxin)
  cabinet.refill(demoxin, 2)
  expect cabinet == before and cabinet.open_id is none and cabinet.bottles.size == 3
}

test "a pasted label is a twin of one that looks the same" {
  var cabinet = example_cabinet()
  typed = Medicine { ..cabinet.bottles[0].medicine, name: "Café", strength: "5 mg" }
  cabinet.add(typed, 2)
  pasted = Medicine {
    ..typed,
    name: each("CAFÉ", "Cafe\u{301}", "Ca\u{ad}fé"),
    strength: each("5mg", "5\u{a0}mg", "5\u{202f}mg"),
  }

  expect cabinet.has_twin(pasted, none) and cabinet.has_twin(pasted, samplamine)
  expect not cabinet.has_twin(pasted, cabinet.bottles[4].id)
}

test "a bottle that's added in midweek starts from today" {
  var cabinet = Cabinet(sunday)
  cabinet.catch_up(sunday + 5)
  cabinet.add(example_cabinet().bottles[3].medicine, 20)
  expect cabinet.bottles[0].fill.compartments(:lit) == [23, 27]
}

test "a dose that's passed over leaves its tablets for the next one" {
  var cabinet = example_cabinet()
  cabinet.pass_over(fictatin, 3)
  expect cabinet.bottles[3].fill.compartments(:missed) == [3]
  expect cabinet.bottles[3].fill.compartments(:lit) == [7, 11, 15, 19]
}

// The coming doses that the kept boxes lack. Gives "6 bedtime: 2 of Fictatin 20 mg", in days after
// the example's Sunday and in halves.
fn lacking(cabinet: Cabinet) -> List<Text> {
  var found = List<Text>()
  for at in 0..cabinet.span.size() - 28 {
    for bottle in cabinet.bottles.filter(it => it.fill.status(at) is :lit | :short) {
      when = "{cabinet.span.day_of(at) - sunday} {calendar.time_of(at).name}"
      found.push("{when}: {bottle.fill.cells[at].dose} of {bottle.medicine.title()}")
    }
  }

  found
}

test "a dose that was lit but never placed is still wanted once the next week is started" {
  var cabinet = filled_cabinet()
  cabinet.open(demoxin)
  cabinet.take_back(demoxin, 22)
  cabinet.refill(fictatin, 2)
  cabinet.move_to(sunday + 7, sunday)
  expect lacking(cabinet) == [
    "4 bedtime: 2 of Fictatin 20 mg",
    "5 evening: 1 of Demoxin 5 mg",
    "5 bedtime: 2 of Fictatin 20 mg",
    "6 bedtime: 2 of Fictatin 20 mg",
  ]
}

test "today's gap is kept when the next week is started, and yesterday's isn't" {
  var cabinet = filled_cabinet()
  cabinet.catch_up(sunday + 5)
  for start in [sunday + 7, sunday + 8] {
    cabinet.move_to(start, sunday + 5)
    expect lacking(cabinet) == ["5 bedtime: 2 of Fictatin 20 mg", "6 bedtime: 2 of Fictatin 20 mg"]
  }
}

test "a kept box's gaps outlast a week that's chosen and never filled" {
  var cabinet = filled_cabinet()
  today = sunday - 6
  cabinet.move_to(sunday + 7, today)
  gaps = lacking(cabinet)
  expect gaps.size == 3

  // Each of these weeks lists just the gaps that come before it.
  (start, listed, called_back) =
    each((-6, 0, 32), (-3, 0, 32), (-2, 0, 32), (0, 0, 32), (4, 0, 12), (5, 1, 8))
  cabinet.move_to(sunday + start, today)
  expect lacking(cabinet).size == listed
  cabinet.move_to(sunday + 7, today)
  expect lacking(cabinet).filter(gap => gaps.has(gap)) == gaps
  expect lacking(cabinet).size == 3 + called_back
}

test "a day that's filled afresh has only its new box's gaps" {
  var cabinet = filled_cabinet()
  for start in [sunday + 7, sunday + 5] { cabinet.move_to(start, sunday) }
  cabinet.refill(fictatin, 2)
  for id in samplamine..=fictatin { fixtures.fill_from(edit cabinet, id) }
  cabinet.move_to(sunday + 7, sunday)
  expect lacking(cabinet) == ["5 bedtime: 2 of Fictatin 20 mg", "6 bedtime: 2 of Fictatin 20 mg"]
}

test "a week that was never begun leaves no gaps behind" {
  var cabinet = example_cabinet()
  cabinet.move_to(sunday + 7, sunday)
  expect lacking(cabinet).is_empty()
}

test "a box that was counted empty keeps its gaps, though their refill has come" {
  var cabinet = Cabinet(sunday)
  cabinet.add(example_cabinet().bottles[3].medicine, 0)
  cabinet.mark_counted(3)
  cabinet.refill(1, 2)
  cabinet.move_to(sunday + 7, sunday)
  expect lacking(cabinet).size == 7
}

test "a saved cabinet reads back, unless its counts or its doses have been tampered with" {
  cabinet = filled_cabinet()
  text = json.encode(cabinet)
  expect json.try_decode<Cabinet>(text) == cabinet
  expect json.try_decode<Cabinet>(text.replace(`"left":52`, `"left":53`)) is none
  expect json.try_decode<Cabinet>(text.replace(`"bedtime":2`, `"bedtime":4`)) is none
}

type Id = Int where 1 <= it <= 4
type InWeek = Int where 0 <= it < 28
type Few = Int where 0 <= it <= 12

type Move =
  | tap(Id, InWeek)
  | undo(Id, InWeek)
  | fill_all(Id)
  | pass_over(Id, InWeek)
  | recount(Id, Few)
  | refill(Id, Few)
  | relabel(Id, Id)
  | count(InWeek)
  | next_day
  | new_week(Few)

fn make_move(edit cabinet: Cabinet, edit today: Day, move: Move) {
  match move {
    :tap(id, at) | :undo(id, at) => {
      cabinet.open(id)
      if move is :tap(_, _) { cabinet.place(id, at) } else { cabinet.take_back(id, at) }
      cabinet.close(id)
    }
    :fill_all(id) => fixtures.fill_from(edit cabinet, id)
    :pass_over(id, at) => cabinet.pass_over(id, at)
    :recount(id, counted) => cabinet.recount(id, counted)
    :refill(id, added) => cabinet.refill(id, added)
    :relabel(id, source) => cabinet.revise(id, example_cabinet().bottles[source - 1].medicine)
    :count(at) => cabinet.mark_counted(at)
    :next_day => today += 1
    :new_week(ahead) => cabinet.move_to(today + ahead, today)
  }

  cabinet.catch_up(today)
}

test "after any moves, the cabinet reads back as saved and every short bottle is listed" (
  moves: List<Move>,
) {
  var cabinet = example_cabinet(), today: Day = sunday
  for move in moves { make_move(edit cabinet, edit today, move) }
  expect json.try_decode<Cabinet>(json.encode(cabinet)) == cabinet

  listed = refills.needs(cabinet.bottles, cabinet.span).filter(need => need.for_boxes > 0)
  short = cabinet.bottles.filter(bottle => not bottle.fill.compartments(:short).is_empty())
  expect listed.map(need => need.bottle.id).sorted() == short.map(bottle => bottle.id)
}

test "a dose that was passed over stays closed, though a wrong date has covered it since" {
  var cabinet = example_cabinet()
  cabinet.pass_over(fictatin, 3)
  cabinet.catch_up(sunday + 30)
  cabinet.move_to(sunday, sunday)
  expect cabinet.bottles[3].fill.compartments(:missed) == [3]
    and not cabinet.has_date_gone_back(sunday)
  expect cabinet.has_date_gone_back(sunday - 1)
}

test "a dose that went in before one that was passed over outlasts new directions and a wrong date" {
  var cabinet = filled_cabinet()
  cabinet.open(samplamine)
  cabinet.take_back(samplamine, 2)
  cabinet.pass_over(samplamine, 2)
  cabinet.revise(samplamine, fixtures.daily("A", directions.DayDoses { morning: 1, evening: 1 }))
  cabinet.catch_up(sunday + each(0, 30))
  for start in [0, 1, 0, 14, 0] { cabinet.move_to(sunday + start, sunday) }
  fill = cabinet.bottles[0].fill
  expect fill.compartments(:placed) == [0] and fill.compartments(:missed) == [2]
  expect (fill.starting, fill.placed(), fill.left) == (80, 2, 78)
}

test "days that have passed aren't counted, since their tablets are gone" {
  var cabinet = filled_cabinet()
  cabinet.catch_up(sunday + 6)
  expect calendar.compartments(28).filter(at => cabinet.needs_count(at)) == [24, 25, 26, 27]
}

test "a week that begins inside two filled boxes calls back just its own days and later" {
  var cabinet = Cabinet(sunday)
  cabinet.add(fixtures.daily("A", directions.DayDoses { evening: 2 }), 2 * 30)
  for start in [sunday + 7, sunday + 14] {
    fixtures.fill_from(edit cabinet, 1)
    cabinet.move_to(start, sunday - 6)
  }

  expect cabinet.bottles[0].fill.left == 2 * 16
  expect cabinet.returned_by(cabinet.bottles[0], sunday + 5) == 2 * 9
  cabinet.move_to(sunday + 5, sunday - 6)
  expect cabinet.bottles[0].fill.left == 2 * 25
}

fn filled_sitting(box_count: BoxCount) -> Cabinet {
  var cabinet = Cabinet(sunday)
  cabinet.add(fixtures.daily("A", directions.DayDoses { evening: 2 }), 2 * 30)
  cabinet.set_box_count(box_count)
  fixtures.fill_from(edit cabinet, 1)
  cabinet
}

test "a box that's dropped and added again is empty, and has to be counted afresh" {
  var cabinet = filled_sitting(2)
  for at in 0..56 { cabinet.mark_counted(at) }
  for box_count in [1, 2] { cabinet.set_box_count(box_count) }
  expect cabinet.bottles[0].fill.left == 2 * 23 and cabinet.bottles[0].fill.placed() == 2 * 7
  expect calendar.compartments(56).all(at => cabinet.needs_count(at) == (at >= 28))
}

test "each box but the last is put away, and none is dropped once its first day has come" {
  var cabinet = filled_sitting(3)
  (day, shown, fewest) = each((6, 3, 1), (7, 2, 2), (13, 2, 2), (14, 1, 3), (20, 1, 3), (21, 1, 7))
  cabinet.catch_up(sunday + day)
  expect cabinet.boxes_on(sunday + day).size == shown and cabinet.is_over() == (day == 21)
  box_count = each(1..7)
  cabinet.set_box_count(box_count)
  expect cabinet.span.box_count == if box_count >= fewest { box_count } else { 3 }
}

test "changed directions that take nothing out of the sitting leave it a plan" {
  var cabinet = filled_sitting(1)
  cabinet.move_to(sunday + 7, sunday)
  cabinet.revise(1, fixtures.daily("A", directions.DayDoses { evening: 1 }))
  cabinet.move_to(sunday + 14, sunday)
  expect cabinet.boxes_on(sunday).map(box => box.start - sunday) == [0, 14]
}

test "a compartment can't be spilled once any bottle's dose there, or later, is passed over" {
  var cabinet = example_cabinet()
  fixtures.fill_from(edit cabinet, samplamine)
  cabinet.pass_over(demoxin, 2)
  before = copy cabinet
  cabinet.spill(each(0, 2))
  expect cabinet == before and cabinet.can_spill(4) and not cabinet.can_spill(5)
}

test "a sitting that a spill has emptied is kept" {
  var cabinet = Cabinet(sunday)
  cabinet.add(fixtures.daily("A", directions.DayDoses { evening: 2 }), 60)
  cabinet.open(1)
  cabinet.place(1, 2)
  cabinet.spill(2)
  cabinet.move_to(sunday + 7, sunday)
  expect cabinet.boxes_on(sunday).size == 2
    and cabinet.bottles[0].fill.compartments(:lit).size == 14
}

test "so is one whose only dose is called back for a spill in a kept box" {
  var cabinet = Cabinet(sunday)
  cabinet.add(fixtures.daily("A", directions.DayDoses { evening: 2 }), 16)
  fixtures.fill_from(edit cabinet, 1)
  cabinet.move_to(sunday + 7, sunday)
  fixtures.fill_from(edit cabinet, 1)
  cabinet.add(fixtures.daily("B", directions.DayDoses { morning: 2 }), 60)
  cabinet.spill(2)
  expect not cabinet.sitting_has(:placed) and cabinet.sitting_has(:lit)
  cabinet.move_to(sunday + 14, sunday)
  expect cabinet.boxes_on(sunday).size == 3
}
