import ./fixtures { demoxin, example_week, fictatin, filled_week, samplamine, sunday }
import ./refills
import ./directions

test "the example week uses what its labels add up to" {
  week = filled_week()
  expect week.is_filled(week.chosen_box())
  expect week.bottles.map(bottle => bottle.fill.placed()) == [28, 11, 30, 8]
  expect week.bottles.map(bottle => bottle.fill.left) == [52, 5, 10, 0]
}

test "a second bottle can't be opened or used until the first is closed" {
  var week = example_week()
  week.open(demoxin)
  before = copy week
  week.open(samplamine)
  week.place(samplamine, 0)
  week.close(samplamine)
  expect week == before
}

test "a dose only goes back into the bottle that's open" {
  var week = filled_week()
  if each(false, true) { week.open(demoxin) }
  before = copy week
  week.take_back(samplamine, 2)
  expect week == before

  week.close(demoxin)
  week.open(samplamine)
  week.take_back(samplamine, 2)
  expect week.bottles.map(bottle => bottle.fill.left) == [54, 5, 10, 0]
}

test "removing the open bottle frees the counter, and later changes to it do nothing" {
  var week = example_week()
  week.open(demoxin)
  week.remove(demoxin)
  before = copy week
  week.open(demoxin)
  week.refill(demoxin, 2)
  expect week == before and week.open_id is none and week.bottles.size == 3
}

test "a pasted label is a twin of one that looks the same" {
  var week = example_week()
  typed = Medicine { ..week.bottles[0].medicine, name: "Café", strength: "5 mg" }
  week.add(typed, 2)
  pasted = Medicine {
    ..typed,
    name: each("CAFÉ", "Cafe\u{301}", "Ca\u{ad}fé"),
    strength: each("5mg", "5\u{a0}mg", "5\u{202f}mg"),
  }

  expect week.has_twin(pasted, none) and week.has_twin(pasted, samplamine)
  expect not week.has_twin(pasted, week.bottles[4].id)
}

test "a bottle that's added in midweek starts from today" {
  var week = Week(sunday)
  week.catch_up(sunday + 5)
  week.add(example_week().bottles[3].medicine, 20)
  expect week.bottles[0].fill.compartments(:lit) == [23, 27]
}

test "a dose that's passed over leaves its tablets for the next one" {
  var week = example_week()
  week.pass_over(fictatin, 3)
  expect week.bottles[3].fill.compartments(:missed) == [3]
  expect week.bottles[3].fill.compartments(:lit) == [7, 11, 15, 19]
}

// The coming doses that the kept boxes lack. Gives "6 bedtime: 2 of Fictatin 20 mg", in days after
// the example's Sunday and in halves.
fn lacking(week: Week) -> List<Text> {
  var found = List<Text>()
  for at in 0..week.span.size() - 28 {
    for bottle in week.bottles.filter(it => it.fill.status(at) is :lit | :short) {
      when = "{week.span.day_of(at) - sunday} {calendar.time_of(at).name}"
      found.push("{when}: {bottle.fill.cells[at].dose} of {bottle.medicine.title()}")
    }
  }

  found
}

test "a dose that was lit but never placed is still wanted once the next week is started" {
  var week = filled_week()
  week.open(demoxin)
  week.take_back(demoxin, 22)
  week.refill(fictatin, 2)
  week.move_to(sunday + 7, sunday)
  expect lacking(week) == [
    "4 bedtime: 2 of Fictatin 20 mg",
    "5 evening: 1 of Demoxin 5 mg",
    "5 bedtime: 2 of Fictatin 20 mg",
    "6 bedtime: 2 of Fictatin 20 mg",
  ]
}

test "today's gap is kept when the next week is started, and yesterday's isn't" {
  var week = filled_week()
  week.catch_up(sunday + 5)
  for start in [sunday + 7, sunday + 8] {
    week.move_to(start, sunday + 5)
    expect lacking(week) == ["5 bedtime: 2 of Fictatin 20 mg", "6 bedtime: 2 of Fictatin 20 mg"]
  }
}

test "the old box's gaps outlast a week that's chosen and never filled" {
  var week = filled_week()
  today = sunday - 6
  week.move_to(sunday + 7, today)
  gaps = lacking(week)
  expect gaps.size == 3

  // Each of these weeks lists just the gaps that come before it.
  (start, listed, called_back) =
    each((-6, 0, 32), (-3, 0, 32), (-2, 0, 32), (0, 0, 32), (4, 0, 12), (5, 1, 8))
  week.move_to(sunday + start, today)
  expect lacking(week).size == listed
  week.move_to(sunday + 7, today)
  expect lacking(week).filter(gap => gaps.has(gap)) == gaps
  expect lacking(week).size == 3 + called_back
}

test "a day that's filled afresh has only its new box's gaps" {
  var week = filled_week()
  for start in [sunday + 7, sunday + 5] { week.move_to(start, sunday) }
  week.refill(fictatin, 2)
  for id in samplamine..=fictatin { fixtures.fill_from(edit week, id) }
  week.move_to(sunday + 7, sunday)
  expect lacking(week) == ["5 bedtime: 2 of Fictatin 20 mg", "6 bedtime: 2 of Fictatin 20 mg"]
}

test "a week that was never begun leaves no gaps behind" {
  var week = example_week()
  week.move_to(sunday + 7, sunday)
  expect lacking(week).is_empty()
}

test "a box that was counted empty keeps its gaps, though their refill has come" {
  var week = Week(sunday)
  week.add(example_week().bottles[3].medicine, 0)
  week.mark_counted(3)
  week.refill(1, 2)
  week.move_to(sunday + 7, sunday)
  expect lacking(week).size == 7
}

test "a saved week reads back, unless its counts or its doses have been tampered with" {
  week = filled_week()
  text = json.encode(week)
  expect json.try_decode<Week>(text) == week
  expect json.try_decode<Week>(text.replace(`"left":52`, `"left":53`)) is none
  expect json.try_decode<Week>(text.replace(`"bedtime":2`, `"bedtime":4`)) is none
}

type Id = Int where 1 <= it <= 4
type InWeek = Int where 0 <= it < 28
type Few = Int where 0 <= it <= 12

type Move =
  | tap(Id, InWeek)
  | undo(Id, InWeek)
  | fill_all(Id)
  | pass_over(Id, InWeek)
  | recount(Id, Few)
  | refill(Id, Few)
  | relabel(Id, Id)
  | count(InWeek)
  | next_day
  | new_week(Few)

fn make_move(edit week: Week, edit today: Day, move: Move) {
  match move {
    :tap(id, at) | :undo(id, at) => {
      week.open(id)
      if move is :tap(_, _) { week.place(id, at) } else { week.take_back(id, at) }
      week.close(id)
    }
    :fill_all(id) => fixtures.fill_from(edit week, id)
    :pass_over(id, at) => week.pass_over(id, at)
    :recount(id, counted) => week.recount(id, counted)
    :refill(id, added) => week.refill(id, added)
    :relabel(id, source) => week.revise(id, example_week().bottles[source - 1].medicine)
    :count(at) => week.mark_counted(at)
    :next_day => today += 1
    :new_week(ahead) => week.move_to(today + ahead, today)
  }

  week.catch_up(today)
}

test "after any moves, the week reads back as saved and every short bottle is listed" (
  moves: List<Move>,
) {
  var week = example_week(), today: Day = sunday
  for move in moves { make_move(edit week, edit today, move) }
  expect json.try_decode<Week>(json.encode(week)) == week

  listed = refills.needs(week.bottles, week.span).filter(need => need.for_boxes > 0)
  short = week.bottles.filter(bottle => not bottle.fill.compartments(:short).is_empty())
  expect listed.map(need => need.bottle.id).sorted() == short.map(bottle => bottle.id)
}

test "a dose that was passed over stays closed, though a wrong date has covered it since" {
  var week = example_week()
  week.pass_over(fictatin, 3)
  week.catch_up(sunday + 30)
  week.move_to(sunday, sunday)
  expect week.bottles[3].fill.compartments(:missed) == [3] and not week.has_date_gone_back(sunday)
  expect week.has_date_gone_back(sunday - 1)
}

test "a dose that went in before one that was passed over outlasts new directions and a wrong date" {
  var week = filled_week()
  week.open(samplamine)
  week.take_back(samplamine, 2)
  week.pass_over(samplamine, 2)
  week.revise(samplamine, fixtures.daily("A", directions.DayDoses { morning: 1, evening: 1 }))
  week.catch_up(sunday + each(0, 30))
  for start in [0, 1, 0, 14, 0] { week.move_to(sunday + start, sunday) }
  fill = week.bottles[0].fill
  expect fill.compartments(:placed) == [0] and fill.compartments(:missed) == [2]
  expect (fill.starting, fill.placed(), fill.left) == (80, 2, 78)
}

test "days that have passed aren't counted, since their tablets are gone" {
  var week = filled_week()
  week.catch_up(sunday + 6)
  expect calendar.compartments(28).filter(at => week.needs_count(at)) == [24, 25, 26, 27]
}

test "a week that begins inside two filled boxes calls back just its own days and later" {
  var week = Week(sunday)
  week.add(fixtures.daily("A", directions.DayDoses { evening: 2 }), 2 * 30)
  for start in [sunday + 7, sunday + 14] {
    fixtures.fill_from(edit week, 1)
    week.move_to(start, sunday - 6)
  }

  expect week.bottles[0].fill.left == 2 * 16
  expect week.returned_by(week.bottles[0], sunday + 5) == 2 * 9
  week.move_to(sunday + 5, sunday - 6)
  expect week.bottles[0].fill.left == 2 * 25
}

fn filled_sitting(box_count: BoxCount) -> Week {
  var week = Week(sunday)
  week.add(fixtures.daily("A", directions.DayDoses { evening: 2 }), 2 * 30)
  week.set_box_count(box_count)
  fixtures.fill_from(edit week, 1)
  week
}

test "a box that's dropped and added again is empty, and has to be counted afresh" {
  var week = filled_sitting(2)
  for at in 0..56 { week.mark_counted(at) }
  for box_count in [1, 2] { week.set_box_count(box_count) }
  expect week.bottles[0].fill.left == 2 * 23 and week.bottles[0].fill.placed() == 2 * 7
  expect calendar.compartments(56).all(at => week.needs_count(at) == (at >= 28))
}

test "each box but the last is put away, and none is dropped once its first day has come" {
  var week = filled_sitting(3)
  (day, shown, fewest) = each((6, 3, 1), (7, 2, 2), (13, 2, 2), (14, 1, 3), (20, 1, 3), (21, 1, 7))
  week.catch_up(sunday + day)
  expect week.boxes().size == shown and week.is_over() == (day == 21)
  box_count = each(1..7)
  week.set_box_count(box_count)
  expect week.span.box_count == if box_count >= fewest { box_count } else { 3 }
}

test "changed directions that take nothing out of the sitting leave it a plan" {
  var week = filled_sitting(1)
  week.move_to(sunday + 7, sunday)
  week.revise(1, fixtures.daily("A", directions.DayDoses { evening: 1 }))
  week.move_to(sunday + 14, sunday)
  expect week.boxes().map(box => box.start - sunday) == [0, 14]
}

test "a compartment can't be spilled once any bottle's dose there, or later, is passed over" {
  var week = example_week()
  fixtures.fill_from(edit week, samplamine)
  week.pass_over(demoxin, 2)
  before = copy week
  week.spill(each(0, 2))
  expect week == before and week.can_spill(4) and not week.can_spill(5)
}

test "a sitting that a spill has emptied is kept" {
  var week = Week(sunday)
  week.add(fixtures.daily("A", directions.DayDoses { evening: 2 }), 60)
  week.open(1)
  week.place(1, 2)
  week.spill(2)
  week.move_to(sunday + 7, sunday)
  expect week.boxes().size == 2 and week.bottles[0].fill.compartments(:lit).size == 14
}

test "so is one whose only dose is called back for a spill in a kept box" {
  var week = Week(sunday)
  week.add(fixtures.daily("A", directions.DayDoses { evening: 2 }), 16)
  fixtures.fill_from(edit week, 1)
  week.move_to(sunday + 7, sunday)
  fixtures.fill_from(edit week, 1)
  week.add(fixtures.daily("B", directions.DayDoses { morning: 2 }), 60)
  week.spill(2)
  expect not week.sitting_has(:placed) and week.sitting_has(:lit)
  week.move_to(sunday + 14, sunday)
  expect week.boxes().size == 3
}
