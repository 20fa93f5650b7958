// A plain model of the box, written from README.md. It keeps each dose by its date, deals tablets
// out one dose at a time, and shares no code with the rules.
import json
import ./calendar
import ./contents
import ./directions { DayDoses, Directions, Step }
import ./fill { Status }
import ./fixtures { sunday }
import ./medicine { Medicine }
import ./refills
import ./week { Week }

type Label = twice_daily | alternating | taper | on_mondays

fn medicine_for(label: Label) -> Medicine {
  first = Step { first_day: sunday, doses: DayDoses { morning: 3 } }
  directions = match label {
    :twice_daily => Directions {
      steps: [Step { ..first, doses: DayDoses { morning: 3, bedtime: 1 } }],
    }
    :alternating => Directions {
      steps: [Step { ..first, rhythm: :alternating, other_doses: DayDoses { noon: 1 } }],
    }
    :taper => Directions {
      steps: [first, Step { first_day: sunday + 4, doses: DayDoses { morning: 1 } }],
      last_day: sunday + 9,
    }
    :on_mondays => Directions { steps: [Step { ..first, rhythm: :weekdays([1]) }] }
  }

  Medicine { name: label.name, directions }
}

// A slot counts the times of day since the first Sunday's morning.
fn dose_at(label: Label, slot: Int) -> Int {
  day = slot / 4
  match (label, slot % 4) {
    (:twice_daily, 0) => 3
    (:twice_daily, 3) => 1
    (:alternating, 0) if day % 2 == 0 => 3
    (:alternating, 1) if day % 2 == 1 => 1
    (:taper, 0) if day < 4 => 3
    (:taper, 0) if day <= 9 => 1
    (:on_mondays, 0) if day % 7 == 1 => 3
    else => 0
  }
}

data Due { slot: Int, dose: Int, is_in: Bool = false, is_past: Bool = false }
data Jar { label: Label, holds: Int, dues: List<Due>, boxed: List<Due> = [], last_passed: Int = -1 }

// Each gap is a slot and a dose.
data Model {
  today: Int = 0,
  start: Int = 0,
  jars: List<Jar> = [],
  gaps: List<(Int, Int)> = [],
  has_passed_over: Bool = false,
}

fn Jar.new(label: Label, holds: Int, start: Int) -> Jar {
  slots = List.filled_by(28, at => 4 * start + at)
  Jar { label, holds, dues: slots.map(slot => Due { slot, dose: dose_at(label, slot) }) }
}

fn Jar.deal(self) -> List<Status> {
  var in_hand = @holds, dealt = List<Status>()
  for due in @dues {
    if not due.is_in and not due.is_past { in_hand -= due.dose }
    dealt.push(match due {
      _ if due.dose == 0 => :no_dose
      _ if due.is_in => :placed
      _ if due.is_past => :missed
      _ => if in_hand >= 0 { :lit } else { :short }
    })
  }

  dealt
}

fn Jar.put_in(edit self, at: Int) {
  if @deal()[at] != :lit { return }
  @holds -= @dues[at].dose
  @dues[at].is_in = true
}

fn Jar.take_out(edit self, at: Int) {
  if @dues[at].is_past or not @dues[at].is_in { return }
  @holds += @dues[at].dose
  @dues[at].is_in = false
}

fn Jar.recount(edit self, counted: Int) {
  @holds = counted
  loop {
    first_short = @deal().find(:short) else return
    last_placed = @deal().find_last_where(status => status == :placed) else return
    if last_placed < first_short { return }
    @take_out(last_placed)
  }
}

fn Jar.relabel(edit self, label: Label) {
  @label = label
  for at in 0..28 {
    dose = dose_at(label, @dues[at].slot)
    if @dues[at].is_past or @dues[at].dose == dose { continue }
    @take_out(at)
    @dues[at].dose = dose
  }

  @recount(@holds)
}

// The first slot that the jar can't fill, and what it lacks by the end of this week and the next.
fn Jar.need(self, start: Int) -> (Int, Int, Int)? {
  var in_hand = @holds, first: Int? = none, this_week = 0
  for due in @dues + Jar(@label, 0, start + 7).dues {
    if not due.is_in and not due.is_past { in_hand -= due.dose }
    if in_hand < 0 and first is none { first = due.slot }
    if in_hand < 0 and due.slot / 4 < start + 7 { this_week = -in_hand }
  }

  (try first, this_week, -in_hand)
}

fn Model.covers(self, slot: Int) -> Bool { @start <= slot / 4 < @start + 7 }

fn Model.begin(edit self, start: Int) {
  is_in_use = @has_passed_over
    or @jars.any(jar => jar.dues.any(due => due.is_in))
    or @jars.all(jar => not jar.deal().has(:lit))
  if is_in_use { @gaps = @gaps.filter(gap => not @covers(gap.0)) }

  for edit jar in @jars {
    var next = Jar { ..Jar(jar.label, jar.holds, start), last_passed: jar.last_passed }
    for due in jar.boxed + jar.dues.filter(it => is_in_use and it.dose > 0 and not it.is_past) {
      if due.is_in and due.slot / 4 < start {
        next.boxed.push(due)
      } else {
        if due.is_in { next.holds += due.dose }
        @gaps.push((due.slot, due.dose))
      }
    }

    jar = next
  }

  (@start, @has_passed_over) = (start, false)
}

type Id = Int where 1 <= it <= 2
type InWeek = Int where 0 <= it < 28
type Few = Int where 0 <= it <= 20
type Offset = Int where -9 <= it <= 9

type Move =
  | tap(Id, InWeek)
  | fill_from(Id, InWeek)
  | undo(Id, InWeek)
  | pass_over(Id, InWeek)
  | recount(Id, Few)
  | refill(Id, Few)
  | relabel(Id, Label)
  | next_day
  | new_week(Offset)

fn Model.make(edit self, move: Move) {
  match move {
    :tap(id, at) => @jars[id - 1].put_in(at)
    :fill_from(id, first) => for at in first..28 { @jars[id - 1].put_in(at) }
    :undo(id, at) => @jars[id - 1].take_out(at)
    :pass_over(id, at) => {
      @jars[id - 1].last_passed = max(@jars[id - 1].last_passed, 4 * @start + at)
      @has_passed_over = true
    }
    :recount(id, counted) => @jars[id - 1].recount(counted)
    :refill(id, added) => @jars[id - 1].holds += added
    :relabel(id, label) => @jars[id - 1].relabel(label)
    :next_day => @today += 1
    :new_week(offset) => @begin(max(@today, @start + offset))
  }

  for edit jar in @jars {
    for edit due in jar.dues {
      if due.slot / 4 < @today or due.slot <= jar.last_passed { due.is_past = true }
    }
  }
}

fn make(edit week: Week, move: Move, today: Int) {
  if move is :tap(id, _) | :fill_from(id, _) | :undo(id, _) { week.open(id) }
  match move {
    :tap(id, at) => week.place(id, at)
    :fill_from(id, first) => for at in first..28 { week.place(id, at) }
    :undo(id, at) => week.take_back(id, at)
    :pass_over(id, at) => week.pass_over(id, at)
    :recount(id, counted) => week.recount(id, counted)
    :refill(id, added) => week.refill(id, added)
    :relabel(id, label) => week.revise(id, medicine_for(label))
    :next_day => {}
    :new_week(offset) => week.move_to(max(today, week.start + offset), today)
  }

  if week.open_id is some(id) { week.close(id) }
  week.catch_up(today)
}

fn slot_of(day: Int, time_of_day: calendar.TimeOfDay) -> Int {
  4 * (day - sunday) + Int(time_of_day)
}

fn expect_alike(week: Week, model: Model) {
  for i, jar in model.jars {
    fill = week.bottles[i].fill
    expect fill.left == jar.holds
    expect fill.cells.map(cell => Int(cell.dose)) == jar.dues.map(due => due.dose)
    expect List.filled_by(28, at => fill.status(at)) == jar.deal()
  }

  for at in 0..28 {
    inside = model.jars.map(jar => jar.dues[at]).filter(due => due.is_in)
    expect contents.pieces(week.bottles, at).total() == inside.sum(due => due.dose.ceil_div(2))
  }

  needs = refills.needs(week.bottles, week.start)
  expect needs.map(it => (slot_of(it.day, it.time_of_day), it.this_week, it.through_next_week))
    == model.jars.filter_map(jar => jar.need(model.start)).sorted_by(need => need.0)

  // A gap from this week on is filled with its own week, and not listed a second time.
  elsewhere = model.gaps.filter(gap => gap.0 / 4 < model.start)
  gaps = week.gaps_to_list(sunday + model.today)
  expect gaps.map(gap => (slot_of(gap.day, gap.time_of_day), Int(gap.dose)))
    == elsewhere.filter(gap => gap.0 / 4 >= model.today).sorted_by(gap => gap.0)
}

test "the week agrees with a plain model after every move" (
  first: (Label, Few),
  second: (Label, Few),
  moves: List<Move>,
) {
  var week = Week(sunday), model = Model {}
  for (label, count) in [first, second] {
    week.add(medicine_for(label), count)
    model.jars.push(Jar(label, count, 0))
  }

  for move in moves {
    model.make(move)
    make(edit week, move, sunday + model.today)
    expect_alike(week, model)
  }

  expect json.try_decode<Week>(json.encode(week)) == week
}
