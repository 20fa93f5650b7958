// A plain model of the box, written from README.md. It keeps each dose by its date, deals tablets
// out one dose at a time, and shares no code with the rules.
import json
import ./calendar
import ./contents
import ./directions { DayDoses, Directions, Step }
import ./fill { Status }
import ./fixtures { sunday }
import ./medicine { Medicine }
import ./refills
import ./span { BoxCount }
import ./cabinet { Cabinet }

type Label = twice_daily | alternating | taper | on_mondays

fn medicine_for(label: Label) -> Medicine {
  first = Step { first_day: sunday, doses: DayDoses { morning: 3 } }
  directions = match label {
    :twice_daily => Directions {
      steps: [Step { ..first, doses: DayDoses { morning: 3, bedtime: 1 } }],
    }
    :alternating => Directions {
      steps: [Step { ..first, rhythm: :alternating, other_doses: DayDoses { noon: 1 } }],
    }
    :taper => Directions {
      steps: [first, Step { first_day: sunday + 4, doses: DayDoses { morning: 1 } }],
      last_day: sunday + 9,
    }
    :on_mondays => Directions { steps: [Step { ..first, rhythm: :weekdays([1]) }] }
  }

  Medicine { name: label.name, directions }
}

// A slot counts the times of day since the first Sunday's morning.
fn dose_at(label: Label, slot: Int) -> Int {
  day = slot / 4
  match (label, slot % 4) {
    (:twice_daily, 0) => 3
    (:twice_daily, 3) => 1
    (:alternating, 0) if day % 2 == 0 => 3
    (:alternating, 1) if day % 2 == 1 => 1
    (:taper, 0) if day < 4 => 3
    (:taper, 0) if day <= 9 => 1
    (:on_mondays, 0) if day % 7 == 1 => 3
    else => 0
  }
}

data Due { slot: Int, dose: Int, is_in: Bool = false, is_past: Bool = false }
data Jar { label: Label, holds: Int, dues: List<Due>, last_passed: Int = -1, spilled: Int = 0 }

// `kept` has the days of each sitting that was left, unless it was only a plan. `latest_date` is
// the latest that the device has given since the sitting was chosen.
data Model {
  today: Int = 0,
  latest_date: Int = 0,
  start: Int = 0,
  boxes: Int = 1,
  jars: List<Jar> = [],
  kept: List<Int> = [],
  is_begun: Bool = false,
}

fn Jar.new(label: Label, holds: Int, start: Int, boxes: Int) -> Jar {
  slots = List.filled_by(28 * boxes, at => 4 * start + at)
  Jar { label, holds, dues: slots.map(slot => Due { slot, dose: dose_at(label, slot) }) }
}

fn Jar.deal(self) -> List<Status> {
  var in_hand = @holds, dealt = List<Status>()
  for due in @dues {
    if not due.is_in and not due.is_past { in_hand -= due.dose }
    dealt.push(match due {
      _ if due.dose == 0 => :no_dose
      _ if due.is_in => :placed
      _ if due.is_past => :missed
      _ => if in_hand >= 0 { :lit } else { :short }
    })
  }

  dealt
}

fn Jar.put_in(edit self, at: Int) {
  if @deal()[at] != :lit { return }
  @holds -= @dues[at].dose
  @dues[at].is_in = true
}

fn Jar.take_out(edit self, at: Int) {
  if @dues[at].is_past or not @dues[at].is_in { return }
  @holds += @dues[at].dose
  @dues[at].is_in = false
}

fn Jar.recount(edit self, counted: Int) {
  @holds = counted
  loop {
    first_short = @deal().find(:short) else return
    last_placed = @deal().find_last_where(status => status == :placed) else return
    if last_placed < first_short { return }
    @take_out(last_placed)
  }
}

fn Jar.relabel(edit self, label: Label) {
  @label = label
  for at in 0..@dues.size {
    dose = dose_at(label, @dues[at].slot)
    if @dues[at].is_past or @dues[at].dose == dose { continue }
    @take_out(at)
    @dues[at].dose = dose
  }

  @recount(@holds)
}

// The slot that a refill is due by, and the tablets that the jar lacks by the end of this sitting
// and the next. It's given a whole one whenever it can't make up a dose.
fn Jar.need(self, end: Int, boxes: Int) -> (Int, Int, Int)? {
  var in_hand = @holds, first = 4 * end, for_boxes = 0, given = 0
  for due in @dues + Jar(@label, 0, end, boxes).dues {
    if not due.is_in and not due.is_past { in_hand -= due.dose }
    while in_hand < 0 {
      first = min(first, due.slot)
      in_hand += 2
      given += 1
      if due.slot / 4 < end { for_boxes += 1 }
    }
  }

  if given == 0 { none } else { (first, for_boxes, given) }
}

fn Model.end(self) -> Int { @start + 7 * @boxes }

// What the jars do for the sitting, whose dues are the last ones.
fn Model.sitting(self) -> List<Status> {
  @jars.flat_map(jar => jar.deal()[jar.dues.size - 28 * @boxes..].map(it => it))
}

fn Model.set_boxes(edit self, boxes: Int) {
  (was_end, end, added) = (@end(), @start + 7 * boxes, boxes - @boxes)
  has_come = @latest_date >= end or @jars.any(jar => jar.last_passed >= 4 * end)
  if @latest_date >= was_end or (added < 0 and has_come) { return }

  for edit jar in @jars {
    for at in 0..jar.dues.size {
      if jar.dues[at].slot >= 4 * end { jar.take_out(at) }
    }

    jar.dues.retain(due => due.slot < 4 * end)
    if added > 0 { jar.dues += Jar(jar.label, 0, was_end, added).dues }
  }

  @kept = @kept.filter(day => day < end or day >= was_end)
  @boxes = boxes
}

fn Model.spill(edit self, at: Int) {
  if @jars.any(jar => jar.dues[at].is_past) { return }

  placed = @sitting().count(status => status == :placed)
  for edit jar in @jars {
    if not jar.dues[at].is_in { continue }
    jar.dues[at].is_in = false
    jar.spilled += jar.dues[at].dose
    jar.recount(jar.holds)
  }

  if @sitting().count(status => status == :placed) < placed { @is_begun = true }
}

fn Model.begin(edit self, start: Int) {
  dealt = @sitting()
  is_kept = @is_begun or dealt.has(:placed) or (dealt.has(:short) and not dealt.has(:lit))
  if is_kept { @kept += List.filled_by(7 * @boxes, i => @start + i) }

  for edit jar in @jars {
    if not is_kept { jar.dues.truncate(jar.dues.size - 28 * @boxes) }
    var fresh = Jar(jar.label, 0, start, @boxes).dues
    for due in jar.dues {
      if not due.is_in or due.slot < 4 * start { continue }
      if due.slot <= jar.last_passed and due.slot - 4 * start < fresh.size {
        fresh[due.slot - 4 * start] = due
      } else {
        jar.holds += due.dose
      }
    }

    var dues = List<Due>()
    for slot in 4 * @today..4 * start {
      if not @kept.has(slot / 4) { continue }
      dues.push(jar.dues.first_where(due => due.slot == slot)
        else Due { slot, dose: dose_at(jar.label, slot) })
    }

    jar.dues = dues + fresh
    jar.spilled = 0
  }

  (@start, @is_begun, @latest_date) = (start, false, @today)
}

type Id = Int where 1 <= it <= 2
type Few = Int where 0 <= it <= 20
type Offset = Int where -9 <= it <= 9

// A u8 picks one of the dues, from any box.
type Move =
  | tap(Id, u8)
  | fill_from(Id, u8)
  | undo(Id, u8)
  | pass_over(Id, u8)
  | recount(Id, Few)
  | refill(Id, Few)
  | relabel(Id, Label)
  | next_day
  | new_week(Offset)
  | next_sitting(Offset)
  | set_boxes(BoxCount)
  | next_week
  | spill(u8)
  | wrong_date(Few)

fn Model.index(self, pick: u8) -> Int { Int(pick) % @jars[0].dues.size }

fn Model.slot(self, pick: u8) -> Int { @jars[0].dues[@index(pick)].slot }

// Picks among the compartments that hold something, since few do.
fn Model.held_index(self, pick: u8) -> Int {
  held =
    List.filled_by(@jars[0].dues.size, at => at).filter(at => @jars.any(jar => jar.dues[at].is_in))
  if held.is_empty() { @index(pick) } else { held[Int(pick) % held.size] }
}

fn Model.make(edit self, move: Move) {
  match move {
    :tap(id, pick) | :undo(id, pick) => {
      at = @index(pick)
      if move is :tap(_, _) { @jars[id - 1].put_in(at) } else { @jars[id - 1].take_out(at) }
    }
    :fill_from(id, pick) => for at in @index(pick)..@jars[0].dues.size { @jars[id - 1].put_in(at) }
    :pass_over(id, pick) => {
      if not @jars[id - 1].dues[@index(pick)].is_past { @jars[id - 1].last_passed = @slot(pick) }
      if @slot(pick) >= 4 * @start { @is_begun = true }
    }
    :recount(id, counted) => @jars[id - 1].recount(counted)
    :refill(id, added) => @jars[id - 1].holds += added
    :relabel(id, label) => {
      placed = @sitting().count(status => status == :placed)
      @jars[id - 1].relabel(label)
      if @sitting().count(status => status == :placed) < placed { @is_begun = true }
    }
    :next_day => @today += 1
    :new_week(offset) => @begin(max(@today, @start + offset))
    :next_sitting(offset) => @begin((@end() + offset).clamp(@today, @today + 49))
    :set_boxes(boxes) => @set_boxes(boxes)
    :next_week => @today += 7
    :spill(pick) => @spill(@held_index(pick))
    :wrong_date(_) => {}
  }

  date = if move is :wrong_date(ahead) { @today + ahead } else { @today }
  @latest_date = max(@latest_date, date)
  for edit jar in @jars {
    for edit due in jar.dues {
      if due.slot / 4 < date or due.slot <= jar.last_passed { due.is_past = true }
    }
  }
}

fn compartment_for(cabinet: Cabinet, slot: Int) -> Int { slot + 4 * (sunday - cabinet.span.origin) }

// `before` is the model as it was before this move.
fn make(edit cabinet: Cabinet, move: Move, before: Model, today: Int) {
  at = match move {
    :tap(_, pick) | :fill_from(_, pick) | :undo(_, pick) | :pass_over(_, pick) =>
      compartment_for(cabinet, before.slot(pick))
    :spill(pick) => compartment_for(cabinet, before.jars[0].dues[before.held_index(pick)].slot)
    else => 0
  }

  if move is :tap(id, _) | :fill_from(id, _) | :undo(id, _) { cabinet.open(id) }
  match move {
    :tap(id, _) => cabinet.place(id, at)
    :fill_from(id, _) => for later in at..cabinet.span.size() { cabinet.place(id, later) }
    :undo(id, _) => cabinet.take_back(id, at)
    :pass_over(id, _) => cabinet.pass_over(id, at)
    :recount(id, counted) => cabinet.recount(id, counted)
    :refill(id, added) => cabinet.refill(id, added)
    :relabel(id, label) => cabinet.revise(id, medicine_for(label))
    :next_day | :next_week => {}
    :new_week(offset) => cabinet.move_to(max(today, cabinet.span.start + offset), today)
    :next_sitting(offset) =>
      cabinet.move_to((cabinet.span.end() + offset).clamp(today, today + 49), today)
    :set_boxes(boxes) => cabinet.set_box_count(boxes)
    :spill(_) => cabinet.spill(at)
    :wrong_date(ahead) => cabinet.catch_up(today + ahead)
  }

  if cabinet.open_id is some(id) { cabinet.close(id) }
  cabinet.catch_up(today)
}

fn slot_of(day: Int, time_of_day: calendar.TimeOfDay) -> Int {
  4 * (day - sunday) + Int(time_of_day)
}

fn expect_alike(cabinet: Cabinet, model: Model) {
  expect cabinet.span.box_count == model.boxes
  for i, jar in model.jars {
    fill = cabinet.bottles[i].fill
    expect fill.left == jar.holds and fill.spilled == jar.spilled
    compartments = jar.dues.map(due => compartment_for(cabinet, due.slot))
    expect compartments.map(at => Int(fill.cells[at].dose)) == jar.dues.map(due => due.dose)
    expect compartments.map(at => fill.status(at)) == jar.deal()

    // Nothing is lit or short on a day that has no box.
    for status in [Status.lit, Status.short] {
      expect fill.compartments(status).all(at => compartments.has(at))
    }
  }

  for i, first in model.jars[0].dues {
    inside = model.jars.map(jar => jar.dues[i]).filter(due => due.is_in)
    pieces = contents.pieces(cabinet.bottles, compartment_for(cabinet, first.slot))
    expect pieces.total() == inside.sum(due => due.dose.ceil_div(2))
  }

  needs = refills.needs(cabinet.bottles, cabinet.span)
  expect needs.map(it => (slot_of(it.day, it.time_of_day), it.for_boxes, it.with_next_sitting))
    == model.jars.filter_map(jar => jar.need(model.end(), model.boxes)).sorted_by(need => need.0)
}

test "the cabinet agrees with a plain model after every move" (
  first: (Label, Few),
  second: (Label, Few),
  moves: List<Move>,
) {
  set_time_limit(480s)
  var cabinet = Cabinet(sunday), model = Model {}
  for (label, count) in [first, second] {
    cabinet.add(medicine_for(label), count)
    model.jars.push(Jar(label, count, 0, 1))
  }

  for move in moves {
    before = copy model
    model.make(move)
    make(edit cabinet, move, before, sunday + model.today)
    expect_alike(cabinet, model)
  }

  expect json.try_decode<Cabinet>(json.encode(cabinet)) == cabinet
}
