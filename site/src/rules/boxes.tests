// Follows someone through any run of weeks, and keeps their real boxes by date. Unlike
// model.tests, this knows none of the page's rules, and only looks for what would harm them.
import ./calendar { Compartment, Day }
import ./fill { Status }
import ./fixtures { example_cabinet, sunday }
import ./refills
import ./span { BoxCount }
import ./cabinet { Cabinet }

type Id = Int where 1 <= it <= 4
type Few = Int where 0 <= it <= 14
type Stock = Int where 0 <= it <= 60

type Move =
  | fill_from(Id)
  | pass_over(Id)
  | place_and_pass_over(Id)
  | refill(Id, Stock)
  | recount(Id, Few)
  | relabel(Id, Id)
  | add(Id, Few)
  | choose_week(Few)
  | choose_after(Few)
  | set_boxes(BoxCount)
  | next_day
  | spill(u8)
  | wrong_date(Stock)

// One bottle's dose for one date and time of day.
data Due { id: Int, day: Int, time: Int, dose: Int }

// `relied_on` has the days of each sitting that they left with something done about it, or with
// nothing to fill it with.
type Home {
  cabinet: Cabinet,
  today: Day = sunday,
  start: Day = sunday,
  boxes: Int = 1,
  bought: List<Int>,
  boxed: List<Due> = [],
  relied_on: List<Int> = [],
  has_begun: Bool = false,
  passed_over: List<Due> = [],
}

fn Home.dues(self, id: Int, compartments: [Compartment]) -> List<Due> {
  cells = @cabinet.bottles[id - 1].fill.cells
  compartments.map(at => Due {
    id,
    day: @cabinet.span.origin + at / 4,
    time: at % 4,
    dose: cells[at].dose,
  })
}

// The doses that the page shows them with this status.
fn Home.shown(self, id: Int, status: Status) -> List<Due> {
  bottle = @cabinet.bottles[id - 1]
  @dues(id, @cabinet.boxes_on(@today).flat_map(box => bottle.compartments_in(box, status)))
}

fn Home.end(self) -> Int { @start + 7 * @boxes }

fn Home.week_shows(self, status: Status) -> Bool {
  @cabinet.bottles.any(bottle => @shown(bottle.id, status).any(due => due.day >= @start))
}

// Makes a change, and takes out of their boxes just what the page tells them to.
fn Home.change(edit self, id: Int, make_change: fn(edit Cabinet)) {
  var after = copy @cabinet
  make_change(edit after)
  told = @dues(id, @cabinet.bottles[id - 1].fill.emptied_by(after.bottles[id - 1].fill))
  @boxed.retain(due => not told.has(due))
  @cabinet = after
}

fn Home.choose_week(edit self, start: Day) {
  has_tablets = @boxed.any(due => due.day >= @start)
  if @has_begun or has_tablets or (@week_shows(:short) and not @week_shows(:lit)) {
    @relied_on += List.filled_by(7 * @boxes, i => @start + i)
  }

  (@start, @has_begun) = (start, false)
  @boxed = @boxed.filter(due => due.day < start or @is_behind(due))
  @cabinet.move_to(start, @today)
}

// The tablets go down the sink, and they take out whatever else the page tells them to.
fn Home.spill(edit self, day: Int, time: Int) {
  at = 4 * (day - @cabinet.span.origin) + time
  in_sitting = @boxed.count(due => due.day >= @start)
  for due in @boxed.filter(due => due.day == day and due.time == time) {
    @bought[due.id - 1] -= due.dose
    fill = @cabinet.bottles[due.id - 1].fill
    told = @dues(due.id, fill.emptied_by(fill.after_spill(at)))
    @boxed.retain(other => other != due and not told.has(other))
  }

  if @boxed.count(due => due.day >= @start) < in_sitting { @has_begun = true }
  @cabinet.spill(at)
}

fn Home.make(edit self, move: Move) {
  match move {
    :fill_from(id) => {
      @boxed += @shown(id, :lit)
      fixtures.fill_from(edit @cabinet, id)
    }
    :pass_over(id) => {
      // The page offers this for the next dose, if that's today's.
      at = @cabinet.bottles[id - 1].fill.compartments(:lit).first() else return
      due = @dues(id, [at])[0]
      if due.day != @today { return }
      if due.day >= @start { @has_begun = true }
      @passed_over.push(due)
      @cabinet.pass_over(id, at)
    }
    :place_and_pass_over(id) => {
      at = @cabinet.bottles[id - 1].fill.compartments(:lit).first() else return
      @boxed += @dues(id, [at])
      @cabinet.open(id)
      @cabinet.place(id, at)
      @cabinet.close(id)
      @make(:pass_over(id))
    }
    :refill(id, added) => {
      @bought[id - 1] += added
      @cabinet.refill(id, added)
    }
    :recount(id, counted) => {
      @bought[id - 1] = @in_boxes(id) + counted
      @change(id, it => it.recount(id, counted))
    }
    :relabel(id, source) => {
      var revised = copy @cabinet.bottles[id - 1].medicine
      revised.directions = example_cabinet().bottles[source - 1].medicine.directions
      in_sitting = @boxed.count(due => due.day >= @start)
      @change(id, it => it.revise(id, revised))
      if @boxed.count(due => due.day >= @start) < in_sitting { @has_begun = true }
    }
    :add(source, count) => {
      var added = copy example_cabinet().bottles[source - 1].medicine
      added.name = "Bottle {@bought.size}"
      @bought.push(count)
      @cabinet.add(added, count)
    }
    :choose_week(ahead) => @choose_week(@today + ahead)
    :choose_after(ahead) => @choose_week((@end() + ahead).clamp(@today, @today + 49))
    :set_boxes(boxes) => {
      @cabinet.set_box_count(boxes)
      (was_end, end) = (@end(), @start + 7 * boxes)
      if @today >= min(was_end, end) { return }
      @boxes = boxes
      @boxed.retain(due => due.day < end)
      @relied_on.retain(day => day < end or day >= was_end)
    }
    :next_day => @today += 1
    :wrong_date(ahead) => {
      // They put the date right, and start a week today to open the days that it closed.
      @cabinet.catch_up(@today + ahead)
      @choose_week(@today)
    }
    :spill(pick) => {
      coming = @boxed.filter(
        due => due.day >= @today and @passed_over.all(it => (it.day, it.time) < (due.day, due.time))
      )
      if coming.is_empty() { return }
      spilled = coming[Int(pick) % coming.size]
      @spill(spilled.day, spilled.time)
    }
  }

  @cabinet.catch_up(@today)
}

fn Home.in_boxes(self, id: Int) -> Int { @boxed.filter(due => due.id == id).sum(due => due.dose) }

fn Home.is_behind(self, due: Due) -> Bool {
  due.day < @today
    or @passed_over.any(it => it.id == due.id and (due.day, due.time) <= (it.day, it.time))
}

// The coming doses that the label gives for the days that they count on, in order.
fn Home.wanted(self, id: Int) -> List<Due> {
  var found = List<Due>()
  for day in @today..@end() {
    if day < @start and not @relied_on.has(day) { continue }
    doses = @cabinet.bottles[id - 1].medicine.directions.doses_on(day)
    for time, dose in [doses.morning, doses.noon, doses.evening, doses.bedtime] {
      found.push(Due { id, day, time, dose })
    }
  }

  found.filter(due => due.dose > 0 and not @is_behind(due))
}

fn Home.expect_no_harm(self, id: Int) {
  // Every tablet that wasn't spilled is in a box or its bottle.
  expect @in_boxes(id) + @cabinet.bottles[id - 1].fill.left == @bought[id - 1]

  // No box holds a coming dose that the label doesn't give.
  wanted = @wanted(id)
  expect @boxed.all(due => due.id != id or @is_behind(due) or wanted.has(due))

  // No dose that went in, and that they weren't told to take out, is called missing.
  expect @shown(id, :missed).all(due => not @boxed.has(due))

  // Of the doses that they count on and don't have, the earliest are lit and the rest are marked.
  // Nothing else is, so no dose is given twice. Nor is one in a box while an earlier one is short.
  short = @shown(id, :short)
  expect @shown(id, :lit) + short == wanted.filter(due => not @boxed.has(due))
  expect short == wanted[wanted.size - short.size..]
}

// No order is for a day that has gone, and an all-clear is good for a week at least.
fn Home.expect_timely_orders(self) {
  orders = refills.orders(@cabinet) else return
  expect orders.all(need => need.day >= @today)
  expect not orders.is_empty() or @end() + 6 >= @today + 7
}

// Whether they'd have every coming dose, in these boxes and the next sitting's, with so many more.
fn Home.would_manage(self, id: Int, tablets: Int) -> Bool {
  var cabinet = copy @cabinet
  cabinet.refill(id, 2 * tablets)
  fixtures.fill_from(edit cabinet, id)
  if not cabinet.bottles[id - 1].fill.compartments(:short).is_empty() { return false }
  cabinet.move_to(@end(), @today)
  cabinet.bottles[id - 1].fill.compartments(:short).is_empty()
}

fn Home.expect_exact_order(self, id: Int) {
  orders = refills.orders(@cabinet) else return
  tablets = orders.first_where(need => need.bottle.id == id)?.with_next_sitting else 0
  expect @would_manage(id, tablets) and (tablets == 0 or not @would_manage(id, tablets - 1))
}

test "no run of weeks does any harm" (counts: (Stock, Stock, Few, Few), moves: List<Move>) {
  set_time_limit(480s)
  var home = Home { cabinet: example_cabinet(), bought: [counts.0, counts.1, counts.2, counts.3] }
  for id in 1..=4 { home.cabinet.recount(id, home.bought[id - 1]) }
  for move in moves {
    home.make(move)
    for id in 1..=home.bought.size { home.expect_no_harm(id) }
    home.expect_timely_orders()
  }

  for id in 1..=4 { home.expect_exact_order(id) }
}
