// Follows someone through any run of weeks, and keeps their real boxes by date. Unlike
// model.tests, this knows none of the page's rules, and only looks for what would harm them.
import ./calendar { Day }
import ./fixtures { example_week, sunday }
import ./refills
import ./week { Week }

type Id = Int where 1 <= it <= 4
type Few = Int where 0 <= it <= 14
type Move = fill_from(Id) | pass_over(Id) | refill(Id, Few) | choose_week(Few) | next_day

// One bottle's dose for one date and time of day.
data Due { id: Int, day: Int, time: Int, dose: Int }

// `relied_on` has every dose of each week that they set about filling, or had nothing to fill with.
type Home {
  week: Week,
  today: Day = sunday,
  bought: List<Int>,
  boxed: List<Due> = [],
  relied_on: List<Due> = [],
  passed_over: List<Due> = [],
}

fn Home.dues(self, id: Int, compartments: [calendar.Compartment]) -> List<Due> {
  cells = @week.bottles[id - 1].fill.cells
  compartments.map(at => Due { id, day: @week.start + at / 4, time: at % 4, dose: cells[at].dose })
}

fn Home.lit(self, id: Int) -> List<Due> { @dues(id, @week.bottles[id - 1].fill.compartments(:lit)) }

fn Home.rely_on_week(edit self) {
  for id in 1..=4 {
    for due in @dues(id, calendar.compartments(28)) {
      if due.dose > 0 and not @relied_on.has(due) { @relied_on.push(due) }
    }
  }
}

fn Home.make(edit self, move: Move) {
  match move {
    :fill_from(id) => {
      if not @lit(id).is_empty() { @rely_on_week() }
      @boxed += @lit(id)
      fixtures.fill_from(edit @week, id)
    }
    :pass_over(id) => {
      // The page offers this for the next dose, if that's today's.
      due = @lit(id).first() else return
      if due.day != @today { return }
      @rely_on_week()
      @passed_over.push(due)
      @week.pass_over(id, 4 * (due.day - @week.start) + due.time)
    }
    :refill(id, added) => {
      @bought[id - 1] += added
      @week.refill(id, added)
    }
    :choose_week(ahead) => {
      if @week.is_filled() { @rely_on_week() }
      start = @today + ahead
      @boxed = @boxed.filter(due => due.day < start or @is_behind(due))
      @week.move_to(start, @today)
    }
    :next_day => @today += 1
  }

  @week.catch_up(@today)
}

fn Home.is_seen_to(self, due: Due) -> Bool { @boxed.has(due) or @is_behind(due) }

fn Home.is_behind(self, due: Due) -> Bool {
  @passed_over.any(it => it.id == due.id and (due.day, due.time) <= (it.day, it.time))
}

fn Home.expect_no_harm(self, id: Int) {
  // No dose is given twice, and every tablet is in a box or its bottle.
  expect not @lit(id).any(due => @is_seen_to(due))
  in_boxes = @boxed.filter(due => due.id == id).sum(due => due.dose)
  expect in_boxes + @week.bottles[id - 1].fill.left == @bought[id - 1]

  // Until this week begins, the list has just the doses that they count on and don't have.
  title = @week.bottles[id - 1].medicine.title()
  listed = @week.gaps_to_list(@today).filter(gap => gap.title == title)
  missing = @relied_on.filter(
    due => due.id == id and @today <= due.day < @week.start and not @is_seen_to(due)
  )

  expect listed.map(gap => Due { id, day: gap.day, time: Int(gap.time_of_day), dose: gap.dose })
    == missing.sorted_by(due => (due.day, due.time))
}

// No order is for a day that has gone, and an all-clear is good for a week at least.
fn Home.expect_timely_orders(self) {
  orders = refills.orders(@week) else return
  expect orders.all(need => need.day >= @today)
  expect not orders.is_empty() or @week.start + 13 >= @today + 7
}

test "no run of weeks does any harm" (counts: (Few, Few, Few, Few), moves: List<Move>) {
  var home = Home { week: example_week(), bought: [counts.0, counts.1, counts.2, counts.3] }
  for id in 1..=4 { home.week.recount(id, home.bought[id - 1]) }
  for move in moves {
    home.make(move)
    for id in 1..=4 { home.expect_no_harm(id) }
    home.expect_timely_orders()
  }
}
