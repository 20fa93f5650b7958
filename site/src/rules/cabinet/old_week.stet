// An old save, which has one week and no whole record of a kept box. `earlier_doses` and
// `earlier_gaps` are what was still to come in such a box when the person moved on.
part of cabinet

pub data EarlierDose is Json { day: Int, time_of_day: TimeOfDay, dose: Dose }

pub data EarlierGap is Json { title: Text, day: Int, time_of_day: TimeOfDay, dose: Dose }

pub data BottleV1 is Json {
  key id: Int,
  medicine: Medicine,
  fill: Fill,
  earlier_doses: List<EarlierDose> = [],
  passed_over: Int = 0,
}

pub data WeekV1 {
  start: Day,
  passed: Boundary = 0,
  bottles: List<BottleV1> = [],
  open_id: Int? = none,
  earlier_gaps: List<EarlierGap> = [],
  counted: Map<Int, List<Held>> = Map(),
  has_passed_over: Bool = false,
  next_id: Int = 1,
}
  where passed <= compartments_per_box
    and (every _, bottle in bottles { bottle.is_sound(start) })
    and have_ids(bottles, open_id, next_id)

// The limit leaves room to add the kept boxes' doses. No count from the forms could come near it.
fn BottleV1.is_sound(self, start: Day) -> Bool {
  @fill.starting <= (1 << 62)
    and @fill.cells.size == compartments_per_box
    and every at in @fill.passed..compartments_per_box {
      @fill.cells[at].dose == @medicine.directions.dose_for(start, at)
    }
}

fn have_ids(bottles: [BottleV1], open_id: Int?, next_id: Int) -> Bool {
  (open_id is none or bottles.any(bottle => bottle.id == open_id))
    and every later, bottle in bottles {
      bottle.id < next_id and every earlier in 0..later { bottles[earlier].id != bottle.id }
    }
}

pub WeekV1 is Json

fn WeekV1.upgraded(self) -> Save {
  span = @span()
  before = span.size() - compartments_per_box
  var counted = Map<Int, List<Held>>()
  for at in 0..compartments_per_box {
    if @counted.get(at) is some(held) { counted[span.time_at(before + at)] = held }
  }

  Save {
    span,
    passed: if @passed > 0 { before + @passed } else { 0 },
    bottles: @bottles.map(bottle => bottle.upgraded(span)),
    open_id: @open_id,
    counted,
    has_passed_over: @has_passed_over,
    next_id: @next_id,
  }
}

fn WeekV1.span(self) -> Span {
  claim result.start == @start and result.box_count == 1

  // Every kept box that's brought over is in doubt.
  claim every _, box in result.kept { box.is_in_doubt }

  filled = @bottles.flat_map(bottle => bottle.earlier_doses.filter_map(it => Day.of(it.day)))
  Span.around(@start, filled + @earlier_gaps.filter_map(gap => Day.of(gap.day)))
}

// A dose in a kept box is taken to be what the directions now give, since the person had to say
// that they'd changed it by hand before those were saved.
fn BottleV1.upgraded(self, span: Span) -> Bottle {
  require @is_sound(span.start)
  proved require span.box_count == 1
  claim result.id == @id and result.medicine == @medicine and result.fill.left == @fill.left
  claim result.fill.cells.size == span.size()
  claim every at in result.fill.passed..span.size() {
    result.fill.cells[at].dose == span.dose_for(@medicine.directions, at)
  }

  // The chosen week's doses are in or out as they were.
  claim every at, was in @fill.cells {
    cell = result.fill.cells[span.size() - compartments_per_box + at]
    cell.dose == was.dose and cell.is_placed == was.is_placed
  }

  count = span.size() - compartments_per_box
  earlier = List.filled_by(count, at => {
    dose = span.dose_for(@medicine.directions, at)
    is_listed =
      @earlier_doses.any(it => it.day == span.day_of(at) and it.time_of_day == calendar.time_of(at))
    Cell { dose, is_placed: is_listed and dose > 0 }
  })

  fill = @fill.preceded_by(earlier, min(span.boundary_at(@passed_over), count))
  Bottle { id: @id, medicine: @medicine, fill, passed_over: @passed_over }
}
