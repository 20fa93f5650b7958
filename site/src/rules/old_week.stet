// A week as it was saved before boxes were kept. Of an earlier box, it has only the doses and gaps
// that were still to come when the person moved on.
import json { Json }
import ./calendar { Boundary, Day, TimeOfDay, compartment_count }
import ./fill { Cell, Fill }
import ./medicine { Medicine }
import ./span { Span }
import ./tablets { Dose }
import ./week { Bottle, Held }

pub data EarlierDose is Json { day: Int, time_of_day: TimeOfDay, dose: Dose }

pub data EarlierGap is Json { title: Text, day: Int, time_of_day: TimeOfDay, dose: Dose }

pub data BottleV1 is Json {
  key id: Int,
  medicine: Medicine,
  fill: Fill,
  earlier_doses: List<EarlierDose> = [],
  passed_over: Int = 0,
}

pub type WeekV1 {
  pub readonly start: Day,
  pub readonly passed: Boundary = 0,
  pub readonly bottles: List<BottleV1> = [],
  pub readonly open_id: Int? = none,
  earlier_gaps: List<EarlierGap> = [],
  pub readonly counted: Map<Int, List<Held>> = Map(),
  pub readonly has_passed_over: Bool = false,
  pub readonly next_id: Int = 1,
} where passed <= compartment_count
  claim every bottle in @bottles { bottle.fill.cells.size == compartment_count }
  claim every bottle in @bottles {
    every at in bottle.fill.passed..compartment_count {
      bottle.fill.cells[at].dose == bottle.medicine.directions.dose_for(@start, at)
    }
  }
  // allow(slow-guard): one person has a few dozen bottles at most.
  claim every later, bottle in @bottles {
    bottle.id < @next_id and every earlier in 0..later { @bottles[earlier].id != bottle.id }
  }
  claim @open_id is none or any bottle in @bottles { bottle.id == @open_id }

pub WeekV1 is Json

pub fn WeekV1.span(self) -> Span {
  claim result.start == @start

  filled = @bottles.flat_map(bottle => bottle.earlier_doses.filter_map(it => Day.of(it.day)))
  Span.around(@start, filled + @earlier_gaps.filter_map(gap => Day.of(gap.day)))
}

// An earlier dose is taken to be what the directions now give, since the person had to say that
// they'd changed it by hand before those were saved.
pub fn BottleV1.upgraded(self, span: Span) -> Bottle {
  require @fill.cells.size == compartment_count
  claim result.id == @id and result.medicine == @medicine and result.fill.left == @fill.left
  claim result.fill.cells.size == span.size()

  count = span.size() - compartment_count
  earlier = List.filled_by(count, at => {
    dose = span.dose_for(@medicine.directions, at)
    is_listed =
      @earlier_doses.any(it => it.day == span.day_of(at) and it.time_of_day == calendar.time_of(at))
    Cell { dose, is_placed: is_listed and dose > 0 }
  })

  fill = @fill.preceded_by(earlier, min(span.boundary_at(@passed_over), count))
  Bottle { id: @id, medicine: @medicine, fill, passed_over: @passed_over }
}
