// How a cabinet is kept in the browser.
part of cabinet

// The saved layout is a type of its own, so that a cabinet's fields can change without it. A tab
// that was opened before an update can then still read what's saved after it. A save is refused as
// it's read if it breaks one of these claims, or one of `Span`'s or `Fill`'s.
pub type Save {
  span: Span,
  passed: Boundary = 0,
  bottles: List<Bottle> = [],
  open_id: Int? = none,
  counted: Map<Int, List<Held>> = Map(),
  has_passed_over: Bool = false,
  has_lost_dose: Bool = false,
  next_id: Int = 1,
}
  claim @passed <= @span.size()
  claim every bottle in @bottles { bottle.fill.cells.size == @span.size() }
  claim every bottle in @bottles {
    every at in bottle.fill.passed..bottle.fill.cells.size {
      bottle.fill.cells[at].dose == @span.dose_for(bottle.medicine.directions, at)
    }
  }
  // allow(slow-guard): one person has a few dozen bottles at most.
  claim every later, bottle in @bottles {
    bottle.id < @next_id and every earlier in 0..later { @bottles[earlier].id != bottle.id }
  }
  claim @open_id is none or any bottle in @bottles { bottle.id == @open_id }

pub Save is Json {
  is_saved = true
  version = 2
  has_lost_dose as "was_redirected"
  fn upgrade(take old: WeekV1) -> Save { old.upgraded() }
}

pub Cabinet is StandIn {
  As = Save
  fn stand_in(self) -> Save { @saved() }
  fn from_stand_in(take save: Save) -> Cabinet? { save.opened() }
}

fn Cabinet.saved(self) -> Save {
  Save {
    span: @span,
    passed: @passed,
    bottles: @bottles,
    open_id: @open_id,
    counted: @counted,
    has_passed_over: @has_passed_over,
    has_lost_dose: @has_lost_dose,
    next_id: @next_id,
  }
}

fn Save.opened(take self) -> Cabinet {
  Cabinet {
    span: @span,
    passed: @passed,
    bottles: @bottles,
    open_id: @open_id,
    counted: @counted,
    has_passed_over: @has_passed_over,
    has_lost_dose: @has_lost_dose,
    next_id: @next_id,
  }
}
