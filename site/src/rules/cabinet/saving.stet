// How a cabinet is kept in the browser.
part of cabinet

// The saved layout is a type of its own, so that a cabinet's fields can change without it. A tab
// that was opened before an update can then still read what's saved after it. A save is refused as
// it's read if it breaks one of these claims, or one of `Span`'s or `Fill`'s.
pub type Save {
  span: Span,
  passed: Boundary = 0,
  bottles: List<Bottle> = [],
  open_id: Int? = none,
  counted: Map<Int, List<Held>> = Map(),
  has_passed_over: Bool = false,
  was_redirected: Bool = false,
  next_id: Int = 1,
}
  claim @passed <= @span.size()
  claim every bottle in @bottles { bottle.fill.cells.size == @span.size() }
  claim every bottle in @bottles {
    every at in bottle.fill.passed..bottle.fill.cells.size {
      bottle.fill.cells[at].dose == @span.dose_for(bottle.medicine.directions, at)
    }
  }
  // allow(slow-guard): one person has a few dozen bottles at most.
  claim every later, bottle in @bottles {
    bottle.id < @next_id and every earlier in 0..later { @bottles[earlier].id != bottle.id }
  }
  claim @open_id is none or any bottle in @bottles { bottle.id == @open_id }

pub Save is Json {
  is_saved = true
  version = 2
  fn upgrade(take old: WeekV1) -> Save { old.upgraded() }
}

pub Cabinet is StandIn {
  As = Save
  fn stand_in(self) -> Save { @saved() }
  fn from_stand_in(take save: Save) -> Cabinet? { save.opened() }
}

// Every version takes either flag to mean that the sitting was touched.
fn Cabinet.saved(self) -> Save {
  Save {
    span: @span,
    passed: @passed,
    bottles: @bottles,
    open_id: @open_id,
    counted: @counted,
    has_passed_over: @was_touched,
    was_redirected: @was_touched,
    next_id: @next_id,
  }
}

// Some saves show that a dose was passed over only by closing it ahead of their date. Opening one
// puts that in `passed_over`, so that nothing else has to know.
fn Save.opened(self) -> Cabinet {
  claim identical(result.span, @span) and result.passed == @passed and result.open_id == @open_id
  claim identical(result.counted, @counted) and result.next_id == @next_id
  claim result.was_touched == (@has_passed_over or @was_redirected)
  claim result.bottles.size == @bottles.size
  claim every i, was in @bottles {
    closed = 4 * @span.origin + was.fill.passed
    passed_over = if was.fill.passed > @passed {
      max(was.passed_over, closed)
    } else {
      was.passed_over
    }

    identical(result.bottles[i], Bottle { ..was, passed_over })
  }

  bottles = @bottles.map(bottle => {
    if bottle.fill.passed <= @passed { return bottle }
    Bottle { ..bottle, passed_over: max(bottle.passed_over, @span.time_at(bottle.fill.passed)) }
  })

  Cabinet {
    span: @span,
    passed: @passed,
    bottles,
    open_id: @open_id,
    counted: @counted,
    was_touched: @has_passed_over or @was_redirected,
    next_id: @next_id,
  }
}

pub proof fn a_cabinet_opens_as_it_was_saved(cabinet: Cabinet) {
  claim identical(cabinet.saved().opened(), cabinet)
}
