// Writing off a compartment that has spilled.
part of cabinet

// Passing over one bottle's dose says that its time has passed, and that goes for every bottle.
pub fn Cabinet.can_spill(self, at: Compartment) -> Bool {
  require at < @span.size()
  claim result
    == (at >= @passed
      and (every bottle in @bottles { at >= bottle.fill.passed })
      and any bottle in @bottles {
        bottle.fill.cells[at].is_placed and bottle.fill.cells[at].dose > 0
      })

  at >= @passed
    and @bottles.all(bottle => at >= bottle.fill.passed)
    and @bottles.any(bottle => bottle.placed_in(at) > 0)
}

// Writes off all that's in one compartment.
pub fn Cabinet.spill(edit self, at: Compartment) {
  require at < @span.size()
  claim (old self).can_spill(at) or identical(self, old self)
  claim identical(@span, old @span) and @passed == old @passed and @open_id == old @open_id
  claim @bottles.size == old @bottles.size
  claim every other: Int {
    other == @span.time_at(at) or @counted.get(other) == (old @counted).get(other)
  }

  claim if (old self).can_spill(at) {
    @needs_count(at) and every i, was in old @bottles {
      @bottles[i] == Bottle { ..was, fill: was.fill.after_spill(at) }
    }
  }

  // Each bottle loses just what it had there, from the books for good.
  claim every i, was in old @bottles {
    fill = @bottles[i].fill
    if (old self).can_spill(at) {
      @bottles[i].placed_in(at) == 0
        and fill.spilled == was.fill.spilled + was.placed_in(at)
        and fill.placed() + fill.left == was.fill.placed() + was.fill.left - was.placed_in(at)
    }
  }

  // A sitting that this empties isn't mistaken for a plan, which would hide its gaps.
  claim if (old self).sitting_has(:placed) { @use() == :touched }

  if not @can_spill(at) { return }
  if @bottles.any(bottle => takes_from_sitting(@span, bottle.fill, bottle.fill.after_spill(at))) {
    @was_touched = true
  }

  @bottles = @bottles.map(bottle => Bottle { ..bottle, fill: bottle.fill.after_spill(at) })
  _ = @counted.swap_remove(@span.time_at(at))
}
