// Changing how many boxes the sitting has.
part of cabinet

// A box can't be dropped once its first day has come, and a sitting that's over can't change.
pub fn Cabinet.can_have(self, box_count: BoxCount) -> Bool {
  spec first_dropped = 4 * (@span.start + 7 * box_count - @span.origin)
  claim result
    == (@passed < @span.size()
      and @passed < first_dropped
      and every bottle in @bottles { bottle.fill.passed <= first_dropped })

  size = @span.resized(box_count).size()
  not @is_over() and @passed < size and @bottles.all(bottle => bottle.fill.passed <= size)
}

// Adds empty boxes to the sitting, or drops its last ones and takes their tablets back.
pub fn Cabinet.set_box_count(edit self, box_count: BoxCount) {
  claim if (old self).can_have(box_count) {
    identical(@span, (old @span).resized(box_count))
  } else {
    identical(self, old self)
  }

  claim @passed == old @passed and @open_id == old @open_id and @bottles.size == old @bottles.size

  // No tablet appears or goes missing, none moves in a box that stays, and a new box is empty.
  claim every i, was in old @bottles {
    fill = @bottles[i].fill
    @bottles[i] == Bottle { ..was, fill }
      and fill.placed() + fill.left == was.fill.placed() + was.fill.left
      and every at, cell in fill.cells {
        if at < was.fill.cells.size { cell == was.fill.cells[at] } else { not cell.is_placed }
      }
  }

  // The boxes that stay keep their counts, and those that are dropped lose theirs.
  claim every at in 0..max(@span.size(), (old @span).size()) {
    time = 4 * @span.origin + at
    @counted.get(time) == if at < @span.size() { (old @counted).get(time) } else { none }
  }

  if not @can_have(box_count) { return }
  span = @span.resized(box_count)
  var counted = copy @counted
  counted.retain((time, _) => time < span.time_at(span.size()))
  self = Cabinet { ..self, span, bottles: @bottles.map(bottle => bottle.resized(span)), counted }
}
