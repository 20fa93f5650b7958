// Adding, changing and removing bottles, and entering what they hold.
part of cabinet

// A label that's entered twice would double its doses. Case and spaces don't make a title
// different.
pub fn Cabinet.has_twin(self, medicine: Medicine, own_id: Int?) -> Bool {
  @bottles.any(
    bottle => bottle.id != own_id and bottle.medicine.title_key() == medicine.title_key()
  )
}

pub fn Cabinet.add(edit self, medicine: Medicine, count: Count) {
  claim @has_same_boxes_as(old self) and @open_id == old @open_id
  claim @bottles.size == old @bottles.size + 1
  claim every i, was in old @bottles { identical(@bottles[i], was) }
  claim @bottles.last() is some(added)
    and added.medicine == medicine
    and added.fill.is_untouched(count)
    and added.fill.passed == @passed

  var fill = Fill(@span.doses(medicine.directions), count)
  fill.pass_to(@passed)
  @bottles.push(Bottle { id: @next_id, medicine, fill })
  @next_id += 1
}

pub fn Cabinet.revise(edit self, id: Int, medicine: Medicine) {
  claim @has_same_boxes_as(old self) and @open_id == old @open_id
  claim @bottles.size == old @bottles.size
  claim every i, was in old @bottles {
    if was.id == id {
      fill = was.fill.redirected(@span.doses(medicine.directions))
      @bottles[i] == Bottle { ..was, medicine, fill }
    } else {
      identical(@bottles[i], was)
    }
  }

  // A sitting that this empties isn't mistaken for a plan.
  claim if (old self).sitting_has(:placed) { @use() == :touched }

  edit bottle = @bottles[@position(id) else return]
  before = copy bottle.fill
  bottle.fill.redirect(@span.doses(medicine.directions))
  bottle.medicine = medicine
  if takes_from_sitting(@span, before, bottle.fill) { @was_touched = true }
}

pub fn Cabinet.remove(edit self, id: Int) {
  claim @has_same_boxes_as(old self)
  claim identical(@bottles, (old @bottles).filter(bottle => bottle.id != id))
  claim old @open_id == id or @open_id == old @open_id

  @close(id)
  @bottles.retain(bottle => bottle.id != id)
}

pub fn Cabinet.recount(edit self, id: Int, counted: Count) {
  claim @differs_only_in_fill(old self, id)
  claim every i, was in old @bottles {
    if was.id == id { @bottles[i].fill == was.fill.recounted(counted) }
  }

  @bottles[@position(id) else return].fill.recount(counted)
}

pub fn Cabinet.refill(edit self, id: Int, added: Count) {
  claim @differs_only_in_fill(old self, id)
  claim every i, was in old @bottles {
    fill = @bottles[i].fill
    if was.id == id {
      fill.left == was.fill.left + added and fill.cells == was.fill.cells
    }
  }

  @bottles[@position(id) else return].fill.refill(added)
}
