// What one compartment holds, from all the bottles together.
import ./bottle { Bottle }
import ./calendar { Compartment }
import ./fill { Status }
import ./medicine { Look }
import ./tablets { Dose }

// One bottle's dose for one compartment.
pub data Portion { key bottle_id: Int, title: Text, look: Look, dose: Dose, status: Status }

pub fn Portion.is_gap(self) -> Bool { @status is :short | :missed }

pub fn portion(bottle: Bottle, at: Compartment) -> Portion {
  require at < bottle.fill.cells.size
  claim result.bottle_id == bottle.id and result.title == bottle.medicine.title()
  claim result.dose == bottle.fill.cells[at].dose and result.status == bottle.fill.status(at)

  Portion {
    bottle_id: bottle.id,
    title: bottle.medicine.title(),
    look: bottle.medicine.look,
    dose: bottle.fill.cells[at].dose,
    status: bottle.fill.status(at),
  }
}

pub fn portions(bottles: [Bottle], at: Compartment) -> List<Portion> {
  require every bottle in bottles { at < bottle.fill.cells.size }

  bottles.map(bottle => portion(bottle, at)).filter(it => it.dose > 0)
}

// What's in the compartment now, and its gaps. This leaves out doses that are waiting to go in.
pub fn settled(bottles: [Bottle], at: Compartment) -> List<Portion> {
  require every bottle in bottles { at < bottle.fill.cells.size }
  claim every bottle in bottles {
    result.has(portion(bottle, at)) == (bottle.fill.status(at) is :placed | :short | :missed)
  }

  portions(bottles, at).filter(it => it.status != :lit)
}

pub fn gaps(bottles: [Bottle], at: Compartment) -> List<Portion> {
  require every bottle in bottles { at < bottle.fill.cells.size }

  // A dose that isn't in the box, and isn't about to go in, is always among the gaps.
  claim every bottle in bottles {
    cell = bottle.fill.cells[at]
    is_left_out = cell.dose > 0 and not cell.is_placed and bottle.fill.status(at) != :lit
    result.has(portion(bottle, at)) == is_left_out
  }

  portions(bottles, at).filter(it => it.is_gap())
}

// What someone sees when they look in a compartment. Halves of two medicines are two pieces, and
// never add up to one tablet.
pub data Pieces { whole: Int, halves: Int }

pub fn Pieces.total(self) -> Int { @whole + @halves }

pub fn pieces(bottles: [Bottle], at: Compartment) -> Pieces {
  require every bottle in bottles { at < bottle.fill.cells.size }
  claim 2 * result.whole + result.halves == bottles.sum(bottle => bottle.placed_in(at))
  claim result.halves == bottles.count(bottle => bottle.placed_in(at) % 2 == 1)

  var found = Pieces { whole: 0, halves: 0 }
  for bottle in bottles {
    found.whole += bottle.placed_in(at) / 2
    found.halves += bottle.placed_in(at) % 2
  }

  found
}
