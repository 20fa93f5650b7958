// Where each bottle's tablets have gone. Those in a kept box stay on the books after its last
// day, until another week is started.
import fields
import extra/data_table
import ../rules/bottle { Bottle }
import ../rules/tablets
import ../state

pub data Line {
  id: Int,
  title: Text,
  starting: Text,
  refilled: Text,
  corrected: Text,
  spilled: Text,
  finished: Text,
  placed: Text,
  left: Text,
}

pub Line is fields.Fields

fn in_finished_boxes(bottle: Bottle) -> Int {
  bottle.fill.placed() - bottle.placed_in_all(state.boxes)
}

fn line_for(bottle: Bottle) -> Line {
  Line {
    id: bottle.id,
    title: bottle.medicine.title(),
    starting: tablets.number(bottle.fill.starting),
    refilled: signed(bottle.fill.refilled),
    corrected: signed(bottle.fill.corrected),
    spilled: tablets.number(bottle.fill.spilled),
    finished: tablets.number(in_finished_boxes(bottle)),
    placed: tablets.number(bottle.placed_in_all(state.boxes)),
    left: tablets.number(bottle.fill.left),
  }
}

fn signed(halves: Int) -> Text {
  sign = if halves < 0 { "−" } else if halves > 0 { "+" } else { "" }
  "{sign}{tablets.number(halves.abs())}"
}

fn columns_for(bottles: [Bottle]) -> List<data_table.Column> {
  var columns: List<data_table.Column> = [
    data_table.column("title", "Bottle", sortable: false, cell_class: "wrap"),
    amounts("starting", "Started with"),
  ]
  if bottles.any(bottle => bottle.fill.refilled != 0) {
    columns.push(amounts("refilled", "Refilled"))
  }

  if bottles.any(bottle => bottle.fill.corrected != 0) {
    columns.push(amounts("corrected", "Recounts"))
  }

  if bottles.any(bottle => bottle.fill.spilled > 0) { columns.push(amounts("spilled", "Spilled")) }

  if bottles.any(bottle => in_finished_boxes(bottle) > 0) {
    columns.push(amounts("finished", "In past boxes"))
  }

  columns + [amounts("placed", "Placed"), amounts("left", "Left")]
}

fn amounts(field: Str, label: Str) -> data_table.Column {
  data_table.column(field, label, sortable: false, numeric: true)
}

pub view Ledger() {
  live lines = state.cabinet.bottles.map(line_for)
  live table = data_table.table(
    @lines,
    line => "{line.id}",
    columns_for(state.cabinet.bottles),
    is_paged: false,
  )

  <div class="card stack ledger">
    <h3>"Every tablet, accounted for"</h3>
    <data_table.Table table={@table} label="Tablets placed and left"/>
  </div>
}
