// The saved shape of the person's box, and the controls that set it.
import storage
import ../rules/bottle { Bottle }
import ../rules/calendar { Day, TimeOfDay }
import ../rules/layout { FirstLid, Layout }
import ../state

live saved = storage.slot("layout", Layout {})

pub live rows = rows_for(state.cabinet.bottles)

pub fn columns_for(start: Day) -> List<Int> { @saved.value.columns(start) }

pub fn rows_for(bottles: [Bottle]) -> List<TimeOfDay> { @saved.value.rows(bottles) }

fn set_row(row: TimeOfDay, is_there: Bool) {
  @saved.change(it => {
    it.missing_rows.retain(other => other != row)
    if not is_there { it.missing_rows.push(row) }
  })
}

pub view BoxShape() {
  <div class="shape card">
    <fieldset>
      <legend>"Rows in your box"</legend>
      <div class="row">
        for row in TimeOfDay.all {
          <label>
            <input
              type="checkbox"
              aria-label="{row.label} row"
              checked={@rows.has(row)}
              disabled={layout.is_row_used(state.cabinet.bottles, row) or @rows == [row]}
              on.change={set_row(row, checked)}
            />
            {row.label}
          </label>
        }
      </div>
      <small class="muted">"A row with a dose in it is always shown."</small>
    </fieldset>
    <label>
      "Its leftmost lid"
      <select value={@saved.value.first_lid} on.change={@saved.change(it => it.first_lid = value)}>
        for lid in FirstLid.all { <option value={lid.name}>{lid.label}</option> }
      </select>
    </label>
  </div>
}
