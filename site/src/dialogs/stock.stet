// The two ways that a bottle's count changes other than by filling: a recount and a refill.
import widgets/dialog
import widgets/toasts
import ../rules/bottle { Bottle }
import ../rules/draft
import ../rules/tablets { Count }
import ../state
import ./take_out

pub table Entry | verb: Str | field: Str                  | hint: Str {
  recount       | "Recount" | "Tablets in the bottle now" | "Leave out the ones that are ticked off as in the box."
  refill        | "Refill"  | "New tablets"               | "Count only the new ones, and check that they're the same strength."
}

pub view StockButton(bottle: Bottle, entry: Entry, ...button) {
  var is_open = false

  <button aria-label="{entry.verb} {bottle.medicine.title()}" on.click={@is_open = true} ...>
    {entry.verb}
  </button>
  if @is_open {
    <StockDialog bottle={bottle} entry={entry} on.close={@is_open = false}/>
  }
}

view StockDialog(bottle: Bottle, entry: Entry, on.close) {
  var typed = ""
  var problem = ""

  fn save() {
    id = bottle.id
    amount = draft.read_count(@typed)
    match entry {
      :recount => {
        if not await take_out.confirm_recount(id, amount) { return }
        state.change(cabinet => cabinet.recount(id, amount))
      }
      :refill => refill(id, amount)
    }

    await on.close()
  }

  heading = "{entry.verb} {bottle.medicine.title()}"

  <dialog.Dialog aria-label={heading} on.close={on.close()}>
    <form on.submit={await save() catch draft.Problem(refusal) { @problem = refusal.message }}>
      <h2>{heading}</h2>
      <p>"By this page's count, the bottle holds {tablets.phrase(bottle.fill.left)}."</p>
      <label>
        {entry.field}
        <input
          autofocus
          inputmode="decimal"
          autocomplete="off"
          value={edit @typed}
          on.input={@problem = ""}
        />
      </label>
      <p class="muted">{entry.hint}</p>
      if not @problem.is_empty() { <p class="danger" role="alert">{@problem}</p> }
      <footer>
        <button type="button" on.click={on.close()}>"Cancel"</button>
        <button class="primary">"Save"</button>
      </footer>
    </form>
  </dialog.Dialog>
}

fn refill(id: Int, amount: Count) {
  state.change(cabinet => cabinet.refill(id, amount))
  bottle = state.cabinet.bottle(id) else return
  toasts.show(
    "{bottle.medicine.title()} now holds {tablets.phrase(bottle.fill.left)}.",
    kind: :success,
  )
}
