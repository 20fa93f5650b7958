// The form for copying a label, beside the week that it would make.
import icons { Icon }
import router
import widgets/dialog
import ../parts/box { PlannedBoxes }
import ../parts/label { Label }
import ../parts/pills { Pill }
import ../rules/bottle { Bottle }
import ../rules/directions { Directions }
import ../rules/draft { Draft, StepDraft }
import ../rules/fill { Fill }
import ../rules/medicine { Color, Look, Medicine, Shape }
import ../state
import ./question
import ./step_fields { StepFields }
import ./take_out

// With no bottle, this adds one.
pub view Editor(bottle: Bottle? = none, on.close) {
  var original = first_draft(bottle)
  var typed = first_draft(bottle)
  var count = ""
  var problem = ""

  live has_changes = @typed != @original or not @count.is_empty()

  task guard_changes {
    run while @has_changes

    await router.ask_before_leaving("Discard what you've typed?")
  }

  fn save() {
    entered = @typed.read()
    if state.cabinet.has_twin(entered, bottle?.id) {
      fail draft.Problem {
        message: "That's already on your list. Edit or refill that bottle instead.",
      }
    }

    if bottle is some(existing) {
      latest = draft.from_medicine(existing.medicine)
      if latest != @original {
        @original = latest
        fail draft.Problem {
          message: "Another tab has changed this label. Cancel to see it, or save again to replace it.",
        }
      }

      if not await take_out.confirm_revision(existing.id, entered) { return }
      state.change(cabinet => cabinet.revise(existing.id, entered))
    } else {
      counted = draft.read_count(@count)
      state.change(cabinet => cabinet.add(entered, counted))
    }

    await on.close()
  }

  action cancel() {
    skip if running

    if not @has_changes or await confirm_discard() { await on.close() }
  }

  <dialog.AlertDialog class="editor" aria-label="Copy the label" on.close={cancel()}>
    <form
      on.submit={await save() catch draft.Problem(refusal) { @problem = refusal.message }}
      on.input={@problem = ""}
    >
      <div class="fields stack">
        <h2>"Copy the label"</h2>
        <div class="pair">
          <label>"Medicine" <input autofocus autocomplete="off" value={edit @typed.name}/></label>
          <label>
            "Strength (optional)" <input autocomplete="off" value={edit @typed.strength}/>
          </label>
          if bottle is none {
            <label>
              "Tablets in the bottle now"
              <input inputmode="decimal" autocomplete="off" value={edit @count}/>
            </label>
          }
          <label>"Note (optional)" <input autocomplete="off" value={edit @typed.note}/></label>
        </div>
        if bottle is not none and @typed.strength != @original.strength {
          <p class="alert warning">
            "Only change this to mend a typo. Tablets of another strength need a bottle of their own."
          </p>
        }
        <LookFields look={edit @typed.look}/>
        <DirectionFields typed={edit @typed}/>
      </div>
      <Preview typed={@typed}/>
      <footer>
        <p class="danger" role="alert">{@problem}</p>
        <button type="button" on.click={cancel()}>"Cancel"</button>
        <button class="primary">"Save bottle"</button>
      </footer>
    </form>
  </dialog.AlertDialog>
}

// New directions start today, so that they cover whichever week is chosen afterward.
fn first_draft(bottle: Bottle?) -> Draft {
  if bottle is some(existing) {
    draft.from_medicine(existing.medicine)
  } else {
    draft.blank(state.today)
  }
}

fn confirm_discard() -> Bool {
  await question.confirm_deliberately(
    "Discard what you've typed?",
    accept: "Discard",
    decline: "Keep typing",
    is_destructive: true,
  )
}

view LookFields(edit look: Look) {
  <div class="looks">
    <div role="group" aria-label="Color">
      for color in Color.all {
        <button
          type="button"
          class="plain"
          aria-label={color.name}
          aria-pressed={@look.color == color}
          on.click={@look.color = color}
        >
          <Pill look={Look { color }}/>
        </button>
      }
    </div>
    <div role="group" aria-label="Shape">
      for shape in Shape.all {
        <button
          type="button"
          class="plain"
          aria-label={shape.name}
          aria-pressed={@look.shape == shape}
          on.click={@look.shape = shape}
        >
          <Pill look={Look { color: @look.color, shape }}/>
        </button>
      }
    </div>
  </div>
}

view DirectionFields(edit typed: Draft) {
  <h3>"Directions"</h3>
  for index, _ in @typed.steps key index {
    <StepFields
      step={edit @typed.steps[index]}
      number={if @typed.steps.size > 1 { index + 1 } else { none }}
      length={@typed.length_of_step(index)}
      on.remove={_ = @typed.steps.remove(index)}
    />
  }
  <div class="pair">
    <button type="button" on.click={@typed.steps.push(StepDraft {})}>
      <Icon name={icons.trending_down}/>"Add a dose change"
    </button>
    <label>"Last day (if it ends)" <input type="date" value={edit @typed.last_day}/></label>
  </div>
}

view Preview(typed: Draft) {
  readable = typed.read_directions() catch _ { Directions { steps: [] } }
  entered = Medicine { name: typed.name, look: typed.look, directions: readable }
  doses = state.cabinet.span.doses(readable)
  full_bottle = Bottle { id: 0, medicine: entered, fill: Fill(doses, doses.sum(dose => Int(dose))) }

  <aside class="bench">
    <h3>"Does this match the label?"</h3>
    if readable.steps.is_empty() {
      <p class="muted">"The week appears here once the directions are complete."</p>
    } else {
      <Label medicine={entered}/>
    }
    <PlannedBoxes id="preview" label="This bottle's week" bottles={[full_bottle]}/>
  </aside>
}
