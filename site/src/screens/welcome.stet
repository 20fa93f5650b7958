// What someone sees until they've added a bottle.
import ../parts/box { PlannedBox }
import ../rules/cabinet { Cabinet }
import ../rules/calendar { Day }
import ../rules/example
import ../state

fn example_cabinet(start: Day) -> Cabinet {
  var cabinet = Cabinet(start)
  example.add_bottles(edit cabinet)
  cabinet
}

fn try_example() {
  state.change(cabinet => if cabinet.bottles.is_empty() { example.add_bottles(edit cabinet) })
}

pub view Welcome(on.add) {
  live sample = example_cabinet(state.cabinet.span.start)

  <div class="welcome">
    <div class="stack">
      <h2>"Fill the week one bottle at a time, and never lose your place."</h2>
      <ol>
        <li><b>"Copy each label."</b>" Half tablets, alternate days and tapers all fit."</li>
        <li><b>"Fill what lights up."</b>" If the phone rings, your place is saved."</li>
        <li><b>"Count each compartment."</b>" Anything short goes on a refill list."</li>
      </ol>
      <div class="row">
        <button class="primary large" on.click={on.add()}>"Add a bottle"</button>
        <button class="large" on.click={try_example()}>"Try an example"</button>
      </div>
    </div>
    <div class="bench">
      <PlannedBox label="An example week" box={@sample.chosen_box()} bottles={@sample.bottles}/>
      <p class="muted">"In this example, the blue capsules run out after four nights."</p>
    </div>
  </div>
}
