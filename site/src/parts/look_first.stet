// An old save can't settle what its kept boxes hold, so a lit dose may already be in one.
import ../rules/bottle { Bottle }
import ../rules/span { DatedBox }
import ../state
import ./which_box

// Goes wherever the bottle's doses are asked for in `boxes`, and draws nothing if there's no doubt.
pub view LookFirst(bottle: Bottle, boxes: [DatedBox]) {
  in_doubt = bottle.boxes_with(boxes.filter(box => state.cabinet.span.is_in_doubt(box)), :lit)

  if in_doubt.is_empty() { return }

  <p class="alert warning" role="alert">
    <span>
      <b>"Look first."</b>
      " An old save can't tell what's in {which_box.name(in_doubt)}, so a dose may already be in. "
      "If it's there, tick it off without adding another, and then recount the bottle."
    </span>
  </p>
}
