// Pictures of tablets and bottles. The same facts are always given in words beside them.
import ../rules/medicine { Look }
import ../rules/tablets { Dose }

// More tablets than this can't be counted at a glance, so they're drawn as one and a number.
const most_drawn = 6

const most_in_bottle = 8

pub view Pill(look: Look, is_half: Bool = false) {
  <i class="pill {look.shape.name} {look.color.name}" class.half={is_half}></i>
}

pub view Pills(look: Look, dose: Dose, is_faint: Bool = false) {
  whole = dose / 2

  <span class="pills" class.faint={is_faint} aria-hidden="true">
    if whole > most_drawn {
      <span class="many">"{whole}×" <Pill look={look}/></span>
    } else {
      for _ in 0..whole { <Pill look={look}/> }
    }
    if dose % 2 == 1 { <Pill look={look} is_half={true}/> }
  </span>
}

pub view Vial(look: Look, holds: Int, is_open: Bool = false) {
  <span class="vial" class.open={is_open} aria-hidden="true">
    <span class="cap"></span>
    <span class="glass">
      for _ in 0..min(holds.ceil_div(2), most_in_bottle) { <Pill look={look}/> }
    </span>
  </span>
}
