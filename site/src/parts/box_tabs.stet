// Chooses which box to look at, when there are several. Looking changes nothing that's saved.
import widgets/tabs
import ../rules/bottle { Bottle, count_gaps }
import ../rules/span { DatedBox }
import ../state
import ../words

// The box that the person chose, unless its last day has ended or the boxes have changed since.
pub fn still_there(chosen: DatedBox?) -> DatedBox? { state.boxes.first_where(box => box == chosen) }

// The tabs take one row or two, for as long as that leaves each wide enough to tap on a phone.
fn count_columns(boxes: Int) -> Int {
  if boxes <= 4 { boxes } else { min(boxes.ceil_div(2), 6) }
}

pub view BoxTabs(
  id: HtmlName,
  shown: DatedBox,
  bottles: [Bottle],
  on.select: DatedBox,
  children: view(),
) {
  if state.has_several_boxes {
    <tabs.Tabs
      id={id}
      class="box-tabs"
      style.--columns="{count_columns(state.boxes.size)}"
      aria-label="Boxes"
      items={state.boxes}
      selected={shown}
      on.select={on.select(value)}
    >
      view label(box) {
        gaps = count_gaps(bottles, [box])
        <span>
          {words.date(box.first_day)}
          if box.last_day > box.first_day {
            <span class="last-day">" to {words.date(box.last_day)}"</span>
          }
        </span>
        if gaps > 0 {
          " " <span class="badge danger">{gaps.with_noun("gap", "gaps")}</span>
        }
      }
    </tabs.Tabs>
    <tabs.Panel id={id}>children()</tabs.Panel>
  } else {
    children()
  }
}
