// Chooses which box to look at, when there are several. Looking changes nothing that's saved.
import widgets/tabs
import ../rules/span { DatedBox }
import ../rules/week { Bottle }
import ../state
import ../words

// The box that the person chose, unless its last day has ended or the boxes have changed since.
pub fn still_there(chosen: DatedBox?) -> DatedBox? { state.boxes.first_where(box => box == chosen) }

pub view BoxTabs(
  id: HtmlName,
  shown: DatedBox,
  bottles: [Bottle],
  on.select: DatedBox,
  children: view(),
) {
  if state.has_several_boxes {
    <tabs.Tabs
      id={id}
      class="box-tabs"
      aria-label="Boxes"
      items={state.boxes}
      selected={shown}
      on.select={on.select(value)}
    >
      view label(box) {
        gaps = bottles.sum(bottle => bottle.gaps_in(box).size)
        <span>{words.dates(box)}</span>
        if gaps > 0 {
          " " <span class="badge danger">{gaps.with_noun("gap", "gaps")}</span>
        }
      }
    </tabs.Tabs>
    <tabs.Panel id={id}>children()</tabs.Panel>
  } else {
    children()
  }
}
