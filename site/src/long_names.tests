// Follows someone with nine medicines, whose names are long.
import json
import test_tabs { BrowserTab, css, open_tab }
import ./rules/directions { DayDoses }
import ./rules/fixtures
import ./rules/medicine { Medicine }
import ./rules/cabinet { Cabinet }
import ./steps { set_boxes, step }

with test_tabs

const march_7 = 20_884
const name = "Hydrochlorosamplaminedihydrate extended-release"

// Three boxes are filled, with a tablet from each bottle every evening.
fn open_nine(width: Int) -> BrowserTab {
  var cabinet = Cabinet(march_7, box_count: 3)
  for id in 1..=9 {
    cabinet.add(
      Medicine { ..fixtures.daily(name, DayDoses { evening: 2 }), strength: "{id} mg" },
      60,
    )
    fixtures.fill_from(edit cabinet, id)
  }

  tab = open_tab("/")
  tab.resize(width, 600)
  tab.store(:unsent, "week", json.encode(cabinet))
  tab.reload()
  tab
}

test "the table shows each name whole" {
  set_time_limit(120s)
  tab = open_nine(each(360, 970, 1280))
  tab.click("Count")
  for target in ["It spilled: Sunday evening", "Write it off"] { step(tab, target) }
  for id in 1..=9 {
    expect not tab.overflows_horizontally(css(".ledger td", text: "{name} {id} mg"))
  }

  // That doesn't push the numbers out of sight.
  edges = tab.bounding_box(css(".ledger"))
  cells = tab.bounding_boxes(css(".ledger td"))
  expect cells.size == 9 * 5 and cells.all(cell => cell.x + cell.width <= edges.x + edges.width)
  expect not tab.overflows_horizontally(css("html"))
}

test "a long question opens at its title, with its buttons in view" {
  set_time_limit(120s)
  tab = open_nine(each(360, 1280))
  if each(false, true) {
    tab.click("Count")
    step(tab, "It spilled: Sunday evening")
  } else {
    set_boxes(tab, 1)
  }

  edges = tab.bounding_box(css("dialog.confirm"))
  expect tab.bounding_box(css("dialog.confirm h2")).y >= edges.y >= 0
  button = tab.bounding_box("Go back")
  expect button.y + button.height <= edges.y + edges.height <= 600
  expect not tab.overflows_horizontally(css("dialog.confirm"))
}

test "the question for dropping boxes gives each medicine a line" {
  set_time_limit(120s)
  tab = open_nine(1280)
  set_boxes(tab, 2)
  lines = List.filled_by(9, i => "• 7 tablets of {name} {i + 1} mg")
  expect tab.texts(css("dialog.confirm > p")) == [
    "From the box for Mar 21 to Mar 27, take: {lines.join(" ")} No box will cover Mar 21 to Mar 27.",
  ]

  // Each box has a line of its own, nine for its medicines and a blank one. One more ends it.
  height = tab.bounding_box(css("dialog.confirm > p")).height
  tab.click("Go back")
  set_boxes(tab, 1)
  expect tab.bounding_box(css("dialog.confirm > p")).height * 12 == height * 23
}
