import test_tabs
import ./fill { Status }
import ./cabinet { Cabinet }

// Each of these saves has Mar 14, 2027 as its week, and dates are days of that March.
fn march(date: Int) -> Day { 20_877 + date }

fn evenings(dates: [Int], title: Str = "") -> Text {
  dates
    .map(date => "\{{title}\"day\":{march(date)},\"time_of_day\":\"evening\",\"dose\":2}")
    .join(",")
}

const template = """
  \{"start":20891,"passed":0,"bottles":[\{"id":1,"medicine":\{"name":"A","strength":"","note":"",
  "look":\{"color":"white","shape":"round"},"directions":\{"steps":[\{"first_day":20878,
  "rhythm":"daily","doses":\{"evening":2}}],"last_day":LAST_DAY}},"fill":\{"cells":[CELLS],
  "passed":0,"starting":STARTING,"refilled":0,"corrected":0,"left":LEFT},
  "earlier_doses":[DOSES],"passed_over":PASSED_OVER}],"earlier_gaps":[GAPS],
  "counted":[[2,[\{"id":1,"amount":2}]]],"has_passed_over":false,"next_id":2}
  """

// What the last version saved for one bottle, which gives one tablet each evening.
fn saved(
  placed: [Int],
  gaps: [Int],
  tablets: Int,
  last_date: Int = 31,
  passed_over: Int = 0,
) -> Text {
  cells = List.filled_by(28, at => {
    date = 14 + at / 4
    json.encode(
      if at % 4 == 2 and date <= last_date {
        Cell { dose: 2, is_placed: placed.has(date) }
      } else {
        Cell { dose: 0 }
      }
    )
  })

  template
    .replace("LAST_DAY", "{march(last_date)}")
    .replace("CELLS", cells.join(",").replace(`,"is_out_of_turn":false`, ""))
    .replace("STARTING", "{2 * (tablets + placed.count(date => date >= 14))}")
    .replace("LEFT", "{2 * tablets}")
    .replace("DOSES", evenings(placed.filter(date => date < 14)))
    .replace("PASSED_OVER", "{passed_over}")
    .replace("GAPS", evenings(gaps, title: `"title":"A",`))
}

fn open_on(date: Int, text: Str) -> Cabinet {
  var cabinet = json.decode<Cabinet>(text)
  cabinet.catch_up(march(date))
  expect json.decode<Cabinet>(json.encode(cabinet)) == cabinet
  cabinet
}

fn dates(cabinet: Cabinet, status: Status) -> List<Int> {
  cabinet.bottles[0].fill.compartments(status).map(at => cabinet.span.day_of(at) - march(0))
}

fn boxes(cabinet: Cabinet) -> List<(Int, Int)> {
  cabinet.boxes().map(box => (box.first_day - march(0), box.last_day - march(0)))
}

test "an old week opens with its count, its doses, its gaps and what was counted" {
  cabinet = open_on(1, saved([14, 15], [], 1))
  expect boxes(cabinet) == [(14, 20)] and cabinet.bottles[0].fill.left == 2
  expect dates(cabinet, :placed) == [14, 15] and dates(cabinet, :short) == [17, 18, 19, 20]
  expect cabinet.is_counted(2) and not cabinet.is_counted(6)
}

test "an earlier box is kept, and its gaps come first" {
  cabinet = open_on(1, saved([7, 8, 9, 10], [11, 12, 13], 4))
  expect boxes(cabinet) == [(7, 13), (14, 20)] and cabinet.bottles[0].fill.left == 2 * 4
  expect dates(cabinet, :placed) == [7, 8, 9, 10] and dates(cabinet, :lit) == [11, 12, 13, 14]
}

test "no gap is made up for a day that had been taken, or was skipped" {
  cabinet = open_on(4, saved([4, 5, 6, 7, 8], [9], 0))
  expect boxes(cabinet) == [(4, 6), (7, 9), (14, 20)]
  expect dates(cabinet, :missed) == [] and dates(cabinet, :short)[..2] == [9, 14]
}

test "doses that were filled out of turn stay in, until a recount asks for them" {
  var cabinet = open_on(1, saved([7, 8, 9, 10, 14, 15, 16], [11, 12, 13], 0))
  expect dates(cabinet, :placed) == [7, 8, 9, 10, 14, 15, 16] and cabinet.is_counted(28 + 2)
  expect dates(cabinet, :short) == [11, 12, 13, 17, 18, 19, 20]
  cabinet.recount(1, 0)
  expect dates(cabinet, :placed) == [7, 8, 9, 10] and dates(cabinet, :lit) == [11, 12, 13]
}

test "doses that were taken out by hand aren't asked for again" {
  var cabinet = open_on(9, saved([7, 8, 9, 10, 11, 12, 13], [], 27, last_date: 9))
  expect dates(cabinet, :placed) == [7, 8, 9]
  cabinet.move_to(march(10), march(9))
  expect cabinet.bottles[0].fill.left == 2 * 27
}

test "a dose that was passed over in an earlier box stays closed" {
  cabinet = open_on(12, saved([], [12, 13], 1, passed_over: 4 * march(12) + 3))
  expect dates(cabinet, :missed) == [12] and dates(cabinet, :lit) == [13]
}

test "gaps after the old week come back if their days are skipped" {
  var cabinet = open_on(1, saved([14, 15, 16, 17, 18, 19, 20], [21, 22], 2))
  expect boxes(cabinet) == [(14, 20)]
  cabinet.move_to(march(28), march(1))
  expect dates(cabinet, :lit) == [21, 22]
}

test "an old week is still refused if its counts or its doses have been tampered with" {
  (sound, tampered) = each((`"left":2`, `"left":3`), (`"evening":2`, `"evening":4`))
  expect json.try_decode<Cabinet>(saved([14], [], 1).replace(sound, tampered)) is none
}

test "the page opens an old week, and orders for its earlier box" with test_tabs {
  tab = test_tabs.open_tab("/")
  tab.store(:unsent, "week", saved([7, 8, 9, 10], [11, 12, 13], 0))
  tab.reload()
  tab.click("Refills")
  expect tab.has_text(test_tabs.css(".order"), "10 tablets before Thursday evening, Mar 11, or 17")
}

test "a week that was saved before sittings opens as it was, with one box to fill" {
  cabinet = open_on(1, saved([7, 8, 9, 10, 14, 15, 16], [11, 12, 13], 0))
  var text = json.encode(cabinet)
  for added in [`,"box_count":1`, `,"was_redirected":false`] {
    expect text.contains(added)
    text = text.replace(added, "")
  }

  expect json.decode<Cabinet>(text) == cabinet and boxes(cabinet) == [(7, 13), (14, 20)]
}

test "doses that were filled out of turn stay in as boxes are added and dropped" {
  before = open_on(1, saved([7, 8, 9, 10, 14, 15, 16], [11, 12, 13], 0))
  var cabinet = copy before
  cabinet.set_box_count(3)
  expect dates(cabinet, :placed) == dates(before, :placed) and dates(cabinet, :lit) == []
  cabinet.set_box_count(1)
  expect cabinet == before
}

test "doses that were filled out of turn stay in through a spill, unless it's their own" {
  var cabinet = open_on(1, saved([7, 8, 9, 10, 14, 15, 16], [11, 12, 13], 0))
  for date in [8, 15] { cabinet.spill(4 * (date - 7) + 2) }
  expect dates(cabinet, :placed) == [7, 9, 14, 16] and dates(cabinet, :lit) == [8]
  expect cabinet.bottles[0].fill.left == 2 and cabinet.bottles[0].fill.spilled == 4
}

// What the version before spills saved, with Mar 7 as its week.
const before_spills = """
  \{"stet_version":2,"span":\{"origin":20884,"start":20884,"kept":[],"box_count":1},"passed":0,
  "bottles":[\{"id":1,"medicine":\{"name":"A","strength":"","note":"","look":\{"color":"white",
  "shape":"round"},"directions":\{"steps":[\{"first_day":20878,"rhythm":"daily",
  "doses":\{"evening":2}}]}},"fill":\{"cells":[CELLS],"passed":0,"starting":60,"refilled":4,
  "corrected":-2,"left":48},"passed_over":0}],"counted":[[83538,[\{"id":1,"amount":2}]]],
  "has_passed_over":false,"was_redirected":true,"next_id":2}
  """

test "a week that was saved before spills opens as it was, with none" {
  cells = List.filled_by(
    28,
    at => json.encode(
      if at % 4 == 2 { Cell { dose: 2, is_placed: true } } else { Cell { dose: 0 } }
    ),
  )
  cabinet = open_on(1, before_spills.replace("CELLS", cells.join(",")))
  fill = cabinet.bottles[0].fill
  expect (fill.starting, fill.refilled, fill.corrected, fill.spilled, fill.left)
    == (60, 4, -2, 0, 48)
  expect dates(cabinet, :placed) == [7, 8, 9, 10, 11, 12, 13] and cabinet.is_counted(2)
  expect json.encode(cabinet).contains(`"was_redirected":true`)
}
