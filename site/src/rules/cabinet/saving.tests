// Opens saves that have today's layout, though some lack the fields that were added to it.
import ./save_helpers { boxes, dates, march, open_on, saved_v1 }

test "a week that was saved before sittings opens as it was, with one box to fill" {
  cabinet = open_on(1, saved_v1([7, 8, 9, 10, 14, 15, 16], [11, 12, 13], 0))
  var text = json.encode(cabinet)
  for added in [`,"box_count":1`, `,"was_redirected":false`] {
    expect text.contains(added)
    text = text.replace(added, "")
  }

  expect json.decode<Cabinet>(text) == cabinet and boxes(cabinet) == [(7, 13), (14, 20)]
}

// One box for Mar 7, and one bottle, which gives one tablet each evening.
const march_7_template = """
  \{"stet_version":2,"span":\{"origin":20884,"start":20884,"kept":[],"box_count":1},"passed":0,
  "bottles":[\{"id":1,"medicine":\{"name":"A","strength":"","note":"","look":\{"color":"white",
  "shape":"round"},"directions":\{"steps":[\{"first_day":20878,"rhythm":"daily",
  "doses":\{"evening":2}}]}},"fill":\{"cells":[CELLS],FILL},"passed_over":0}],REST,"next_id":2}
  """

fn saved_v2(is_filled: Bool, fill: Str, rest: Str) -> Text {
  cells = List.filled_by(
    28,
    at => json.encode(
      if at % 4 == 2 { Cell { dose: 2, is_placed: is_filled } } else { Cell { dose: 0 } }
    ),
  )
  march_7_template.replace("CELLS", cells.join(",")).replace("FILL", fill).replace("REST", rest)
}

test "a week that was saved before spills opens as it was, with none" {
  text = saved_v2(
    true,
    `"passed":0,"starting":60,"refilled":4,"corrected":-2,"left":48`,
    `"counted":[[83538,[{"id":1,"amount":2}]]],"has_passed_over":false,"was_redirected":true`,
  )
  cabinet = open_on(1, text)
  fill = cabinet.bottles[0].fill
  expect (fill.starting, fill.refilled, fill.corrected, fill.spilled, fill.left)
    == (60, 4, -2, 0, 48)
  expect dates(cabinet, :placed) == [7, 8, 9, 10, 11, 12, 13] and cabinet.is_counted(2)
  expect json.encode(cabinet).contains(`"was_redirected":true`)
}

test "either of a save's two flags keeps its empty sitting from being a plan" {
  (has_passed_over, was_redirected) = (each(false, true), each(false, true))
  text = saved_v2(
    false,
    `"passed":0,"starting":60,"left":60`,
    "\"has_passed_over\":{has_passed_over},\"was_redirected\":{was_redirected}",
  )
  var cabinet = open_on(1, text)
  cabinet.move_to(march(14), march(1))
  kept: List<(Int, Int)> = if has_passed_over or was_redirected { [(7, 13)] } else { [] }
  expect boxes(cabinet) == kept + [(14, 20)]
}

test "a dose that a save has closed ahead of its date was passed over, and stays closed" {
  text = saved_v2(false, `"passed":3,"starting":60,"left":60`, `"has_passed_over":true`)
  var cabinet = open_on(each(7, 31), text)
  cabinet.move_to(march(7), march(7))
  expect dates(cabinet, :missed) == [7] and dates(cabinet, :lit) == [8, 9, 10, 11, 12, 13]
}

test "a save is refused if its days, its ids or its open bottle don't fit" {
  text = saved_v2(false, `"passed":0,"starting":60,"left":60`, `"open_id":1`)
  expect json.try_decode<Cabinet>(text) is not none
  (sound, tampered) = each(
    (`"box_count":1},"passed":0`, `"box_count":1},"passed":29`),
    (`"box_count":1`, `"box_count":2`),
    (`"next_id":2`, `"next_id":1`),
    (`"open_id":1`, `"open_id":2`),
  )
  expect json.try_decode<Cabinet>(text.replace(sound, tampered)) is none
}
