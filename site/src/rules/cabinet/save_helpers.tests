// Helpers for the tests of saves, where dates are days of March 2027.
import json
import ../cabinet { Cabinet }
import ../calendar { Day }
import ../fill { Cell, Status }

pub fn march(date: Int) -> Day { 20_877 + date }

fn evenings(dates: [Int], title: Str = "") -> Text {
  dates
    .map(date => "\{{title}\"day\":{march(date)},\"time_of_day\":\"evening\",\"dose\":2}")
    .join(",")
}

const template = """
  \{"start":20891,"passed":0,"bottles":[\{"id":1,"medicine":\{"name":"A","strength":"","note":"",
  "look":\{"color":"white","shape":"round"},"directions":\{"steps":[\{"first_day":20878,
  "rhythm":"daily","doses":\{"evening":2}}],"last_day":LAST_DAY}},"fill":\{"cells":[CELLS],
  "passed":0,"starting":STARTING,"refilled":0,"corrected":0,"left":LEFT},
  "earlier_doses":[DOSES],"passed_over":PASSED_OVER}],"earlier_gaps":[GAPS],
  "counted":[[2,[\{"id":1,"amount":2}]]],"has_passed_over":false,"next_id":2}
  """

// A `WeekV1` for Mar 14, with one bottle, which gives one tablet each evening.
pub fn saved_v1(
  placed: [Int],
  gaps: [Int],
  tablets: Int,
  last_date: Int = 31,
  passed_over: Int = 0,
) -> Text {
  cells = List.filled_by(28, at => {
    date = 14 + at / 4
    json.encode(
      if at % 4 == 2 and date <= last_date {
        Cell { dose: 2, is_placed: placed.has(date) }
      } else {
        Cell { dose: 0 }
      }
    )
  })

  template
    .replace("LAST_DAY", "{march(last_date)}")
    .replace("CELLS", cells.join(",").replace(`,"is_out_of_turn":false`, ""))
    .replace("STARTING", "{2 * (tablets + placed.count(date => date >= 14))}")
    .replace("LEFT", "{2 * tablets}")
    .replace("DOSES", evenings(placed.filter(date => date < 14)))
    .replace("PASSED_OVER", "{passed_over}")
    .replace("GAPS", evenings(gaps, title: `"title":"A",`))
}

pub fn open_on(date: Int, text: Str) -> Cabinet {
  var cabinet = json.decode<Cabinet>(text)
  cabinet.catch_up(march(date))
  expect json.decode<Cabinet>(json.encode(cabinet)) == cabinet
  cabinet
}

pub fn dates(cabinet: Cabinet, status: Status) -> List<Int> {
  cabinet.bottles[0].fill.compartments(status).map(at => cabinet.span.day_of(at) - march(0))
}

// The first and last dates of each box that's shown on `date`.
pub fn boxes(cabinet: Cabinet, date: Int = 1) -> List<(Int, Int)> {
  cabinet.boxes_on(march(date)).map(box => (box.first_day - march(0), box.last_day - march(0)))
}
