import test_tabs { BrowserTab, css, wait }
import ../steps {
  add_bottle, choose_week, come_back, come_back_20s_before_midnight, fill_box_by_box, march,
  open_example, open_filled_sitting, open_from_shelf, open_sitting, step,
}

with test_tabs

fn show_slips(tab: BrowserTab) {
  tab.click("Refills")
  tab.click(css(".bench header button"))
}

// What one slip has for a time of day: the pieces, and then a line for each medicine.
fn lines(tab: BrowserTab, number: Int, time_of_day: Str) -> List<Text> {
  within = ".slip:nth-of-type({number}) .{time_of_day} tr"
  List.filled_by(
    tab.count(css(within)),
    i => tab.texts(css("{within}:nth-child({i + 1}) > *")).join(" | "),
  )
}

fn times(count: Int, cell: Str) -> Text { " | {cell}".repeat(count) }

test "a slip marks every dose that isn't in, even one that's lit" {
  set_time_limit(120s)
  tab = open_sitting(10, 2)
  open_from_shelf(tab, 1)
  for _ in 0..9 { step(tab, "It's in") }
  step(tab, "Close it for now")
  show_slips(tab)
  expect tab.texts(css(".slip h2")) == ["Box for Mar 7 to Mar 13", "Box for Mar 14 to Mar 20"]
  expect tab.texts(css(".printed")) == List.filled(2, "Printed on Monday, Mar 1, 2027.")
  expect tab.texts(css(".verdict")) == [
    "Nothing is missing.",
    "5 doses are missing from this box. Ask whoever filled it, or your pharmacist.",
  ]

  expect lines(tab, 1, "morning") == ["Morning{times(7, "Empty")}"]
  expect lines(tab, 1, "evening") == ["Evening{times(7, "1 piece")}", "A{times(7, "1")}"]
  expect lines(tab, 2, "evening") == [
    "Evening{times(2, "1 piece")}{times(5, "Empty")}",
    "A{times(2, "1")}{times(5, "Missing 1")}",
  ]
}

test "a slip describes each medicine, and follows the lids of the person's box" {
  set_time_limit(120s)
  tab = open_example()
  tab.type("Its leftmost lid", "Monday")
  for _ in 0..4 { fill_box_by_box(tab) }
  show_slips(tab)
  expect tab.texts(css(".medicines li")) == [
    "Samplamine 500 mg: white oval tablet. Take with food",
    "Demoxin 5 mg: pink round tablet.",
    "Examplone 10 mg: orange round tablet.",
    "Fictatin 20 mg: blue capsule.",
  ]

  expect tab.texts(css(".slip thead span")) == march(8, 13) + ["Mar 7"]
  expect lines(tab, 1, "evening") == [
    "Evening{times(7, "2 pieces")}",
    "Samplamine 500 mg{times(7, "1")}",
    "Demoxin 5 mg | ½ | 1 | ½ | 1 | ½ | 1 | 1",
  ]
  expect lines(tab, 1, "bedtime")[1] == "Fictatin 20 mg{times(3, "1")}{times(3, "Missing 1")} | 1"
}

test "a box with one row, that begins on the week's first day, has a picture and a slip to match" {
  set_time_limit(120s)
  tab = open_sitting(30, 1)
  choose_week(tab, "2027-03-10")
  tab.click("Bottles")
  tab.type("Its leftmost lid", "The week's first day")
  for row in ["Morning", "Noon", "Bedtime"] { tab.click("{row} row") }
  tab.reload()
  expect tab.count(css(".well")) == 7 and tab.texts(css(".lid small")) == march(10, 16)
  expect tab.texts(css(".lid b")).join(" ").upper_ascii() == "WED THU FRI SAT SUN MON TUE"

  show_slips(tab)
  expect tab.texts(css(".slip thead span")) == march(10, 16)
  expect tab.texts(css(".slip tbody th")) == ["Evening", "A"]
}

test "a kept box's slip has just its own days, and doesn't say that a past dose is still in" {
  set_time_limit(120s)
  tab = come_back(open_filled_sitting(8, 2), 15)
  choose_week(tab, "2027-03-17")
  show_slips(tab)
  expect tab.texts(css(".slip h2"))
    == ["Box for Mar 14 to Mar 16", "Box for Mar 17 to Mar 23", "Box for Mar 24 to Mar 30"]
  expect lines(tab, 1, "evening")
    == ["Evening | Past | Past | Empty", "A | (1){times(2, "Missing 1")}"]
}

test "slips that are printed just after midnight give the new day" {
  tab = come_back_20s_before_midnight(open_example())
  show_slips(tab)
  wait(30s)
  tab.click("Print, one to a sheet")
  expect tab.texts(css(".printed")) == ["Printed on Tuesday, Mar 2, 2027."]
}

test "the slips fit a phone, and only they are printed" {
  set_time_limit(120s)
  tab = open_sitting(10, 2)
  tab.resize(360, 640)
  show_slips(tab)
  expect not tab.overflows_horizontally(css("dialog.slips"))
  expect tab.is_visible("Close") and tab.is_visible("Refill list")
  tab.set_printing(true)
  expect not tab.is_visible("Close") and not tab.is_visible("Refill list")
  expect tab.is_visible(css(".slip:nth-of-type(2)"))
}

// Inside its margins, a sheet of A4 or Letter has at least 660 by 912 pixels.
test "a slip with a dozen medicines, all missing, stays on one sheet" {
  set_time_limit(120s)
  tab = open_sitting(0, 1)
  for i in 1..12 {
    add_bottle(tab, "Hydrochlorosamplamine {i}", 0, ["Morning", "Bedtime"])
  }

  show_slips(tab)
  tab.resize(660, 912)
  tab.set_printing(true)
  expect tab.count(css(".slip .missing")) == 7 * 23
  expect tab.bounding_box(css(".slip")).height <= 912
}
