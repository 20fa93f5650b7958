// Follows people who start another week while a box is still in use.
import test_tabs { BrowserTab, css }
import ./steps {
  add_refill, choose_week, come_back, drawn, fill_next_bottle, open_filled_from_a, open_from_shelf,
  step, type_label,
}

with test_tabs

fn open_second_week(count: Int) -> BrowserTab {
  tab = open_filled_from_a(count)
  choose_week(tab, "2027-03-14")
  tab
}

fn open_two_filled_weeks() -> BrowserTab {
  tab = open_second_week(30)
  tab.click("Fill")
  fill_next_bottle(tab)
  tab
}

// Ticks off all that the open bottle lights, and returns the date on the lid above each dose.
fn follow_the_light(tab: BrowserTab) -> List<Text> {
  var lids = List<Text>()
  while tab.is_visible("It's in") {
    lids += tab.texts(css(".day:has(.next) .lid small"))
    step(tab, "It's in")
  }

  step(tab, "Close the bottle")
  lids
}

fn march(first: Int, last: Int) -> List<Text> {
  List.filled_by(last - first + 1, i => "Mar {first + i}")
}

fn look_at(tab: BrowserTab, position: Int) {
  tab.click(css(".box-tabs [role=tab]:nth-child({position})"))
}

const first_box = "Box for Mar 7 to Mar 13"
const second_box = "Box for Mar 14 to Mar 20"

test "a refill goes to the first box's gaps before the second's" {
  set_time_limit(120s)
  tab = open_second_week(4)
  add_refill(tab, "A", "3")
  open_from_shelf(tab, 1)
  expect follow_the_light(tab) == march(11, 13)
}

test "a medicine that's stopped comes out of both boxes, and only once" {
  set_time_limit(120s)
  tab = come_back(open_two_filled_weeks(), 8)
  for target in ["Bottles", "Edit A"] { tab.click(target) }
  tab.type("Last day (if it ends)", "2027-03-09")
  tab.click("Save bottle")
  tab.click("It's back in the bottle")
  expect tab.has_text(css(".stock"), "Holds 27 tablets.")

  tab.click("Change week")
  tab.type("First day", "2027-03-10")
  expect tab.count(css("dialog .alert")) == 0
  tab.click("Start this week")
  expect tab.has_text(css(".stock"), "Holds 27 tablets.")
}

test "a new medicine begins in the box that's in use" {
  set_time_limit(120s)
  tab = come_back(open_second_week(30), 8)
  tab.click("Bottles")
  type_label(tab, "B", 8, ["Morning"])
  tab.type("Starting on", "2027-03-10")
  tab.click("Save bottle")
  open_from_shelf(tab, 2)
  expect follow_the_light(tab) == march(10, 17)
}

test "each screen can show each box with its gaps, and looking changes nothing" {
  set_time_limit(120s)
  tab = open_second_week(4)
  expect tab.texts(css(".box-name")) == [first_box, second_box]
  expect drawn(tab, "evening", ".gap-mark") == [1, 1, 1, 1, 2, 2, 2]
  before = tab.stored(:unsent, "week")
  for screen in ["Bottles", "Fill", "Count"] {
    tab.click(screen)
    expect tab.texts(css(".box-tabs .badge")) == ["3 gaps", "7 gaps"]
    look_at(tab, 1)
    expect tab.texts(css(".box-name")) == [first_box]
    expect drawn(tab, "evening", ".gap-mark") == [0, 0, 0, 0, 1, 1, 1]
    look_at(tab, 2)
    expect tab.texts(css(".box-name")) == [second_box]
    expect drawn(tab, "evening", ".gap-mark") == [1; 7]
  }

  expect before is not none and tab.stored(:unsent, "week") == before
}

test "a box is shown until its last day is over" {
  set_time_limit(120s)
  saturday = come_back(open_second_week(4), 12)
  expect saturday.texts(css(".box-name")) == [first_box, second_box]
  expect saturday.count(css(".missed li")) == 2
  sunday = come_back(saturday, 1)
  expect sunday.count(css(".box")) == 1 and sunday.count(css(".box-name, .missed")) == 0
}

test "a dose in a kept box can be undone, ticked off again or passed over" {
  set_time_limit(120s)
  tab = come_back(open_two_filled_weeks(), 11)
  open_from_shelf(tab, 1)
  look_at(tab, 1)
  for day in ["Saturday", "Friday"] {
    for target in ["{day} evening: 1 tablet", "Undo it"] { step(tab, target) }
  }

  expect tab.texts(css(".sum dd")) == ["12", "18", "30"]
  for target in ["Its time has passed", "Leave it unfilled"] { step(tab, target) }
  expect drawn(tab, "evening", ".gap-mark") == [0, 0, 0, 0, 0, 1, 0]
  step(tab, "Saturday evening: 1 tablet")
  expect tab.texts(css(".sum dd")) == ["13", "17", "30"]
}

test "the picture goes back to the box that's being filled at the next step" {
  set_time_limit(120s)
  tab = open_second_week(4)
  add_refill(tab, "A", "5")
  open_from_shelf(tab, 1)
  look_at(tab, 2)
  step(tab, "Monday evening: 1 tablet")
  expect tab.texts(css(".box-name")) == [second_box]
  step(tab, "It's in")
  expect follow_the_light(tab) == march(12, 14)
}

test "a late refill fills both boxes at one opening, and only what it changed is counted again" {
  set_time_limit(120s)
  first = open_filled_from_a(4)
  step(first, "Count the compartments")
  for _ in 0..7 { step(first, "These match") }
  choose_week(first, "2027-03-14")

  tab = come_back(first, 11)
  add_refill(tab, "A", "5")
  open_from_shelf(tab, 1)
  expect tab.texts(css(".day:has(.lit) .lid small")) == ["Today", "Mar 13"]
  expect drawn(tab, "evening", ".gap-mark") == [0, 0, 0, 0, 1, 0, 0]
  for _ in 0..2 { step(tab, "It's in") }
  tab.reload()
  expect tab.texts(css(".box-name")) == [second_box] and follow_the_light(tab) == march(14, 16)
  expect drawn(tab, "evening", ".gap-mark") == [0, 0, 0, 1, 1, 1, 1]

  step(tab, "Count the compartments")
  expect drawn(tab, "evening", ".gap-mark") == [0, 0, 0, 0, 1, 0, 0]
  for day in ["Friday, Mar 12", "Saturday, Mar 13"] {
    expect tab.is_visible(day) and tab.texts(css(".tally")) == ["Evening: 1 whole"]
    step(tab, "These match")
  }

  expect tab.is_visible("Sunday, Mar 14") and tab.texts(css(".box-name")) == [second_box]
}
