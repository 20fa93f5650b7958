// Follows people whose lid has popped open.
import test_tabs { BrowserTab, css, open_tab, wait }
import ./steps {
  add_bottle, choose_week, come_back, come_back_20s_before_midnight, drawn, fill_box_by_box,
  follow_the_light, holds, ledger, look_at, march, open_filled_from_a, open_filled_sitting,
  open_from_shelf, open_sitting, orders, step, type_label,
}

with test_tabs

// Lists the day of a compartment such as "Tuesday evening", in the box at `position`.
fn list_day(tab: BrowserTab, compartment: Str, position: Int? = none) {
  tab.click("Count")
  if position is some(number) { look_at(tab, number) }
  tab.click(css(".well[aria-label^='{compartment}']"))
}

fn ask(tab: BrowserTab, compartment: Str, position: Int? = none) {
  list_day(tab, compartment, position)
  step(tab, "It spilled: {compartment}")
}

fn spill(tab: BrowserTab, compartment: Str, position: Int? = none) {
  ask(tab, compartment, position)
  step(tab, "Write it off")
}

fn question(tab: BrowserTab) -> List<Text> { tab.texts(css("dialog.confirm :is(h2, p)")) }

fn count_buttons(tab: BrowserTab) -> Int { tab.count(css("button", text: "It spilled")) }

// Fills all that the first bottle lights, and returns the dates.
fn fill_again(tab: BrowserTab) -> List<Text> {
  open_from_shelf(tab, 1)
  follow_the_light(tab)
}

const warning = "Don't use any tablets that are left in it."

test "a spilled compartment is written off after a yes, and is filled and counted again" {
  set_time_limit(120s)
  tab = open_filled_from_a(30)
  step(tab, "Count the compartments")
  for _ in 0..7 { step(tab, "These match") }
  before = tab.stored(:unsent, "week")
  ask(tab, "Tuesday evening")
  expect question(tab)
    == ["Write off Tuesday evening, Mar 9?", "{warning} It held: • 1 tablet of A"]
  expect tab.count(css("[aria-busy=true]")) == 0
  if each(false, true) { tab.press("escape") } else { tab.click("Go back") }
  expect tab.stored(:unsent, "week") == before

  spill(tab, "Tuesday evening")
  expect tab.is_visible("Go on filling")
  expect drawn(tab, "evening", ".pill") == [1, 1, 0, 1, 1, 1, 1]
  expect holds(tab) == "Holds 23 tablets" and fill_again(tab) == ["Mar 9"]
  step(tab, "Count the compartments")
  expect tab.is_visible("Tuesday, Mar 9") and tab.texts(css(".tally")) == ["Evening: 1 whole"]
  step(tab, "These match")
  expect tab.is_visible("The box is filled and counted")
  expect ledger(tab) == ["Started with, Spilled, Placed, Left", "30 1 7 22"]
}

test "every medicine in it is written off, to the half tablet" {
  set_time_limit(120s)
  tab = open_filled_from_a(30)
  tab.click("Bottles")
  type_label(tab, "D", 20, [])
  tab.type("How often", "Two doses, on alternate days")
  tab.type("Starting on", "2027-03-07")
  for i, dose in ["1", "1/2"] {
    tab.type(css(".step fieldset:nth-of-type({i + 1}) label:nth-child(3) input"), dose)
  }

  tab.click("Save bottle")
  fill_box_by_box(tab)
  ask(tab, "Monday evening")
  expect tab.texts(css(".tally"))[0] == "Morning: nothing" and count_buttons(tab) == 1
  expect question(tab)
    == ["Write off Monday evening, Mar 8?", "{warning} It held: • 1 tablet of A • ½ tablet of D"]
  step(tab, "Write it off")
  for _ in 0..2 { fill_box_by_box(tab) }
  expect ledger(tab)[1] == "30 1 7 22 20 ½ 5½ 14"
}

fn verdicts(tab: BrowserTab) -> List<Text> {
  tab.click("Refills")
  tab.click(css(".bench header button"))
  found = tab.texts(css(".verdict")).map(text => Text(text.cut('.').0))
  tab.click("Close")
  found
}

test "the slip and the order follow a spill in the second box" {
  set_time_limit(120s)
  tab = open_filled_sitting(30, 4)
  expect orders(tab) == ["Get at least 26 tablets before Sunday, Apr 4."]
  ask(tab, "Wednesday evening", position: 2)
  expect question(tab) == [
    "Write off Wednesday evening, Mar 17?",
    "{warning} In the box for Mar 14 to Mar 20, it held: • 1 tablet of A",
  ]
  step(tab, "Write it off")
  expect tab.texts(css(".box-name")) == ["Box for Mar 14 to Mar 20"]

  whole = "Nothing is missing"
  expect verdicts(tab) == [whole, "1 dose is missing from this box", whole, whole]
  expect orders(tab) == ["Get at least 27 tablets before Sunday, Apr 4."]
  expect fill_again(tab) == ["Mar 17"] and holds(tab) == "Holds 1 tablet"
  expect verdicts(tab) == [whole, whole, whole, whole]
  expect orders(tab) == ["Get at least 27 tablets before Sunday, Apr 4."]
}

const saturdays_order =
  "Get at least 1 tablet before Saturday evening, Mar 13, or 8 to cover the next sitting too."

test "a dose that the bottle can't replace is a gap" {
  set_time_limit(120s)
  tab = open_filled_from_a(7)
  spill(tab, "Saturday evening")
  expect drawn(tab, "evening", ".gap-mark") == [0, 0, 0, 0, 0, 0, 1]
  expect orders(tab) == [saturdays_order]
}

test "if later doses are in, the latest is called back to replace it" {
  set_time_limit(120s)
  tab = open_filled_from_a(7)
  ask(tab, "Tuesday evening")
  expect question(tab)[1]
    == "{warning} It held: • 1 tablet of A There isn't enough to fill it again, and the earliest doses come first. So put these later doses back in their bottles: • 1 tablet of A from Saturday evening, Mar 13"
  step(tab, "Later doses are back. Write it off")
  expect drawn(tab, "evening", ".gap-mark") == [0, 0, 0, 0, 0, 0, 1]
  expect holds(tab) == "Holds 1 tablet" and fill_again(tab) == ["Mar 9"]
  expect ledger(tab)[1] == "7 1 6 0" and orders(tab) == [saturdays_order]
}

test "a dose that's called back from another box is named with that box" {
  set_time_limit(120s)
  tab = open_filled_sitting(9, 2)
  ask(tab, "Tuesday evening", position: 1)
  expect question(tab)[1]
    .ends_with("• 1 tablet of A from Monday evening, Mar 15, in the box for Mar 14 to Mar 20")
}

test "spills add up and outlast a reload, and the next week starts afresh without their tablets" {
  set_time_limit(120s)
  tab = come_back(open_filled_from_a(30), 9)
  list_day(tab, "Tuesday evening")
  expect tab.texts(css(".portion")) == ["1 × A"] and count_buttons(tab) == 0
  spill(tab, "Wednesday evening")
  expect fill_again(tab) == ["Today"]
  spill(tab, "Wednesday evening")
  tab.reload()
  expect ledger(tab) == ["Started with, Spilled, Placed, Left", "30 2 6 22"]

  choose_week(tab, "2027-03-14")
  expect ledger(tab) == ["Started with, Placed, Left", "28 6 22"]
  expect holds(tab) == "Holds 22 tablets" and fill_again(tab) == ["Today"] + march(14, 20)
}

test "a kept box's compartment can be spilled too" {
  set_time_limit(120s)
  tab = open_filled_from_a(30)
  choose_week(tab, "2027-03-14")
  fill_box_by_box(tab)
  spill(tab, "Friday evening", position: 1)
  expect fill_again(tab) == ["Mar 12"] and holds(tab) == "Holds 15 tablets"
}

test "once a dose is passed over, no compartment up to its time has the button" {
  set_time_limit(120s)
  tab = come_back(open_filled_from_a(30), 6)
  tab.click("Bottles")
  add_bottle(tab, "B", 30, ["Evening"])
  list_day(tab, "Sunday evening")
  expect count_buttons(tab) == 1
  open_from_shelf(tab, 2)
  for target in ["Its time has passed", "Leave it unfilled"] { step(tab, target) }
  list_day(tab, "Sunday evening")
  expect tab.texts(css(".portion")) == ["1 × A", "Gap: 1 × B"] and count_buttons(tab) == 0
}

test "a yes writes nothing off if midnight or another tab has changed the box" {
  set_time_limit(120s)
  tab = come_back_20s_before_midnight(come_back(open_filled_from_a(30), 6))
  ask(tab, "Monday evening")
  is_midnight = each(false, true)
  if is_midnight {
    wait(30s)
  } else {
    other = open_tab("/")
    spill(other, "Monday evening")
    fill_box_by_box(other)
  }

  tab.click("Write it off")
  expect tab.screen().contains("so that wasn't saved")
  expect ledger(tab)[1] == if is_midnight { "30 7 23" } else { "30 1 7 22" }
}

test "a shaky second press isn't a yes" {
  set_time_limit(120s)
  tab = open_filled_from_a(30)
  list_day(tab, "Tuesday evening")
  before = tab.stored(:unsent, "week")
  wait(1s)
  for target in ["It spilled: Tuesday evening", "Write it off"] { tab.click(target) }
  expect tab.stored(:unsent, "week") == before
  step(tab, "Write it off")
  expect ledger(tab)[1] == "30 1 6 23"
}

test "a box's only dose is still marked to be filled after it has spilled" {
  set_time_limit(120s)
  tab = open_sitting(30, 1)
  open_from_shelf(tab, 1)
  step(tab, "It's in")
  spill(tab, "Sunday evening")
  expect drawn(tab, "evening", ".waiting-mark") == List.filled(7, 1)
}
