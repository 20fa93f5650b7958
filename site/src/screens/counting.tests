import test_tabs { BrowserTab, css }
import ../steps {
  add_bottle, add_refill, come_back, drawn, fill_box_by_box, fill_dose_by_dose, ledger,
  ledger_figures, open_example, open_filled_example, open_filled_from_a, open_from_shelf,
  open_sitting, recount, shelf, step, weekdays,
}

with test_tabs

fn figures(tab: BrowserTab, time_of_day: Str) -> Text {
  tab.texts(css(".well[aria-label*=' {time_of_day}:'] .figure")).join(" ")
}

test "each compartment's count is the pieces that went in" {
  set_time_limit(120s)
  tab = open_filled_example()
  expect figures(tab, "morning") == "4 4 3 3 3 3 3"
  expect figures(tab, "noon") == "0 0 0 0 0 0 0"
  expect figures(tab, "evening") == "2 2 2 2 2 2 2"
  expect figures(tab, "bedtime") == "1 1 1 1 0 0 0"
  for _ in 0..5 { step(tab, "These match") }
  expect tab.is_visible("Friday, Mar 12")
  expect drawn(tab, "evening", ".tick") == [1, 1, 1, 1, 1, 0, 0]
  expect tab.texts(css(".tally")) == [
    "Morning: 2 whole and 1 half",
    "Noon: nothing",
    "Evening: 1 whole and 1 half",
    "Bedtime: nothing",
  ]
  expect tab.texts(css(".portion")) == [
    "1 × Samplamine 500 mg",
    "1½ × Examplone 10 mg",
    "1 × Samplamine 500 mg",
    "½ × Demoxin 5 mg",
    "Gap: 1 × Fictatin 20 mg",
  ]
  for _ in 0..2 { step(tab, "These match") }
  expect tab.is_visible("Counted, with 3 gaps")
}

test "the table accounts for every tablet, through a refill and a recount" {
  set_time_limit(120s)
  tab = open_filled_example()
  expect ledger_figures(tab).join(" ") == "40 14 26 8 5½ 2½ 20 15 5 4 4 0"
  tab.click("Bottles")
  add_refill(tab, "Samplamine 500 mg", "10")
  recount(tab, "Samplamine 500 mg", "34.5")
  tab.click("Count")
  expect ledger_figures(tab)[..5] == ["40", "+10", "−1½", "14", "34½"]
}

test "nothing can be ticked off as counted while a bottle is waiting" {
  tab = open_example()
  tab.click("Count")
  expect tab.is_visible("The count comes last")
  expect figures(tab, "morning") == "0 0 0 0 0 0 0"
  tab.click("Sunday morning: empty")
  step(tab, "Back")
  expect tab.count(css(".tick")) == 0
}

test "after a top-up, only the compartments that changed are counted again" {
  set_time_limit(120s)
  tab = open_filled_example()
  for _ in 0..7 { step(tab, "These match") }
  tab.click("Bottles")
  add_refill(tab, "Fictatin 20 mg", "30")
  fill_dose_by_dose(tab)
  step(tab, "Count the compartments")
  for day in ["Thursday, Mar 11", "Friday, Mar 12", "Saturday, Mar 13"] {
    expect tab.is_visible(day) and tab.texts(css(".tally")) == ["Bedtime: 1 whole"]
    step(tab, "These match")
  }

  expect tab.is_visible("The box is filled and counted")
}

test "a compartment that's emptied and filled again is counted again" {
  set_time_limit(120s)
  tab = open_filled_example()
  for _ in 0..7 { step(tab, "These match") }
  open_from_shelf(tab, 1)
  for target in ["Friday evening: 1 tablet", "Undo it", "It's in", "Close the bottle"] {
    step(tab, target)
  }

  step(tab, "Count the compartments")
  expect tab.texts(css(".guide h2")) == ["Friday, Mar 12"]
  expect tab.texts(css(".tally")) == ["Evening: 1 whole and 1 half"]
}

test "a box whose gaps have passed is never called complete" {
  set_time_limit(120s)
  tab = come_back(open_filled_example(), 12)
  tab.click("Bottles")
  add_refill(tab, "Fictatin 20 mg", "30")
  fill_dose_by_dose(tab)
  expect shelf(tab) == ["Done", "Done", "Done", "2 gaps"]
  step(tab, "Count the compartments")
  expect tab.is_visible("This is today. Skip any that have been taken, and don't fill them again.")
  step(tab, "These match")
  expect tab.is_visible("Counted, with 2 gaps")
}

test "removing a bottle asks for a new count of just the compartments that it was in" {
  set_time_limit(120s)
  tab = open_sitting(30, 1)
  add_bottle(tab, "B", 30, ["Morning"])
  for _ in 0..2 { fill_box_by_box(tab, lit: 7) }
  step(tab, "Count the compartments")
  for _ in 0..7 { step(tab, "These match") }
  for target in ["Bottles", "Remove B", "Remove it", "Count"] { step(tab, target) }
  for i, day in weekdays {
    expect tab.texts(css(".guide h2")) == ["{day}, Mar {7 + i}"]
    expect tab.texts(css(".tally")) == ["Morning: nothing"]
    step(tab, "These match")
  }

  expect tab.is_visible("The box is filled and counted")
}

test "a week that's over has nothing to count, and still accounts for its tablets" {
  set_time_limit(120s)
  first = open_filled_from_a(30)
  first.click("Bottles")
  recount(first, "A", "25")
  tab = come_back(first, 13)
  expect ledger(tab) == ["Started with, Recounts, Placed, Left", "30 +2 7 25"]
  expect tab.is_visible("Nothing left to count")
}
