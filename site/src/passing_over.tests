// Follows people who say that the time for one of today's doses has passed.
import test_tabs { css, open_tab }
import ./steps {
  add_bottle, box_tabs, choose_week, come_back, instruction, ledger_figures, open_from_shelf,
  open_sitting, pass_over_sunday_morning, shelf, step, type_week,
}

with test_tabs

test "a dose that was passed over doesn't light up in a week that starts today" {
  tab = pass_over_sunday_morning()
  choose_week(tab, "2027-03-07")
  open_from_shelf(tab, 1)
  expect instruction(tab) == "Put 1 tablet in Sunday evening"
}

test "a dose that went in before one that was passed over still counts, in a week that starts today" {
  set_time_limit(120s)
  first = open_tab("/")
  add_bottle(first, "A", 30, ["Morning", "Evening"])
  tab = come_back(first, 6)
  open_from_shelf(tab, 1)
  for target in ["It's in", "Its time has passed", "Leave it unfilled", "Close it for now"] {
    step(tab, target)
  }

  if each(false, true) { choose_week(tab, "2027-03-14") }
  type_week(tab, "2027-03-07")
  expect tab.count(css("dialog .alert")) == 0 and tab.has_text(css("dialog"), "still counts")
  for target in ["Start this week", "Refills"] { step(tab, target) }
  expect tab.texts(css(".missed li")) == ["Sunday evening, Mar 7: 1 tablet"]
  tab.click("Slip for the box")
  expect tab.texts(css(".verdict b")) == ["13 doses are missing from this box."]
  tab.click("Close")
  expect shelf(tab) == ["12 to fill"]
  tab.click("Count")
  expect ledger_figures(tab) == ["30", "1", "29"]
}

test "passing over one bottle's dose keeps no other bottle's in" {
  set_time_limit(120s)
  first = open_tab("/")
  add_bottle(first, "A", 30, ["Morning", "Evening"])
  add_bottle(first, "B", 30, ["Morning"])
  tab = come_back(first, 6)
  open_from_shelf(tab, 2)
  for target in ["I've filled all 7 lit ones", "Close the bottle"] { step(tab, target) }
  open_from_shelf(tab, 1)
  for target in ["It's in", "Its time has passed", "Leave it unfilled"] { step(tab, target) }

  type_week(tab, "2027-03-07")
  expect tab.has_text(css("dialog .warning"), "back in their bottles: 7 tablets of B. ")
  step(tab, "Start this week")
  expect tab.texts(css(".stock"))
    == ["Holds 29 tablets. Placed 1 of 14.", "Holds 30 tablets. The whole week takes 7."]
  expect shelf(tab) == ["12 to fill", "7 to fill"]
}

test "a sitting is kept for a dose that was passed over, though nothing was placed" {
  set_time_limit(120s)
  tab = come_back(open_sitting(30, 1), 6)
  open_from_shelf(tab, 1)
  for target in ["Its time has passed", "Leave it unfilled"] { step(tab, target) }
  tab.reload()
  type_week(tab, "2027-03-14")
  expect tab.texts(css("dialog .alert"))
    == ["The box for Mar 7 to Mar 13 will be kept, with 6 gaps to fill first."]
  step(tab, "Start this week")
  expect shelf(tab) == ["13 to fill"]
  expect box_tabs(tab) == ["Mar 7 to Mar 13 1 gap", "Mar 14 to Mar 20"]
  tab.click("Refills")
  expect tab.texts(css(".top-up .eyebrow")) == ["Not in the 2 boxes from Mar 7 to Mar 20 yet"]
}
