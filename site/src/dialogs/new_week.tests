// Follows people through the form for a new week. kept_boxes.tests follows the box that they leave.
import test_tabs { css, open_tab }
import ../steps {
  choose_week, come_back, drawn, instruction, ledger_figures, open_example, open_filled_example,
  open_from_shelf, pass_over_sunday_morning, shelf, step, type_label, type_week,
}

with test_tabs

test "the next week starts from what's left, and goes on alternating and tapering" {
  tab = come_back(open_filled_example(), 13)
  tab.click("Start the next week")
  expect tab.value("First day") == "2027-03-14" and tab.count(css("dialog .alert")) == 0
  step(tab, "Start this week")
  expect tab.texts(css(".stock")) == [
    "Holds 26 tablets. The whole week takes 14.",
    "Holds 2½ tablets. The whole week takes 5.",
    "Holds 5 tablets. The whole week takes 3.",
    "Holds 0 tablets. The whole week takes 7.",
  ]

  expect drawn(tab, "evening", ".pink.half") == [1, 0, 1, 0, 0, 0, 0]
  expect drawn(tab, "morning", ".orange") == [2, 2, 0, 0, 0, 0, 0]
}

test "a dose that was passed over doesn't light up in a week that starts today" {
  tab = pass_over_sunday_morning()
  choose_week(tab, "2027-03-07")
  open_from_shelf(tab, 1)
  expect instruction(tab) == "Put 1 tablet in Sunday evening"
}

test "a dose that went in before one that was passed over still counts, in a week that starts today" {
  set_time_limit(120s)
  first = open_tab("/")
  type_label(first, "A", 30, ["Morning", "Evening"])
  first.click("Save bottle")
  tab = come_back(first, 6)
  open_from_shelf(tab, 1)
  for target in ["It's in", "Its time has passed", "Leave it unfilled", "Close it for now"] {
    step(tab, target)
  }

  if each(false, true) { choose_week(tab, "2027-03-14") }
  type_week(tab, "2027-03-07")
  expect tab.count(css("dialog .alert")) == 0 and tab.has_text(css("dialog"), "still counts")
  for target in ["Start this week", "Refills"] { step(tab, target) }
  expect tab.texts(css(".missed li")) == ["Sunday evening, Mar 7: 1 tablet"]
  tab.click("Slip for the box")
  expect tab.texts(css(".verdict b")) == ["13 doses are missing from this box."]
  tab.click("Close")
  expect shelf(tab) == ["12 to fill"]
  tab.click("Count")
  expect ledger_figures(tab) == ["30", "1", "29"]
}

test "going back to a week that was filled asks for its tablets, and doesn't fill it twice" {
  tab = open_filled_example()
  choose_week(tab, "2027-03-14")
  type_week(tab, "2027-03-07")
  expect tab.has_text(css("dialog"), "back in their bottles: 14 tablets of Samplamine 500 mg, 5½")
  step(tab, "Start this week")
  expect tab.texts(css(".stock"))[0] == "Holds 40 tablets. The whole week takes 14."
}

test "a week can't start in the past or years ahead" {
  tab = open_example()
  tab.click("Change week")
  for date in ["2027-02-28", "2027-08-29", "9999-12-31", ""] {
    tab.type("First day", date)
    expect tab.is_disabled("Start this week")
  }

  for date in ["2027-03-01", "2027-08-28"] {
    tab.type("First day", date)
    expect tab.is_enabled("Start this week")
  }
}
