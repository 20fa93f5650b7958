// Follows people through the form for a new week. kept_boxes.tests follows the box that they leave.
import test_tabs { css }
import ../steps {
  choose_week, come_back, drawn, open_example, open_filled_example, step, type_week,
}

with test_tabs

test "the next week starts from what's left, and goes on alternating and tapering" {
  set_time_limit(120s)
  tab = come_back(open_filled_example(), 13)
  tab.click("Start the next week")
  expect tab.value("First day") == "2027-03-14" and tab.count(css("dialog .alert")) == 0
  step(tab, "Start this week")
  expect tab.texts(css(".stock")) == [
    "Holds 26 tablets. The whole week takes 14.",
    "Holds 2½ tablets. The whole week takes 5.",
    "Holds 5 tablets. The whole week takes 3.",
    "Holds 0 tablets. The whole week takes 7.",
  ]

  expect drawn(tab, "evening", ".pink.half") == [1, 0, 1, 0, 0, 0, 0]
  expect drawn(tab, "morning", ".orange") == [2, 2, 0, 0, 0, 0, 0]
}

test "going back to a week that was filled asks for its tablets, and doesn't fill it twice" {
  set_time_limit(120s)
  tab = open_filled_example()
  choose_week(tab, "2027-03-14")
  type_week(tab, "2027-03-07")
  expect tab.has_text(css("dialog"), "back in their bottles: 14 tablets of Samplamine 500 mg, 5½")
  step(tab, "Start this week")
  expect tab.texts(css(".stock"))[0] == "Holds 40 tablets. The whole week takes 14."
}

test "a week can't start in the past or years ahead" {
  tab = open_example()
  tab.click("Change week")
  for date in ["2027-02-28", "2027-08-29", "9999-12-31", ""] {
    tab.type("First day", date)
    expect tab.is_disabled("Start this week")
  }

  for date in ["2027-03-01", "2027-08-28"] {
    tab.type("First day", date)
    expect tab.is_enabled("Start this week")
  }
}
