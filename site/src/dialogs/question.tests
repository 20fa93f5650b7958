import test_tabs { BrowserTab, css, open_tab, wait }
import ../steps {
  add_refill, come_back, come_back_20s_before_midnight, open_example, open_from_shelf, recount,
  step, totals, type_week,
}

with test_tabs

fn is_refused(tab: BrowserTab) -> Bool { tab.screen().contains("so that wasn't saved") }

test "a recount calls back no dose that another tab placed after the question was asked" {
  set_time_limit(120s)
  tab = open_example()
  open_from_shelf(tab, 4)
  for day in ["Sunday", "Tuesday"] { step(tab, "{day} bedtime: 1 tablet") }
  recount(tab, "Fictatin 20 mg", "0")
  expect tab.has_text(css("dialog.confirm"), "Take it out of Tuesday bedtime (1).")
  step(open_tab("/"), "Wednesday bedtime: 1 tablet")
  step(tab, "It's back in the bottle")
  expect is_refused(tab) and totals(tab) == ["3", "1", "4"]

  tab.click("Save")
  expect tab.has_text(css("dialog.confirm"), "Take it out of Wednesday bedtime (1).")
  step(tab, "It's back in the bottle")
  expect totals(tab) == ["2", "1", "3"]
}

test "an undo that's confirmed after midnight says that it wasn't saved" {
  set_time_limit(120s)
  tab = come_back_20s_before_midnight(come_back(open_example(), 6))
  open_from_shelf(tab, 4)
  for target in ["It's in", "Sunday bedtime: 1 tablet"] { step(tab, target) }
  wait(each(30s, 1h))
  tab.click("Undo it")
  expect is_refused(tab) and totals(tab) == ["1", "3", "4"]
}

test "passing over a dose leaves no gap in a week that another tab has started since" {
  set_time_limit(120s)
  tab = come_back(open_example(), 6)
  open_from_shelf(tab, 1)
  tab.click("Its time has passed")
  other = open_tab("/")
  type_week(other, "2027-03-14")
  step(other, "Start this week")
  step(tab, "Leave it unfilled")
  expect is_refused(tab)
  expect tab.count(css(".well.gap[aria-label^='Sunday morning']")) == 0
}

test "a week isn't started on a day that has ended since it said what to put back" {
  set_time_limit(120s)
  tab = come_back_20s_before_midnight(come_back(open_example(), 6))
  open_from_shelf(tab, 4)
  for target in ["It's in", "Bottles", "Change week"] { step(tab, target) }
  tab.type("First day", "2027-03-07")
  wait(30s)
  expect tab.has_text(css("dialog"), "back in their bottles: 1 tablet of Fictatin")
  step(tab, "Start this week")
  expect is_refused(tab) and tab.is_disabled("Start this week")
}

test "removing every bottle doesn't forget what another tab has entered since" {
  set_time_limit(120s)
  tab = open_example()
  tab.click("Remove all bottles")
  add_refill(open_tab("/"), "Fictatin 20 mg", "3")
  step(tab, "Remove them")
  expect is_refused(tab) and tab.count(css(".stock")) == 4
}
