import test_tabs { BrowserTab, css, open_tab, wait }
import ../steps { come_back, come_back_20s_before_midnight, open_example, open_from_shelf, step }

with test_tabs

fn is_refused(tab: BrowserTab) -> Bool { tab.screen().contains("so that wasn't saved") }

test "a recount calls back no dose that another tab placed after the question was asked" {
  set_time_limit(120s)
  tab = open_example()
  open_from_shelf(tab, 4)
  for day in ["Sunday", "Tuesday"] { step(tab, "{day} bedtime: 1 tablet") }
  tab.click("Recount Fictatin 20 mg")
  tab.type("Tablets in the bottle now", "0")
  tab.click("Save")
  expect tab.has_text(css("dialog.confirm"), "Take it out of Tuesday bedtime (1).")
  step(open_tab("/"), "Wednesday bedtime: 1 tablet")
  tab.click("It's back in the bottle")
  expect is_refused(tab) and tab.texts(css(".sum dd")) == ["3", "1", "4"]

  tab.click("Save")
  expect tab.has_text(css("dialog.confirm"), "Take it out of Wednesday bedtime (1).")
  tab.click("It's back in the bottle")
  expect tab.texts(css(".sum dd")) == ["2", "1", "3"]
}

test "an undo that's confirmed after midnight says that it wasn't saved" {
  set_time_limit(120s)
  tab = come_back_20s_before_midnight(come_back(open_example(), 6))
  open_from_shelf(tab, 4)
  for target in ["It's in", "Sunday bedtime: 1 tablet"] { step(tab, target) }
  wait(each(30s, 1h))
  tab.click("Undo it")
  expect is_refused(tab) and tab.texts(css(".sum dd")) == ["1", "3", "4"]
}

test "passing over a dose leaves no gap in a week that another tab has started since" {
  set_time_limit(120s)
  tab = come_back(open_example(), 6)
  open_from_shelf(tab, 1)
  tab.click("Its time has passed")
  other = open_tab("/")
  for target in ["Bottles", "Change week"] { other.click(target) }
  other.type("First day", "2027-03-14")
  other.click("Start this week")
  step(tab, "Leave it unfilled")
  expect is_refused(tab)
  expect tab.count(css(".well.gap[aria-label^='Sunday morning']")) == 0
}
