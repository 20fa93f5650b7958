// Follows people who mix the pointer with Enter.
import test_tabs { BrowserTab, css, wait }
import ./steps { drawn, open_from_shelf, open_sitting, step }

with test_tabs

fn enter(tab: BrowserTab) {
  tab.press("enter")
  wait(1s)
}

fn ticks(tab: BrowserTab) -> List<Int> { drawn(tab, "evening", ".tick") }

test "after an undo or a click, Enter ticks off the dose that's asked for" {
  set_time_limit(120s)
  tab = open_sitting(30, 1)
  open_from_shelf(tab, 1)
  enter(tab)
  for target in ["Friday evening: 1 tablet", "Friday evening: 1 tablet", "Undo it"] {
    step(tab, target)
  }

  enter(tab)
  expect ticks(tab) == [1, 1, 0, 0, 0, 0, 0] and tab.texts(css(".sum dd"))[1] == "28"
  step(tab, "Thursday evening: 1 tablet")
  enter(tab)
  expect tab.count(css("dialog")) == 0
  expect ticks(tab) == [1, 1, 1, 0, 1, 0, 0] and tab.texts(css(".sum dd"))[1] == "26"
}
