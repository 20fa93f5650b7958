import test_tabs { css, wait }
import ./steps {
  come_back, come_back_20s_before_midnight, drawn, open_example, open_from_shelf, totals,
}

with test_tabs

test "a tap just after midnight doesn't fill yesterday, and says so" {
  tab = come_back_20s_before_midnight(come_back(open_example(), 6))
  open_from_shelf(tab, 4)
  wait(30s)
  expect tab.texts(css(".instruction strong")) == ["Sunday bedtime"]
  tab.click("It's in")
  expect tab.screen().contains("so that wasn't saved")
  expect totals(tab) == ["0", "4", "4"]
  expect drawn(tab, "bedtime", ".gap-mark") == [1, 0, 0, 0, 0, 1, 1]
}
