// Follows people whose device had the wrong date for a while.
import json
import test_tabs { BrowserTab, css, open_blank_tab, open_tab, wait }
import ./rules/cabinet { Cabinet }
import ./steps {
  add_refill, box_tabs, choose_week, come_back, come_back_20s_before_midnight, holds,
  open_filled_sitting, open_sitting, shelf, step, type_week, weekdays,
}

with test_tabs

const march_1 = 20_878

// A test's clock can't go back. So this saves what the page would have, had the change been made so
// many days after Mar 1, and opens that on Mar 2.
fn change_on_wrong_date(first: BrowserTab, days: Int, make_change: fn(edit Cabinet)) -> BrowserTab {
  tab = come_back(first, 1)
  var cabinet = json.decode<Cabinet>(tab.stored(:unsent, "week") else panic("nothing was saved"))
  cabinet.catch_up(march_1 + days)
  make_change(edit cabinet)
  tab.store(:unsent, "week", json.encode(cabinet))
  tab.reload()
  tab
}

// Fills the boxes, and enters a refill of 1 under the wrong date.
fn open_after_wrong_date(boxes: Int, days: Int) -> BrowserTab {
  change_on_wrong_date(open_filled_sitting(30, boxes), days, cabinet => cabinet.refill(1, 2))
}

fn says_gone_back(tab: BrowserTab) -> Bool { tab.has_text(css("main"), "date has gone back") }

test "a week that a wrong date closed isn't over, and its tablets are called back" {
  set_time_limit(120s)
  tab = open_after_wrong_date(1, 31)
  expect not tab.has_text(css("main"), "week is over") and says_gone_back(tab)
  type_week(tab, "2027-03-07")
  expect tab.has_text(css("dialog .warning"), "back in their bottles: 7 tablets of A.")
  step(tab, "Start this week")
  expect holds(tab) == "Holds 31 tablets" and shelf(tab) == ["7 to fill"]
  expect not says_gone_back(tab)
}

test "so are those of a box that it had put away" {
  set_time_limit(120s)
  tab = open_after_wrong_date(2, 16)
  type_week(tab, "2027-03-10")
  expect tab.has_text(css("dialog .warning"), "back in their bottles: 11 tablets of A.")
  expect tab.texts(css("dialog li")) == [
    "From the box for Mar 7 to Mar 13: 4 tablets of A",
    "From the box for Mar 14 to Mar 20: 7 tablets of A",
  ]
  step(tab, "Start this week")
  expect holds(tab) == "Holds 28 tablets" and shelf(tab) == ["14 to fill"]

  // Mar 7 to Mar 9 are still closed, and the notice stays until they've really passed.
  expect says_gone_back(tab)
  tuesday = come_back(tab, 7)
  expect says_gone_back(tuesday) and not says_gone_back(come_back(tuesday, 1))
}

test "that box is shown again, but the picture opens at the first one that isn't closed" {
  set_time_limit(120s)
  tab = open_after_wrong_date(2, 16)
  tab.click("Bottles")
  expect box_tabs(tab) == ["Mar 7 to Mar 13", "Mar 14 to Mar 20"]
  expect tab.texts(css(".box-name")) == ["Box for Mar 14 to Mar 20"]
}

test "a dose that was passed over under a wrong date stays closed, and the notice stays up" {
  set_time_limit(120s)
  wednesday_evening = 4 * 3 + 2
  tab = change_on_wrong_date(
    open_sitting(30, 1),
    9,
    cabinet => cabinet.pass_over(1, wednesday_evening),
  )
  choose_week(tab, "2027-03-07")
  expect says_gone_back(tab) and tab.is_visible("Not filled in time")
  expect tab.texts(css(".missed li"))
    == List.filled_by(4, i => "{weekdays[i]} evening, Mar {7 + i}: 1 tablet")
  expect holds(tab) == "Holds 30 tablets" and shelf(tab) == ["3 to fill"]
  tuesday = come_back(tab, 7)
  expect says_gone_back(tuesday) and not says_gone_back(come_back(tuesday, 1))
}

test "a time zone can take the date back too" {
  set_time_limit(120s)
  tab = come_back(open_filled_sitting(30, 1), 13)
  tab.click("Bottles")
  add_refill(tab, "A", "1")
  expect tab.has_text(css("main"), "week is over") and not says_gone_back(tab)
  tab.close()

  west = open_blank_tab()
  west.set_time_zone("Pacific/Honolulu")
  west.visit("/")
  expect not west.has_text(css("main"), "week is over") and says_gone_back(west)
  type_week(west, "2027-03-13")
  expect west.has_text(css("dialog .warning"), "back in their bottles: 1 tablet of A.")
}

test "a midnight that only another tab has seen isn't the date going back" {
  set_time_limit(120s)
  tab = come_back_20s_before_midnight(come_back(open_filled_sitting(30, 1), 6))
  wait(30s)
  other = open_tab("/")
  other.click("Bottles")
  add_refill(other, "A", "1")
  expect holds(tab) == "Holds 24 tablets" and not says_gone_back(tab)
}
