// Follows people who start another week while a box is still in use.
import test_tabs { BrowserTab, css }
import ./steps {
  add_refill, choose_week, come_back, fill_next_bottle, open_filled_from_a, open_from_shelf, step,
  type_label,
}

with test_tabs

fn open_second_week(count: Int) -> BrowserTab {
  tab = open_filled_from_a(count)
  choose_week(tab, "2027-03-14")
  tab
}

fn open_two_filled_weeks() -> BrowserTab {
  tab = open_second_week(30)
  tab.click("Fill")
  fill_next_bottle(tab)
  tab
}

// Ticks off all that the open bottle lights, and returns the date on the lid above each dose.
fn follow_the_light(tab: BrowserTab) -> List<Text> {
  var lids = List<Text>()
  while tab.is_visible("It's in") {
    lids += tab.texts(css(".day:has(.next) .lid small"))
    step(tab, "It's in")
  }

  step(tab, "Close the bottle")
  lids
}

fn march(first: Int, last: Int) -> List<Text> {
  List.filled_by(last - first + 1, i => "Mar {first + i}")
}

test "a refill goes to the first box's gaps before the second's" {
  set_time_limit(120s)
  tab = open_second_week(4)
  add_refill(tab, "A", "3")
  open_from_shelf(tab, 1)
  expect follow_the_light(tab) == march(11, 13)
}

test "a medicine that's stopped comes out of both boxes, and only once" {
  set_time_limit(120s)
  tab = come_back(open_two_filled_weeks(), 8)
  for target in ["Bottles", "Edit A"] { tab.click(target) }
  tab.type("Last day (if it ends)", "2027-03-09")
  tab.click("Save bottle")
  tab.click("It's back in the bottle")
  expect tab.has_text(css(".stock"), "Holds 27 tablets.")

  tab.click("Change week")
  tab.type("First day", "2027-03-10")
  expect tab.count(css("dialog .alert")) == 0
  tab.click("Start this week")
  expect tab.has_text(css(".stock"), "Holds 27 tablets.")
}

test "a new medicine begins in the box that's in use" {
  set_time_limit(120s)
  tab = come_back(open_second_week(30), 8)
  tab.click("Bottles")
  type_label(tab, "B", 8, ["Morning"])
  tab.type("Starting on", "2027-03-10")
  tab.click("Save bottle")
  open_from_shelf(tab, 2)
  expect follow_the_light(tab) == march(10, 17)
}
