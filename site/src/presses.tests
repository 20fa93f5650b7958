// Follows people whose hands shake.
import test_tabs { BrowserTab, css, wait }
import ./steps { add_refill, drawn, open_from_shelf, open_sitting, step }

with test_tabs

fn in_bottle(tab: BrowserTab) -> Text { tab.texts(css(".sum dd"))[1] }

fn ticks(tab: BrowserTab) -> List<Int> { drawn(tab, "evening", ".tick") }

// Opens A, and ticks off its first doses.
fn open_with(count: Int, placed: Int) -> BrowserTab {
  tab = open_sitting(count, 1)
  open_from_shelf(tab, 1)
  for _ in 0..placed { step(tab, "It's in") }
  tab
}

// Two single clicks, 0.16 s apart. The second is 8 pixels along, and lands on whatever is there.
fn click_shakily(tab: BrowserTab, x: F64, y: F64) {
  for along in [0.0, 8.0] {
    under = css(if tab.count(css("dialog")) > 0 { "dialog" } else { "html" })
    corner = tab.bounding_box(under)
    tab.point_at(under, x + along - corner.x, y - corner.y)
    tab.pointer_down()
    tab.pointer_up()
    wait(160ms)
  }

  wait(1s)
}

fn click_shakily_on(tab: BrowserTab, target: Str) {
  edges = tab.bounding_box(target)
  click_shakily(tab, edges.x + edges.width / 2.0, edges.y + edges.height / 2.0)
}

test "two presses of Enter on the yes to an undo don't tick the dose off again" {
  tab = open_with(30, 7)
  step(tab, "Sunday evening: 1 tablet")
  tab.focus("Undo it")
  for _ in 0..2 {
    tab.press("enter")
    wait(150ms)
  }

  expect ticks(tab) == [0, 1, 1, 1, 1, 1, 1] and in_bottle(tab) == "24"
}

test "two clicks on an answer don't tick off the compartment under it" {
  set_time_limit(120s)
  tab = open_with(30, 1)
  tab.resize(1366, 768)
  step(tab, "Sunday evening: 1 tablet")
  click_shakily_on(tab, "Leave it in")
  expect ticks(tab) == [1, 0, 0, 0, 0, 0, 0] and in_bottle(tab) == "29"
}

test "two clicks on the way to a top-up don't tick off its first dose" {
  set_time_limit(120s)
  tab = open_with(4, 4)
  tab.resize(1366, 768)
  tab.click("Refills")
  add_refill(tab, "A", "30")
  wait(1s)
  click_shakily_on(tab, "Top up the box")
  expect ticks(tab) == [1, 1, 1, 1, 0, 0, 0] and in_bottle(tab) == "30"
}

test "two clicks on a compartment leave its question waiting" {
  set_time_limit(120s)
  tab = open_with(30, 7)
  tab.resize(1280, 800)
  click_shakily(tab, 790.0, 436.0)
  expect tab.is_visible("Undo Tuesday evening?") and in_bottle(tab) == "23"
}
