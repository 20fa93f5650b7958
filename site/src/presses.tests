// Follows people whose hands shake.
import test_tabs { BrowserTab, css, wait }
import ./steps {
  Hand, add_refill, come_back, open_filled_from_a, open_filled_sitting, open_from_shelf,
  open_sitting, press, step, ticks, totals,
}

with test_tabs

// Opens A, and ticks off its first doses.
fn open_with(count: Int, placed: Int) -> BrowserTab {
  tab = open_sitting(count, 1)
  open_from_shelf(tab, 1)
  for _ in 0..placed { step(tab, "It's in") }
  tab
}

// Two single clicks, 0.16 s apart. The second is 8 pixels along, and lands on whatever is there.
fn click_shakily(tab: BrowserTab, x: F64, y: F64) {
  for along in [0.0, 8.0] {
    under = css(if tab.count(css("dialog")) > 0 { "dialog" } else { "html" })
    corner = tab.bounding_box(under)
    tab.point_at(under, x + along - corner.x, y - corner.y)
    tab.pointer_down()
    tab.pointer_up()
    wait(160ms)
  }

  wait(1s)
}

fn click_shakily_on(tab: BrowserTab, target: Str) {
  edges = tab.bounding_box(target)
  click_shakily(tab, edges.x + edges.width / 2.0, edges.y + edges.height / 2.0)
}

test "two presses of Enter on the yes to an undo don't tick the dose off again" {
  tab = open_with(30, 7)
  step(tab, "Sunday evening: 1 tablet")
  tab.focus("Undo it")
  for _ in 0..2 {
    tab.press("enter")
    wait(150ms)
  }

  expect ticks(tab) == [0, 1, 1, 1, 1, 1, 1] and totals(tab) == ["6", "24", "30"]
}

test "two clicks on an answer don't tick off the compartment under it" {
  set_time_limit(120s)
  tab = open_with(30, 1)
  tab.resize(1366, 768)
  step(tab, "Sunday evening: 1 tablet")
  click_shakily_on(tab, "Leave it in")
  expect ticks(tab) == [1, 0, 0, 0, 0, 0, 0] and totals(tab) == ["1", "29", "30"]
}

test "two clicks on the way to a top-up don't tick off its first dose" {
  set_time_limit(120s)
  tab = open_with(4, 4)
  tab.resize(1366, 768)
  tab.click("Refills")
  add_refill(tab, "A", "30")
  wait(1s)
  click_shakily_on(tab, "Top up the box")
  expect ticks(tab) == [1, 1, 1, 1, 0, 0, 0] and totals(tab) == ["4", "30", "34"]
}

test "two clicks on a compartment leave its question waiting" {
  set_time_limit(120s)
  tab = open_with(30, 7)
  tab.resize(1280, 800)
  click_shakily(tab, 790.0, 436.0)
  expect tab.is_visible("Undo Tuesday evening?") and totals(tab) == ["7", "23", "30"]
}

// "Escape" and "Left" are keys, and any other target is a control.
fn press_or_type(tab: BrowserTab, hand: Hand, target: Str) {
  if target is "Escape" | "Left" {
    tab.press(target.lower_ascii())
  } else {
    press(tab, hand, target)
  }
}

// A press on `target` has to change nothing for half a second, and then has to work.
fn expect_waits(tab: BrowserTab, hand: Hand, target: Str) {
  before = (tab.stored(:unsent, "week"), tab.count(css("dialog")))
  for pause in [0ms, 490ms] {
    wait(pause)
    press(tab, hand, target)
    expect (tab.stored(:unsent, "week"), tab.count(css("dialog"))) == before
  }

  wait(20ms)
  press(tab, hand, target)
  expect (tab.stored(:unsent, "week"), tab.count(css("dialog"))) != before
}

// The presses are a second apart, but for the last, which comes at once.
fn expect_last_waits(tab: BrowserTab, hand: Hand, presses: [Str]) {
  for target in presses[..presses.size - 1] {
    wait(1s)
    press_or_type(tab, hand, target)
  }

  expect_waits(tab, hand, presses[presses.size - 1])
}

const monday = "Monday evening: 1 tablet"

test "whatever was pressed, no dose is ticked off for half a second" {
  set_time_limit(480s)
  tab = come_back(open_sitting(30, 1), 6)
  open_from_shelf(tab, 1)
  step(tab, monday)
  first: List<Str> = match each(0..9) {
    0 => ["Refills", "Fill"]
    1 => ["Bottles", "Fill the box"]
    2 => ["Interrupted? Find your place"]
    3 => ["Recount A", "Cancel"]
    4 => ["Recount A", "Escape"]
    5 => [monday, "Leave it in"]
    6 => [monday, "Undo it"]
    7 => [monday, "Escape"]
    else => ["Its time has passed", "Leave it unfilled"]
  }

  second = each("It's in", "Friday evening: 1 tablet", css("button", showing: "I've filled all"))
  expect_last_waits(tab, each(Hand.mouse, Hand.keys), first + [second])
}

test "a finger waits as long" {
  set_time_limit(120s)
  expect_last_waits(
    open_with(30, 2),
    :finger,
    each(["Refills", "Fill", "It's in"], ["Fill", monday, "Undo it"]),
  )
}

test "so does a press after an arrow key has changed the step" {
  set_time_limit(120s)
  tab = open_with(30, 2)
  step(tab, "Count")
  tab.focus("Count")
  expect_last_waits(tab, :keys, ["Left", "It's in"])
}

test "whatever was pressed, no count is confirmed for half a second" {
  set_time_limit(120s)
  tab = open_filled_from_a(30)
  tuesday = "Tuesday evening: 1 tablet of A"
  first: List<Str> = match each(0..3) {
    0 => ["Count"]
    1 => ["Count", tuesday]
    else => ["Count", tuesday, "It spilled: Tuesday evening", "Go back"]
  }

  expect_last_waits(tab, :mouse, first + ["These match"])
}

test "no question takes a yes in its first half second" {
  set_time_limit(120s)
  tab = come_back(open_sitting(30, 1), 6)
  open_from_shelf(tab, 1)
  step(tab, monday)
  presses = each(
    ["Fill", monday, "Undo it"],
    ["Fill", "Its time has passed", "Leave it unfilled"],
    ["Bottles", "Remove A", "Remove it"],
    ["Bottles", "Remove all bottles", "Remove them"],
    ["Bottles", "Change week", "Start this week"],
  )
  expect_last_waits(tab, each(Hand.mouse, Hand.keys), presses)
}

test "nor does one that a form asks" {
  set_time_limit(120s)
  tab = open_with(30, 2)
  for target in ["Bottles", "Edit A"] { step(tab, target) }
  tab.type("Evening", "2")
  presses =
    each(["Save bottle", "It's back in the bottle"], ["Cancel", "Discard"], ["Escape", "Discard"])
  expect_last_waits(tab, :mouse, presses)
}

test "nor does one that's asked from a list, nor a week that's picked from the calendar" {
  set_time_limit(120s)
  tab = open_filled_sitting(30, 2)
  step(tab, "Bottles")
  is_list = each(false, true)
  if is_list {
    tab.type("Boxes to fill", "1")
  } else {
    for target in ["Change week", "First day"] { step(tab, target) }
    tab.fire_event("First day", "input")
  }

  expect_waits(
    tab,
    :mouse,
    if is_list { "They're back in their bottles" } else { "Start this week" },
  )
}

test "Enter in the form for a new week starts it, but not if it's hasty or held down" {
  tab = open_with(30, 2)
  step(tab, "Bottles")
  tab.press_in("Change week", "enter")
  tab.key_down("enter")
  wait(1s)
  tab.key_repeat("enter")
  tab.key_up("enter")
  expect tab.is_visible("Start this week")
  tab.press("enter")
  expect tab.is_visible("Chosen week: Mar 14 to Mar 20")
}
