// Follows people who mix the pointer with Enter.
import test_tabs { BrowserTab, css, wait }
import ./steps {
  Hand, come_back, open_filled_from_a, open_from_shelf, open_sitting, press, step, ticks, totals,
}

with test_tabs

fn enter(tab: BrowserTab) {
  tab.press("enter")
  wait(1s)
}

test "after an undo or a click, Enter ticks off the dose that's asked for" {
  set_time_limit(120s)
  tab = open_sitting(30, 1)
  open_from_shelf(tab, 1)
  enter(tab)
  for target in ["Friday evening: 1 tablet", "Friday evening: 1 tablet", "Undo it"] {
    step(tab, target)
  }

  enter(tab)
  expect ticks(tab) == [1, 1, 0, 0, 0, 0, 0] and totals(tab) == ["2", "28", "30"]
  step(tab, "Thursday evening: 1 tablet")
  enter(tab)
  expect tab.count(css("dialog")) == 0
  expect ticks(tab) == [1, 1, 1, 0, 1, 0, 0] and totals(tab) == ["4", "26", "30"]
}

type Answer = yes | no | escape

// Presses something, and answers any question that it asks.
fn use(tab: BrowserTab, hand: Hand, target: Str, answer: Answer) {
  press(tab, hand, target)
  wait(1s)
  [no, yes] = tab.texts(css("dialog.confirm button")) else return
  match answer {
    :yes => press(tab, hand, yes)
    :no => press(tab, hand, no)
    :escape => tab.press("escape")
  }

  wait(1s)
}

// Has a dose that's due today, one that's ticked off, and a second box to go on to.
fn open_with_friday_in() -> BrowserTab {
  tab = come_back(open_sitting(30, 2), 6)
  open_from_shelf(tab, 1)
  step(tab, "Friday evening: 1 tablet")
  tab
}

fn expect_enter_follows_the_light(tab: BrowserTab) {
  asked = tab.attribute(css(".next"), "aria-label") else panic("no dose is asked for")
  placed = totals(tab)[0].to_int() else panic("no number")
  enter(tab)
  expect tab.attribute(asked, "aria-pressed") == "true"
  expect totals(tab)[0] == "{placed + 1}" and tab.count(css("dialog")) == 0
}

test "whatever was used to fill, Enter then ticks off just the dose that's asked for" {
  set_time_limit(240s)
  tab = open_with_friday_in()
  (target, answer) = each(
    ("Tuesday evening: 1 tablet", Answer.yes),
    ("I've filled all 6 lit ones for Mar 7 to Mar 13", Answer.yes),
    ("Friday evening: 1 tablet", Answer.yes),
    ("Friday evening: 1 tablet", Answer.no),
    ("Friday evening: 1 tablet", Answer.escape),
    ("Its time has passed", Answer.yes),
    ("Its time has passed", Answer.no),
  )
  use(tab, each(Hand.mouse, Hand.finger, Hand.keys), target, answer)
  expect_enter_follows_the_light(tab)
}

test "a second click that's ignored doesn't take Enter with it" {
  set_time_limit(120s)
  tab = open_with_friday_in()
  tab.click("Wednesday evening: 1 tablet")
  tab.click(
    each(
      "Thursday evening: 1 tablet",
      css(".well[aria-label^='Thursday noon']"),
      "I've filled all 5 lit ones for Mar 7 to Mar 13",
    )
  )
  wait(1s)
  expect_enter_follows_the_light(tab)
}

test "whatever was used to count, Enter then does what the big button says" {
  set_time_limit(240s)
  tab = open_filled_from_a(30)
  step(tab, "Count")
  hand = each(Hand.mouse, Hand.finger, Hand.keys)
  use(tab, hand, "Tuesday evening: 1 tablet of A", :yes)
  if each(false, true) {
    use(tab, hand, "It spilled: Tuesday evening", each(Answer.no, Answer.escape))
  }

  enter(tab)
  expect ticks(tab) == [0, 0, 1, 0, 0, 0, 0] and tab.count(css("dialog")) == 0
}

test "Enter still works on a compartment that has been tabbed to" {
  tab = open_sitting(30, 1)
  open_from_shelf(tab, 1)
  for _ in 0..3 { tab.press("tab") }
  enter(tab)
  expect ticks(tab) == [0, 0, 1, 0, 0, 0, 0]
}

test "using a compartment on a phone doesn't scroll the box from under the finger" {
  set_time_limit(120s)
  tab = open_sitting(30, 1)
  tab.resize(360, 400)
  open_from_shelf(tab, 1)
  saturday = "Saturday evening: 1 tablet"
  step(tab, "Interrupted? Find your place")
  tab.hover(saturday)
  before = tab.bounding_box(saturday).y
  expect tab.bounding_box("It's in").y < 0
  for target in [saturday, saturday, "Leave it in"] {
    step(tab, target)
    expect tab.bounding_box(saturday).y == before
  }
}

test "a press that's ignored leaves Enter where the person put it" {
  set_time_limit(120s)
  tab = open_sitting(30, 1)
  open_from_shelf(tab, 1)
  friday = "Friday evening: 1 tablet"
  tab.press("enter")
  tab.press_in(friday, "enter")
  wait(1s)
  expect tab.is_focused(friday) and ticks(tab) == [1, 0, 0, 0, 0, 0, 0]
}
