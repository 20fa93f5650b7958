// Steps that the page tests share. Each test begins on Monday, March 1, 2027, so the week to be
// filled runs from Sunday the 7th to Saturday the 13th.
import test_tabs { BrowserTab, css, open_tab, wait }

pub const weekdays: List<Text> = [
  "Sunday", "Monday", "Tuesday", "Wednesday", "Thursday", "Friday", "Saturday",
]

pub fn open_example() -> BrowserTab {
  tab = open_tab("/")
  tab.click("Try an example")
  tab
}

// How many elements match `selector` in each compartment of one row, from Sunday to Saturday.
pub fn drawn(tab: BrowserTab, time_of_day: Str, selector: Str, within: Str = "main") -> List<Int> {
  weekdays.map(
    day => tab.count(css("{within} .well[aria-label^='{day} {time_of_day}'] {selector}"))
  )
}

// How many ticks each evening's compartment has.
pub fn ticks(tab: BrowserTab) -> List<Int> { drawn(tab, "evening", ".tick") }

pub fn instruction(tab: BrowserTab) -> Text { tab.texts(css(".instruction p")).join("") }

// The open bottle's tablets in the boxes, in the bottle, and in all.
pub fn totals(tab: BrowserTab) -> List<Text> { tab.texts(css(".sum dd")) }

// The numbers in the table of tablets, a bottle at a time.
pub fn ledger_figures(tab: BrowserTab) -> List<Text> {
  tab.texts(css(".ledger td:not(:first-child)"))
}

// Pauses before and after a click, as a person would, since the page ignores a hasty second press.
pub fn step(tab: BrowserTab, target: Str) {
  wait(600ms)
  tab.click(target)
  wait(600ms)
}

// Ticks off all that the open bottle lights, and returns the date on the lid above each dose.
pub fn follow_the_light(tab: BrowserTab) -> List<Text> {
  var lids = List<Text>()
  while tab.is_visible("It's in") {
    lids += tab.texts(css(".day:has(.next) .lid small"))
    step(tab, "It's in")
  }

  step(tab, "Close the bottle")
  lids
}

// Fills from the next bottle with "It's in", for a test that's about the routine.
pub fn fill_dose_by_dose(tab: BrowserTab) {
  for target in ["Fill", "Open the bottle"] { step(tab, target) }
  _ = follow_the_light(tab)
}

// Fills from the next bottle in fewer presses, for a test that only needs the tablets to be in. If
// `lit` is given, the bottle has to light just so many doses, all in one box.
pub fn fill_box_by_box(tab: BrowserTab, lit: Int? = none) {
  for target in ["Fill", "Open the bottle"] { step(tab, target) }
  if lit is some(count) {
    step(tab, "I've filled all {count} lit ones")
  } else {
    while tab.is_visible("It's in") {
      all_lit = tab.texts(css("button")).first_where(label => label.starts_with("I've filled all"))
      step(tab, all_lit else "It's in")
    }
  }

  step(tab, "Close the bottle")
}

pub fn open_from_shelf(tab: BrowserTab, position: Int) {
  tab.click("Fill")
  tab.click(css(".shelf button:nth-child({position})"))
  step(tab, "Open the bottle")
}

pub fn add_refill(tab: BrowserTab, title: Str, count: Str) {
  tab.click("Refill {title}")
  tab.type("New tablets", count)
  tab.click("Save")
}

pub fn recount(tab: BrowserTab, title: Str, count: Str) {
  tab.click("Recount {title}")
  tab.type("Tablets in the bottle now", count)
  tab.click("Save")
}

// Closes the page, and opens it again some days later.
pub fn come_back(tab: BrowserTab, days: Int) -> BrowserTab {
  tab.close()
  wait(24h * days)
  open_tab("/")
}

// The page reads the date each minute, so it won't notice this midnight for another 40 seconds.
pub fn come_back_20s_before_midnight(tab: BrowserTab) -> BrowserTab {
  tab.close()
  wait(24h - Duration.from_ms(Clock.now().ms() % 24h.ms()) - 20s)
  open_tab("/")
}

// Fills what it can from the example's four bottles, and goes on to the Count step.
pub fn open_filled_example() -> BrowserTab {
  tab = open_example()
  for lit in [14, 7, 7, 4] { fill_box_by_box(tab, lit: lit) }
  step(tab, "Count the compartments")
  tab
}

// Comes back to the example on Mar 7, passes over its first dose, and ticks off the next.
pub fn pass_over_sunday_morning() -> BrowserTab {
  tab = come_back(open_example(), 6)
  open_from_shelf(tab, 1)
  for target in ["Its time has passed", "Leave it unfilled", "It's in"] { step(tab, target) }
  tab
}

// Begins the label of a bottle that gives one tablet at each of `times`, every day.
pub fn type_label(tab: BrowserTab, name: Str, count: Int, times: [Str]) {
  tab.click("Add a bottle")
  tab.type("Medicine", name)
  tab.type("Tablets in the bottle now", "{count}")
  for time_of_day in times { tab.type(time_of_day, "1") }
}

pub fn add_bottle(tab: BrowserTab, name: Str, count: Int, times: [Str]) {
  type_label(tab, name, count, times)
  tab.click("Save bottle")
}

// Fills what it can of the week from one bottle, A, which gives one tablet each evening.
pub fn open_filled_from_a(count: Int) -> BrowserTab {
  tab = open_tab("/")
  add_bottle(tab, "A", count, ["Evening"])
  fill_box_by_box(tab, lit: min(count, 7))
  tab
}

// Leaves the form for a new week open, so that what it says can be read.
pub fn type_week(tab: BrowserTab, date: Str) {
  for target in ["Bottles", "Change week"] { tab.click(target) }
  tab.type("First day", date)
}

// Starts a week, and goes on to the refill list.
pub fn choose_week(tab: BrowserTab, date: Str) {
  type_week(tab, date)
  for target in ["Start this week", "Refills"] { step(tab, target) }
}

pub fn march(first: Int, last: Int) -> List<Text> {
  List.filled_by(last - first + 1, i => "Mar {first + i}")
}

pub fn look_at(tab: BrowserTab, position: Int) {
  tab.click(css(".box-tabs [role=tab]:nth-child({position})"))
}

pub fn box_tabs(tab: BrowserTab) -> List<Text> { tab.texts(css(".box-tabs [role=tab]")) }

// The table's headings, and then its numbers.
pub fn ledger(tab: BrowserTab) -> List<Text> {
  tab.click("Count")
  [tab.texts(css(".ledger th:not(:first-child)")).join(", "), ledger_figures(tab).join(" ")]
}

pub fn set_boxes(tab: BrowserTab, count: Int) {
  tab.click("Bottles")
  tab.type("Boxes to fill", "{count}")
}

// Has one bottle, A, which gives one tablet each evening, and nothing placed.
pub fn open_sitting(count: Int, boxes: Int) -> BrowserTab {
  tab = open_tab("/")
  add_bottle(tab, "A", count, ["Evening"])
  set_boxes(tab, boxes)
  tab
}

pub fn open_filled_sitting(count: Int, boxes: Int) -> BrowserTab {
  tab = open_sitting(count, boxes)
  fill_box_by_box(tab)
  tab
}

pub fn holds(tab: BrowserTab) -> Text {
  tab.click("Bottles")
  tab.texts(css(".stock"))[0].cut('.').0
}

pub fn orders(tab: BrowserTab) -> List<Text> {
  tab.click("Refills")
  tab.texts(css(".order"))
}

// What the shelf says of each bottle.
pub fn shelf(tab: BrowserTab) -> List<Text> {
  tab.click("Fill")
  tab.texts(css(".shelf .badge"))
}

pub type Hand = mouse | finger | keys

pub fn press(tab: BrowserTab, hand: Hand, target: Str) {
  match hand {
    :mouse => tab.click(target)
    :finger => tab.tap(target)
    :keys => tab.press_in(target, "enter")
  }
}
