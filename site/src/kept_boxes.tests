// Follows people who start another week while a box is still in use.
import test_tabs { BrowserTab, css }
import ./steps {
  add_refill, box_tabs, choose_week, come_back, drawn, fill_dose_by_dose, follow_the_light, holds,
  instruction, ledger_figures, look_at, march, open_example, open_filled_example,
  open_filled_from_a, open_from_shelf, pass_over_sunday_morning, recount, step, totals, type_label,
  type_week, weekdays,
}

with test_tabs

fn open_second_week(count: Int) -> BrowserTab {
  tab = open_filled_from_a(count)
  choose_week(tab, "2027-03-14")
  tab
}

fn open_two_filled_weeks() -> BrowserTab {
  tab = open_second_week(30)
  fill_dose_by_dose(tab)
  tab
}

const first_box = "Box for Mar 7 to Mar 13"
const second_box = "Box for Mar 14 to Mar 20"

// The refill list's lines for doses that a kept box still lacks, each after its bottle's title. A
// line is for one dose, as in "Friday bedtime, Mar 12: 1 tablet", or for a box, as in "Mar 7 to Mar
// 13: 3 doses, 3 tablets". It's a kept box's if the date at its colon is before March `start`.
fn kept_lines(tab: BrowserTab, start: Int) -> List<Text> {
  var found = List<Text>()
  for position in 1..=tab.count(css(".cards > li")) {
    card = ".cards > li:nth-child({position}):is(.top-up, .need)"
    title = tab.texts(css("{card} h3")).first() else continue
    for line in tab.texts(css("{card} li")) {
      if march(1, start - 1).any(date => line.contains("{date}:")) { found.push("{title}, {line}") }
    }
  }

  found
}

// The compartments that the first box's picture marks as having a gap, or a dose to fill.
fn marked(tab: BrowserTab) -> List<Text> {
  var found = List<Text>()
  for day in weekdays {
    for time_of_day in ["morning", "noon", "evening", "bedtime"] {
      well = ".bench > .box:first-of-type .well[aria-label^='{day} {time_of_day}']"
      if tab.count(css("{well} :is(.gap-mark, .waiting-mark)")) > 0 {
        found.push("{day} {time_of_day}")
      }
    }
  }

  found
}

test "a refill goes to the first box's gaps before the second's" {
  set_time_limit(120s)
  tab = open_second_week(4)
  expect tab.is_visible("Short in the 2 boxes from Mar 7 to Mar 20")
  expect tab.texts(css(".order")) == [
    "Get at least 10 tablets before Thursday evening, Mar 11, or 17 to cover the next sitting too.",
  ]
  add_refill(tab, "A", "3")
  expect tab.is_visible("Refilled, but not in the box for Mar 7 to Mar 13 yet")
  open_from_shelf(tab, 1)
  expect follow_the_light(tab) == march(11, 13)

  tab.click("Bottles")
  expect tab.has_text(css(".stock"), "Holds 0 tablets.")
  expect box_tabs(tab) == ["Mar 7 to Mar 13", "Mar 14 to Mar 20 7 gaps"]
  tab.click("Refills")
  expect tab.texts(css(".order")) == [
    "Get at least 7 tablets before Sunday evening, Mar 14, or 14 to cover the next sitting too.",
  ]
}

test "a medicine that's stopped comes out of both boxes, and only once" {
  set_time_limit(120s)
  tab = come_back(open_two_filled_weeks(), 8)
  for target in ["Bottles", "Edit A"] { tab.click(target) }
  tab.type("Last day (if it ends)", "2027-03-09")
  tab.click("Save bottle")
  for order in [
    "In the box for Mar 7 to Mar 13, take it out of Wednesday evening (1), Thursday evening (1), Friday evening (1), and Saturday evening (1).",
    "In the box for Mar 14 to Mar 20, take it out of Sunday evening (1), Monday evening (1), Tuesday evening (1), Wednesday evening (1), Thursday evening (1), Friday evening (1), and Saturday evening (1).",
  ] {
    expect tab.has_text(css("dialog.confirm"), order)
  }

  step(tab, "It's back in the bottle")
  expect tab.has_text(css(".stock"), "Holds 27 tablets.")

  type_week(tab, "2027-03-10")
  expect tab.count(css("dialog .alert")) == 0
  step(tab, "Start this week")
  expect tab.has_text(css(".stock"), "Holds 27 tablets.")
}

test "a new medicine begins in the box that's in use" {
  set_time_limit(120s)
  tab = come_back(open_second_week(30), 8)
  tab.click("Bottles")
  type_label(tab, "B", 8, ["Morning"])
  tab.type("Starting on", "2027-03-10")
  tab.click("Save bottle")
  open_from_shelf(tab, 2)
  expect follow_the_light(tab) == march(10, 17)
  expect drawn(tab, "morning", ".gap-mark") == [0, 0, 0, 0, 1, 1, 1]
  tab.click("Refills")
  expect tab.texts(css(".order")) == [
    "Get at least 3 tablets before Thursday morning, Mar 18, or 10 to cover the next sitting too.",
  ]
  add_refill(tab, "B", "3")
  expect tab.is_visible("Short for the next sitting")
  add_refill(tab, "B", "7")
  expect tab.is_visible(
    "Nothing to order. Every bottle covers the 2 boxes from Mar 7 to Mar 20, and the next sitting too."
  )
}

test "each screen can show each box with its gaps, and looking changes nothing" {
  set_time_limit(120s)
  tab = open_second_week(4)
  expect tab.texts(css(".box-name")) == [first_box, second_box]
  expect drawn(tab, "evening", ".gap-mark") == [1, 1, 1, 1, 2, 2, 2]
  before = tab.stored(:unsent, "week")
  for screen in ["Bottles", "Fill", "Count"] {
    tab.click(screen)
    expect tab.texts(css(".box-tabs .badge")) == ["3 gaps", "7 gaps"]
    look_at(tab, 1)
    expect tab.texts(css(".box-name")) == [first_box]
    expect drawn(tab, "evening", ".gap-mark") == [0, 0, 0, 0, 1, 1, 1]
    look_at(tab, 2)
    expect tab.texts(css(".box-name")) == [second_box]
    expect drawn(tab, "evening", ".gap-mark") == [1; 7]
  }

  expect before is not none and tab.stored(:unsent, "week") == before
}

test "a box is shown until its last day is over" {
  set_time_limit(120s)
  saturday = come_back(open_second_week(4), 12)
  expect saturday.texts(css(".box-name")) == [first_box, second_box]
  expect saturday.count(css(".missed li")) == 2
  sunday = come_back(saturday, 1)
  expect sunday.count(css(".box")) == 1 and sunday.count(css(".box-name, .missed")) == 0
}

test "a dose in a kept box can be undone, ticked off again or passed over" {
  set_time_limit(120s)
  tab = come_back(open_two_filled_weeks(), 11)
  open_from_shelf(tab, 1)
  look_at(tab, 1)
  for day in ["Saturday", "Friday"] {
    step(tab, "{day} evening: 1 tablet")
    expect tab.is_visible("Undo {day} evening in the box for Mar 7 to Mar 13?")
    step(tab, "Undo it")
  }

  expect totals(tab) == ["12", "18", "30"]
  step(tab, "Its time has passed")
  expect tab.is_visible("Leave Friday evening in the box for Mar 7 to Mar 13 unfilled?")
  step(tab, "Leave it unfilled")
  expect drawn(tab, "evening", ".gap-mark") == [0, 0, 0, 0, 0, 1, 0]
  step(tab, "Saturday evening: 1 tablet")
  expect totals(tab) == ["13", "17", "30"]
}

test "the picture goes back to the box that's being filled at the next step" {
  set_time_limit(120s)
  tab = open_second_week(4)
  add_refill(tab, "A", "5")
  open_from_shelf(tab, 1)
  look_at(tab, 2)
  step(tab, "Monday evening: 1 tablet")
  expect tab.texts(css(".box-name")) == [second_box]
  step(tab, "It's in")
  expect follow_the_light(tab) == march(12, 14)
}

test "a late refill fills both boxes at one opening, and only what it changed is counted again" {
  set_time_limit(120s)
  first = open_filled_from_a(4)
  step(first, "Count the compartments")
  for _ in 0..7 { step(first, "These match") }
  choose_week(first, "2027-03-14")

  tab = come_back(first, 11)
  add_refill(tab, "A", "5")
  open_from_shelf(tab, 1)
  expect tab.texts(css(".day:has(.lit) .lid small")) == ["Today", "Mar 13"]
  expect drawn(tab, "evening", ".gap-mark") == [0, 0, 0, 0, 1, 0, 0]
  for _ in 0..2 { step(tab, "It's in") }
  tab.reload()
  expect tab.texts(css(".box-name")) == [second_box] and follow_the_light(tab) == march(14, 16)
  expect drawn(tab, "evening", ".gap-mark") == [0, 0, 0, 1, 1, 1, 1]

  step(tab, "Count the compartments")
  expect drawn(tab, "evening", ".gap-mark") == [0, 0, 0, 0, 1, 0, 0]
  for day in ["Friday, Mar 12", "Saturday, Mar 13"] {
    expect tab.is_visible(day) and tab.texts(css(".tally")) == ["Evening: 1 whole"]
    step(tab, "These match")
  }

  expect tab.is_visible("Sunday, Mar 14") and tab.texts(css(".box-name")) == [second_box]
  expect tab.texts(css(".box-notice.moved b")) == ["Mar 14 to Mar 20"]
  for _ in 0..7 { step(tab, "These match") }
  expect tab.is_visible("Counted the box for Mar 14 to Mar 20, with 4 gaps")
  expect tab.is_visible("Don't forget 1 gap in the box for Mar 7 to Mar 13.")
}

test "a kept box can be counted before the chosen week is filled" {
  set_time_limit(120s)
  tab = open_second_week(30)
  tab.click("Count")
  expect tab.is_visible("Count the pieces: the box for Mar 7 to Mar 13")
  for _ in 0..7 { step(tab, "These match") }
  look_at(tab, 1)
  expect tab.is_visible("The box for Mar 7 to Mar 13 is filled and counted")
  step(tab, "Go on to the box for Mar 14 to Mar 20")
  expect tab.is_visible("The count comes last")

  // That leaves the chosen week a plan.
  choose_week(tab, "2027-03-21")
  expect tab.texts(css(".box-name")) == [first_box, "Box for Mar 21 to Mar 27"]
}

test "days that were emptied and then skipped are filled again in their kept box" {
  set_time_limit(120s)
  tab = open_two_filled_weeks()
  choose_week(tab, "2027-03-21")
  expect holds(tab) == "Holds 16 tablets"
  type_week(tab, "2027-03-12")
  expect tab.has_text(css("dialog .warning"), "back in their bottles: 9 tablets of A.")
  expect tab.texts(css("dialog li")) == [
    "From the box for Mar 7 to Mar 13: 2 tablets of A",
    "From the box for Mar 14 to Mar 20: 7 tablets of A",
  ]
  step(tab, "Start this week")
  expect tab.has_text(css(".stock"), "Holds 25 tablets.")
  look_at(tab, 1)
  expect tab.texts(css(".day:has(.pill) .lid small")) == march(7, 11)

  type_week(tab, "2027-03-14")
  expect tab.texts(css("dialog .alert"))
    == ["The box for Mar 7 to Mar 13 will be kept, with 2 gaps to fill first."]
  for target in ["Start this week", "Fill"] { step(tab, target) }
  expect tab.texts(css(".job")) == [
    "It should hold 25 tablets. You'll put 9 into 9 compartments in the 2 boxes from Mar 7 to Mar 20.",
  ]

  // One press ticks off no more than the box that's showing.
  step(tab, "Open the bottle")
  expect instruction(tab) == "Put 1 tablet in Friday evening in the box for Mar 7 to Mar 13"
  step(tab, "I've filled all 2 lit ones for Mar 7 to Mar 13")
  expect follow_the_light(tab) == march(14, 20)
}

test "a recount calls back the second box's last dose for the first box" {
  set_time_limit(120s)
  tab = open_two_filled_weeks()
  open_from_shelf(tab, 1)
  look_at(tab, 1)
  for target in ["Monday evening: 1 tablet", "Undo it"] { step(tab, target) }
  recount(tab, "A", "0")
  expect tab.has_text(
    css("dialog.confirm"),
    "In the box for Mar 14 to Mar 20, take it out of Saturday evening (1).",
  )
  step(tab, "It's back in the bottle")
  expect tab.texts(css(".shortage"))
    == ["Runs out before Saturday evening in the box for Mar 14 to Mar 20, 1 tablet short."]
  expect follow_the_light(tab) == ["Mar 8"]
}

test "removing a bottle names the boxes that hold it" {
  set_time_limit(120s)
  is_in_both = each(false, true)
  tab = if is_in_both { open_two_filled_weeks() } else { open_second_week(30) }
  for target in ["Bottles", "Remove A"] { tab.click(target) }
  boxes = if is_in_both { "2 boxes from Mar 7 to Mar 20" } else { "box for Mar 7 to Mar 13" }

  expect tab.has_text(css("dialog.confirm"), "Take its tablets out of the {boxes} too")
}

test "a move to another box stands out on a phone, until a dose has gone into it" {
  set_time_limit(120s)
  tab = open_second_week(4)
  tab.resize(360, 640)
  add_refill(tab, "A", "5")
  open_from_shelf(tab, 1)
  var notices = List<Text>()
  while tab.is_visible("It's in") {
    notice = tab.texts(css(".box-notice"))[0]
    expect tab.count(css(".moved")) == if notice.starts_with("Go") { 2 } else { 0 }
    edges = tab.bounding_box(css(".box-notice"))
    expect edges.y >= 0 and edges.y + edges.height <= 640
    notices.push(notice)
    step(tab, "It's in")
  }

  expect notices == [
    "Go to the box for Mar 7 to Mar 13",
    "Stay with the box for Mar 7 to Mar 13",
    "Stay with the box for Mar 7 to Mar 13",
    "Go to the box for Mar 14 to Mar 20",
    "Stay with the box for Mar 14 to Mar 20",
  ]

  for screen in ["Bottles", "Fill", "Count", "Refills"] {
    tab.click(screen)
    expect not tab.overflows_horizontally(css("html"))
  }
}

test "a move is brought into sight from the foot of a phone's page" {
  set_time_limit(120s)
  tab = open_second_week(4)
  tab.resize(360, 640)
  add_refill(tab, "A", "5")
  open_from_shelf(tab, 1)
  step(tab, "I've filled all 3 lit ones for Mar 7 to Mar 13")
  edges = tab.bounding_box(css(".box-notice.moved"))
  expect edges.y >= 0 and edges.y + edges.height <= 640
}

test "the table accounts for the tablets in every box, even once the first is over" {
  set_time_limit(120s)
  tab = open_two_filled_weeks()
  tab.click("Count")
  expect ledger_figures(tab) == ["30", "14", "16"]
  sunday = come_back(tab, 13)
  expect sunday.has_text(css(".ledger"), "In past boxes")
  expect ledger_figures(sunday) == ["30", "7", "7", "16"]
  open_from_shelf(sunday, 1)
  expect totals(sunday) == ["7", "16", "23"]
}

test "both boxes' gaps stay marked until they're topped up, which takes more than a double click" {
  set_time_limit(120s)
  tab = open_second_week(4)
  add_refill(tab, "A", "5")
  expect tab.texts(css(".day:has(.waiting-mark) .lid small")) == march(11, 15)
  open_from_shelf(tab, 1)
  tab.click("I've filled all 3 lit ones for Mar 7 to Mar 13")
  tab.click("I've filled all 2 lit ones for Mar 14 to Mar 20")
  expect follow_the_light(tab) == march(14, 15)
}

test "someone who was sent to another box is sent back, though they put nothing in it" {
  set_time_limit(120s)
  tab = open_second_week(4)
  add_refill(tab, "A", "5")
  open_from_shelf(tab, 1)
  for target in ["I've filled all 3 lit ones for Mar 7 to Mar 13", "Close it for now", "Count"] {
    step(tab, target)
  }

  expect tab.texts(css(".box-notice.moved b")) == ["Mar 7 to Mar 13"]
}

test "clicking at random with two boxes never breaks the page, or what it saves" {
  set_time_limit(120s)
  tab = come_back(open_second_week(4), 10)
  add_refill(tab, "A", "5")
  open_from_shelf(tab, 1)
  tab.run_random_steps(80)
  tab.reload()
  expect not tab.has_text(css("main"), "couldn't be read")
}

test "an overlapping week takes back its days' tablets, and the kept box's gaps stay listed" {
  set_time_limit(120s)
  tab = open_filled_example()
  type_week(tab, "2027-03-12")
  expect tab.has_text(
    css("dialog .warning"),
    ": 4 tablets of Samplamine 500 mg, 1½ tablets of Demoxin 5 mg, and 3 tablets of Examplone 10 mg.",
  )
  expect tab.has_text(css("dialog .danger"), "Mar 7 to Mar 11 will be kept, with 1 gap")
  step(tab, "Start this week")
  expect tab.texts(css(".stock"))[0] == "Holds 30 tablets. Placed 10 of 24, across 2 boxes."
  expect tab.texts(css(".lid small")) == [14, 15, 16, 17, 18, 12, 13].map(day => "Mar {day}")
  tab.click("Refills")
  expect kept_lines(tab, 12) == ["Fictatin 20 mg, Mar 7 to Mar 11: 1 dose, 1 tablet"]
  expect marked(tab) == ["Thursday bedtime"]
  thursday = come_back(tab, 10)
  expect kept_lines(thursday, 12) == ["Fictatin 20 mg, Mar 7 to Mar 11: 1 dose, 1 tablet"]
  expect kept_lines(come_back(thursday, 1), 12) == []
}

test "a mistyped first day, and then the right one, loses none of the kept box's gaps" {
  set_time_limit(120s)
  tab = open_filled_example()
  gaps = "Fictatin 20 mg, Mar 7 to Mar 13: 3 doses, 3 tablets"
  choose_week(tab, "2027-03-14")
  expect kept_lines(tab, 14) == [gaps]

  // The mistake calls back Friday's and Saturday's eight doses, which are then gaps too.
  choose_week(tab, "2027-03-12")
  expect kept_lines(tab, 12) == ["Fictatin 20 mg, Mar 7 to Mar 11: 1 dose, 1 tablet"]
  choose_week(tab, "2027-03-14")
  expect kept_lines(tab, 14) == [
    "Samplamine 500 mg, Mar 7 to Mar 13: 4 doses, 4 tablets",
    "Demoxin 5 mg, Friday evening, Mar 12: ½ tablet",
    "Demoxin 5 mg, Saturday evening, Mar 13: 1 tablet",
    "Examplone 10 mg, Friday morning, Mar 12: 1½ tablets",
    "Examplone 10 mg, Saturday morning, Mar 13: 1½ tablets",
    gaps,
  ]

  tab.click("Copy")
  expect (tab.copied() else "").starts_with(
    "Fictatin 20 mg: Get at least 10 tablets before Thursday bedtime, Mar 11, or 17"
  )
}

test "a mistyped first day inside the box loses none of its gaps, nor the doses that it took out" {
  set_time_limit(120s)
  tab = open_filled_example()
  for date in ["2027-03-13", "2027-03-14"] { choose_week(tab, date) }
  expect kept_lines(tab, 14) == [
    "Samplamine 500 mg, Mar 7 to Mar 13: 2 doses, 2 tablets",
    "Demoxin 5 mg, Saturday evening, Mar 13: 1 tablet",
    "Examplone 10 mg, Saturday morning, Mar 13: 1½ tablets",
    "Fictatin 20 mg, Mar 7 to Mar 13: 3 doses, 3 tablets",
  ]
  expect marked(tab) == [
    "Thursday bedtime", "Friday bedtime", "Saturday morning", "Saturday evening",
    "Saturday bedtime",
  ]
}

test "a week whose bottles were all empty keeps its gaps" {
  tab = open_example()
  for title in ["Samplamine 500 mg", "Demoxin 5 mg", "Examplone 10 mg", "Fictatin 20 mg"] {
    recount(tab, title, "0")
  }

  choose_week(tab, "2027-03-14")
  expect kept_lines(tab, 14) == [
    "Samplamine 500 mg, Mar 7 to Mar 13: 14 doses, 14 tablets",
    "Examplone 10 mg, Mar 7 to Mar 13: 7 doses, 15 tablets",
    "Demoxin 5 mg, Mar 7 to Mar 13: 7 doses, 5½ tablets",
    "Fictatin 20 mg, Mar 7 to Mar 13: 7 doses, 7 tablets",
  ]
}

test "a dose that was passed over isn't listed for topping up" {
  tab = pass_over_sunday_morning()
  choose_week(tab, "2027-03-08")
  expect kept_lines(tab, 8) == [
    "Demoxin 5 mg, Mar 7: 1 dose, 1 tablet",
    "Examplone 10 mg, Mar 7: 1 dose, 3 tablets",
    "Fictatin 20 mg, Sunday bedtime, Mar 7: 1 tablet",
  ]
}

test "stopping a medicine calls it back from the kept box" {
  set_time_limit(120s)
  tab = come_back(open_filled_example(), 8)
  choose_week(tab, "2027-03-14")
  if each(false, true) {
    open_from_shelf(tab, 2)
    step(tab, "It's in")
  }

  for target in ["Bottles", "Edit Demoxin 5 mg"] { tab.click(target) }
  tab.type("Last day (if it ends)", "2027-03-09")
  tab.click("Save bottle")
  expect tab.has_text(css("dialog.confirm"), "it out of Wednesday evening (½), Thursday")
  step(tab, "It's back in the bottle")
  expect tab.texts(css(".stock"))[1] == "Holds 5½ tablets. Placed 2½ of 2½, across 2 boxes."
}

test "any change to a bottle names the doses that the kept box is wrong for, if any" {
  set_time_limit(120s)
  tab = come_back(open_filled_from_a(7), 10)
  choose_week(tab, "2027-03-14")
  all = "Thursday evening (1), Friday evening (1), and Saturday evening (1)."
  (field, typed, wrong) = each(
    ("Evening", "0.5", all),
    ("Noon", "1", "Friday evening (1) and Saturday evening (1)."),
    ("How often", "Every other day", "Friday evening (1)."),
    ("Starting on", "2027-03-12", "Thursday evening (1)."),
    ("Starting on", "2027-03-11", ""),
    ("Last day (if it ends)", "2027-03-12", "Saturday evening (1)."),
    ("Last day (if it ends)", "2027-03-13", ""),
    ("Note (optional)", "With water", ""),
  )

  for target in ["Bottles", "Edit A"] { tab.click(target) }
  tab.type(field, typed)
  tab.click("Save bottle")
  expect tab.has_text(css("body"), "it out of {wrong}") == (wrong != "")
}

test "a refill that came before next week was started still goes to the kept box's gaps" {
  set_time_limit(120s)
  tab = open_filled_example()
  tab.click("Bottles")
  add_refill(tab, "Fictatin 20 mg", "3")
  choose_week(tab, "2027-03-14")
  open_from_shelf(tab, 4)
  expect tab.texts(css(".day:has(.lit) .lid small")) == ["Mar 11", "Mar 12", "Mar 13"]
}

test "the kept box's gaps follow the directions, and go with their bottle" {
  set_time_limit(120s)
  tab = open_filled_example()
  choose_week(tab, "2027-03-14")
  for target in ["Bottles", "Edit Fictatin 20 mg"] { tab.click(target) }
  tab.type("Last day (if it ends)", "2027-03-12")
  for target in ["Save bottle", "Refills"] { tab.click(target) }
  expect kept_lines(tab, 14) == [
    "Fictatin 20 mg, Thursday bedtime, Mar 11: 1 tablet",
    "Fictatin 20 mg, Friday bedtime, Mar 12: 1 tablet",
  ]

  for target in ["Bottles", "Edit Fictatin 20 mg"] { tab.click(target) }
  tab.type("Bedtime", "0.5")
  for target in ["Save bottle", "It's back in the bottle", "Refills"] { step(tab, target) }
  expect kept_lines(tab, 14).map(line => line.ends_with(": ½ tablet")) == [true; 6]

  for target in ["Bottles", "Remove Fictatin 20 mg", "Remove it", "Refills"] { step(tab, target) }
  expect kept_lines(tab, 14) == []
}

test "tonight's gap is still listed once next week is started and has all that it needs" {
  set_time_limit(120s)
  tab = come_back(open_filled_example(), 12)
  choose_week(tab, "2027-03-14")
  for title in ["Samplamine 500 mg", "Demoxin 5 mg", "Fictatin 20 mg"] {
    add_refill(tab, title, "30")
  }

  expect kept_lines(tab, 14) == ["Fictatin 20 mg, Mar 7 to Mar 13: 1 dose, 1 tablet"]
  expect drawn(tab, "bedtime", ".waiting-mark", within: ".box:first-of-type")
    == [0, 0, 0, 0, 0, 0, 1]
  sunday = come_back(tab, 1)
  expect kept_lines(sunday, 14) == []
  expect sunday.is_visible(
    "Nothing to order. Every bottle covers the box, and the next sitting too."
  )
}
