import test_tabs { BrowserTab, css }
import ../steps { add_refill, choose_week, come_back, drawn, instruction, ledger_figures, open_example, open_filled_example, open_filled_from_a, open_from_shelf, recount, shelf, step, type_label, type_week, weekdays }

with test_tabs

// The lines that the refill list has for any box before the chosen week's, a bottle at a time.
fn earlier(tab: BrowserTab, before: Int) -> List<Text> {
  var title = "", found = List<Text>()
  for line in tab.texts(css(".top-up h3, .top-up li, .need h3, .need li")) {
    (_, some(rest)) = line.cut_text("Mar ") else {
      title = copy line
      continue
    }

    date = rest.cut(':').0.cut(' ').0.to_int() else panic("no date in {line}")
    if date < before { found.push("{title}, {line}") }
  }

  found
}

// How many doses those lines stand for. One that's for a whole box says how many.
fn earlier_doses(tab: BrowserTab, before: Int) -> Int {
  earlier(tab, before).sum(line => {
    (head, some(_)) = line.cut_text(" dose") else return 1
    head.cut_last(' ').1?.to_int() else panic("no number in {line}")
  })
}

// The compartments that the first box's picture marks as having a gap, or a dose to fill.
fn marked(tab: BrowserTab) -> List<Text> {
  var found = List<Text>()
  for day in weekdays {
    for time_of_day in ["morning", "noon", "evening", "bedtime"] {
      well = ".bench > .box:first-of-type .well[aria-label^='{day} {time_of_day}']"
      if tab.count(css("{well} :is(.gap-mark, .waiting-mark)")) > 0 {
        found.push("{day} {time_of_day}")
      }
    }
  }

  found
}

test "the next week starts from what's left, and goes on alternating and tapering" {
  tab = come_back(open_filled_example(), 13)
  tab.click("Start the next week")
  expect tab.value("First day") == "2027-03-14" and tab.count(css("dialog .alert")) == 0
  step(tab, "Start this week")
  expect tab.texts(css(".stock")) == [
    "Holds 26 tablets. The whole week takes 14.",
    "Holds 2½ tablets. The whole week takes 5.",
    "Holds 5 tablets. The whole week takes 3.",
    "Holds 0 tablets. The whole week takes 7.",
  ]

  expect drawn(tab, "evening", ".pink.half") == [1, 0, 1, 0, 0, 0, 0]
  expect drawn(tab, "morning", ".orange") == [2, 2, 0, 0, 0, 0, 0]
}

test "an overlapping week takes back its days' tablets, and earlier gaps stay listed" {
  tab = open_filled_example()
  type_week(tab, "2027-03-12")
  expect tab.has_text(
    css("dialog .warning"),
    ": 4 tablets of Samplamine 500 mg, 1½ tablets of Demoxin 5 mg, and 3 tablets of Examplone 10 mg.",
  )
  expect tab.has_text(css("dialog .danger"), "Mar 7 to Mar 11 will be kept, with 1 gap")
  step(tab, "Start this week")
  expect tab.texts(css(".stock"))[0] == "Holds 30 tablets. Placed 10 of 24, across 2 boxes."
  expect tab.texts(css(".lid small")) == [14, 15, 16, 17, 18, 12, 13].map(day => "Mar {day}")
  tab.click("Refills")
  expect earlier(tab, 12) == ["Fictatin 20 mg, Mar 7 to Mar 11: 1 dose, 1 tablet"]
  expect marked(tab) == ["Thursday bedtime"]
  thursday = come_back(tab, 10)
  expect earlier_doses(thursday, 12) == 1
  expect earlier_doses(come_back(thursday, 1), 12) == 0
}

test "choosing a wrong date, and then the right one, loses none of the old box's gaps" {
  tab = open_filled_example()

  // The wrong date calls back Friday's and Saturday's eight doses, which are then gaps too.
  for (date, listed) in [(14, 3), (12, 1), (14, 3 + 8)] {
    choose_week(tab, "2027-03-{date}")
    expect earlier_doses(tab, date) == listed
  }

  tab.click("Copy")
  expect (tab.copied() else "").starts_with(
    "Fictatin 20 mg: Get at least 10 tablets before Thursday bedtime, Mar 11, or 17"
  )
}

test "a wrong date that overlaps the box loses none of its gaps, nor the doses that it took out" {
  tab = open_filled_example()
  for date in ["2027-03-13", "2027-03-14"] { choose_week(tab, date) }
  expect earlier(tab, 14) == [
    "Samplamine 500 mg, Mar 7 to Mar 13: 2 doses, 2 tablets",
    "Demoxin 5 mg, Saturday evening, Mar 13: 1 tablet",
    "Examplone 10 mg, Saturday morning, Mar 13: 1½ tablets",
    "Fictatin 20 mg, Mar 7 to Mar 13: 3 doses, 3 tablets",
  ]
  expect marked(tab) == [
    "Thursday bedtime", "Friday bedtime", "Saturday morning", "Saturday evening",
    "Saturday bedtime",
  ]
}

test "a week whose bottles were all empty keeps its gaps" {
  tab = open_example()
  for title in ["Samplamine 500 mg", "Demoxin 5 mg", "Examplone 10 mg", "Fictatin 20 mg"] {
    recount(tab, title, "0")
  }

  choose_week(tab, "2027-03-14")
  expect earlier_doses(tab, 14) == 14 + 7 + 7 + 7
}

fn pass_over_sunday_morning() -> BrowserTab {
  tab = come_back(open_example(), 6)
  open_from_shelf(tab, 1)
  for target in ["Its time has passed", "Leave it unfilled", "It's in"] { step(tab, target) }
  tab
}

test "a dose that was passed over doesn't light up in a week that starts today" {
  tab = pass_over_sunday_morning()
  choose_week(tab, "2027-03-07")
  open_from_shelf(tab, 1)
  expect instruction(tab) == "Put 1 tablet in Sunday evening"
}

test "a dose that was passed over isn't listed for topping up" {
  tab = pass_over_sunday_morning()
  choose_week(tab, "2027-03-08")
  expect earlier(tab, 8) == [
    "Demoxin 5 mg, Mar 7: 1 dose, 1 tablet",
    "Examplone 10 mg, Mar 7: 1 dose, 3 tablets",
    "Fictatin 20 mg, Sunday bedtime, Mar 7: 1 tablet",
  ]
}

test "a dose that went in before one that was passed over still counts, in a week that starts today" {
  set_time_limit(120s)
  first = test_tabs.open_tab("/")
  type_label(first, "A", 30, ["Morning", "Evening"])
  first.click("Save bottle")
  tab = come_back(first, 6)
  open_from_shelf(tab, 1)
  for target in ["It's in", "Its time has passed", "Leave it unfilled", "Close it for now"] {
    step(tab, target)
  }

  if each(false, true) { choose_week(tab, "2027-03-14") }
  type_week(tab, "2027-03-07")
  expect tab.count(css("dialog .alert")) == 0 and tab.has_text(css("dialog"), "still counts")
  for target in ["Start this week", "Refills"] { step(tab, target) }
  expect tab.texts(css(".missed li")) == ["Sunday evening, Mar 7: 1 tablet"]
  tab.click("Slip for the box")
  expect tab.texts(css(".verdict b")) == ["13 doses are missing from this box."]
  tab.click("Close")
  expect shelf(tab) == ["12 to fill"]
  tab.click("Count")
  expect ledger_figures(tab) == ["30", "1", "29"]
}

test "stopping a medicine calls it back from the previous box" {
  set_time_limit(120s)
  tab = come_back(open_filled_example(), 8)
  choose_week(tab, "2027-03-14")
  if each(false, true) {
    open_from_shelf(tab, 2)
    step(tab, "It's in")
  }

  for target in ["Bottles", "Edit Demoxin 5 mg"] { tab.click(target) }
  tab.type("Last day (if it ends)", "2027-03-09")
  tab.click("Save bottle")
  expect tab.has_text(css("dialog.confirm"), "it out of Wednesday evening (½), Thursday")
  step(tab, "It's back in the bottle")
  expect tab.texts(css(".stock"))[1] == "Holds 5½ tablets. Placed 2½ of 2½, across 2 boxes."
}

test "any change to a bottle names the doses that the previous box is wrong for, if any" {
  set_time_limit(120s)
  tab = come_back(open_filled_from_a(7), 10)
  choose_week(tab, "2027-03-14")
  all = "Thursday evening (1), Friday evening (1), and Saturday evening (1)."
  (field, typed, wrong) = each(
    ("Evening", "0.5", all),
    ("Noon", "1", "Friday evening (1) and Saturday evening (1)."),
    ("How often", "Every other day", "Friday evening (1)."),
    ("Starting on", "2027-03-12", "Thursday evening (1)."),
    ("Starting on", "2027-03-11", ""),
    ("Last day (if it ends)", "2027-03-12", "Saturday evening (1)."),
    ("Last day (if it ends)", "2027-03-13", ""),
    ("Note (optional)", "With water", ""),
  )

  for target in ["Bottles", "Edit A"] { tab.click(target) }
  tab.type(field, typed)
  tab.click("Save bottle")
  expect tab.has_text(css("body"), "it out of {wrong}") == (wrong != "")
}

test "a refill that came before next week was started still goes to the earlier gaps" {
  tab = open_filled_example()
  tab.click("Bottles")
  add_refill(tab, "Fictatin 20 mg", "3")
  choose_week(tab, "2027-03-14")
  open_from_shelf(tab, 4)
  expect tab.texts(css(".day:has(.lit) .lid small")) == ["Mar 11", "Mar 12", "Mar 13"]
}

test "going back to a week that was filled asks for its tablets, and doesn't fill it twice" {
  tab = open_filled_example()
  choose_week(tab, "2027-03-14")
  type_week(tab, "2027-03-07")
  expect tab.has_text(css("dialog"), "back in their bottles: 14 tablets of Samplamine 500 mg, 5½")
  step(tab, "Start this week")
  expect tab.texts(css(".stock"))[0] == "Holds 40 tablets. The whole week takes 14."
}

test "the old box's gaps follow the directions, and go with their bottle" {
  set_time_limit(120s)
  tab = open_filled_example()
  choose_week(tab, "2027-03-14")
  for target in ["Bottles", "Edit Fictatin 20 mg"] { tab.click(target) }
  tab.type("Last day (if it ends)", "2027-03-12")
  for target in ["Save bottle", "Refills"] { tab.click(target) }
  expect earlier(tab, 14) == [
    "Fictatin 20 mg, Thursday bedtime, Mar 11: 1 tablet",
    "Fictatin 20 mg, Friday bedtime, Mar 12: 1 tablet",
  ]

  for target in ["Bottles", "Edit Fictatin 20 mg"] { tab.click(target) }
  tab.type("Bedtime", "0.5")
  for target in ["Save bottle", "It's back in the bottle", "Refills"] { step(tab, target) }
  expect earlier(tab, 14).map(line => line.ends_with(": ½ tablet")) == [true; 6]

  for target in ["Bottles", "Remove Fictatin 20 mg", "Remove it", "Refills"] { step(tab, target) }
  expect earlier(tab, 14) == []
}

test "tonight's gap is still listed once next week is started and has all that it needs" {
  tab = come_back(open_filled_example(), 12)
  choose_week(tab, "2027-03-14")
  for title in ["Samplamine 500 mg", "Demoxin 5 mg", "Fictatin 20 mg"] {
    add_refill(tab, title, "30")
  }

  expect earlier(tab, 14) == ["Fictatin 20 mg, Mar 7 to Mar 13: 1 dose, 1 tablet"]
  expect drawn(tab, "bedtime", ".waiting-mark", within: ".box:first-of-type")
    == [0, 0, 0, 0, 0, 0, 1]
  sunday = come_back(tab, 1)
  expect earlier(sunday, 14) == []
  expect sunday.is_visible(
    "Nothing to order. Every bottle covers the box, and the next sitting too."
  )
}

test "a week can't start in the past or years ahead" {
  tab = open_example()
  tab.click("Change week")
  for date in ["2027-02-28", "2027-08-29", "9999-12-31", ""] {
    tab.type("First day", date)
    expect tab.is_disabled("Start this week")
  }

  for date in ["2027-03-01", "2027-08-28"] {
    tab.type("First day", date)
    expect tab.is_enabled("Start this week")
  }
}
