import test_tabs { BrowserTab, css }
import ../steps { add_refill, choose_week, come_back, drawn, fill_at_once, open_example, open_from_shelf, step }

with test_tabs

fn open_filled() -> BrowserTab {
  tab = open_example()
  tab.click("Fill")
  for lit in [14, 7, 7, 4] { fill_at_once(tab, lit) }
  tab.click("Bottles")
  tab
}

test "the next week starts from what's left, and goes on alternating and tapering" {
  tab = come_back(open_filled(), 13)
  tab.click("Start the next week")
  expect tab.value("First day") == "2027-03-14" and tab.count(css("dialog .alert")) == 0
  tab.click("Start this week")
  expect tab.texts(css(".stock")) == [
    "Holds 26 tablets. The whole week takes 14.",
    "Holds 2½ tablets. The whole week takes 5.",
    "Holds 5 tablets. The whole week takes 3.",
    "Holds 0 tablets. The whole week takes 7.",
  ]

  expect drawn(tab, "evening", ".pink.half") == [1, 0, 1, 0, 0, 0, 0]
  expect drawn(tab, "morning", ".orange") == [2, 2, 0, 0, 0, 0, 0]
}

test "an overlapping week takes back its days' tablets, and earlier gaps stay listed" {
  tab = open_filled()
  tab.click("Change week")
  tab.type("First day", "2027-03-12")
  expect tab.has_text(
    css("dialog .warning"),
    ": 4 tablets of Samplamine 500 mg, 1½ tablets of Demoxin 5 mg, and 3 tablets of Examplone 10 mg.",
  )
  expect tab.has_text(css("dialog .danger"), "showing 1 gap before")
  tab.click("Start this week")
  expect tab.texts(css(".stock"))[0] == "Holds 30 tablets. The whole week takes 14."
  expect tab.texts(css(".lid small")) == [14, 15, 16, 17, 18, 12, 13].map(day => "Mar {day}")
  tab.click("Refills")
  expect tab.texts(css(".earlier li")) == ["Fictatin 20 mg: 1 tablet for Thursday bedtime, Mar 11"]
  thursday = come_back(tab, 10)
  expect thursday.count(css(".earlier li")) == 1
  expect come_back(thursday, 1).count(css(".earlier li")) == 0
}

test "choosing a wrong date, and then the right one, loses none of the old box's gaps" {
  tab = open_filled()

  // The wrong date calls back Friday's and Saturday's eight doses, which are then gaps too.
  for (date, listed) in [("2027-03-14", 3), ("2027-03-12", 1), ("2027-03-14", 3 + 8)] {
    choose_week(tab, date)
    expect tab.count(css(".earlier li")) == listed
  }

  tab.click("Copy")
  expect (tab.copied() else "").starts_with(tab.texts(css(".earlier li")).join("\n"))
}

test "a wrong date that overlaps the box loses none of its gaps, nor the doses that it took out" {
  tab = open_filled()
  for date in ["2027-03-13", "2027-03-14"] { choose_week(tab, date) }
  expect tab.texts(css(".earlier li")) == [
    "Fictatin 20 mg: 1 tablet for Thursday bedtime, Mar 11",
    "Fictatin 20 mg: 1 tablet for Friday bedtime, Mar 12",
    "Samplamine 500 mg: 1 tablet for Saturday morning, Mar 13",
    "Examplone 10 mg: 1½ tablets for Saturday morning, Mar 13",
    "Samplamine 500 mg: 1 tablet for Saturday evening, Mar 13",
    "Demoxin 5 mg: 1 tablet for Saturday evening, Mar 13",
    "Fictatin 20 mg: 1 tablet for Saturday bedtime, Mar 13",
  ]
}

test "a week whose bottles were all empty keeps its gaps" {
  tab = open_example()
  for title in ["Samplamine 500 mg", "Demoxin 5 mg", "Examplone 10 mg", "Fictatin 20 mg"] {
    tab.click("Recount {title}")
    tab.type("Tablets in the bottle now", "0")
    tab.click("Save")
  }

  choose_week(tab, "2027-03-14")
  expect tab.count(css(".earlier li")) == 14 + 7 + 7 + 7
}

fn pass_over_sunday_morning() -> BrowserTab {
  tab = come_back(open_example(), 6)
  open_from_shelf(tab, 1)
  for target in ["Its time has passed", "Leave it unfilled", "It's in"] { step(tab, target) }
  tab
}

test "a dose that was passed over doesn't light up in a week that starts today" {
  tab = pass_over_sunday_morning()
  choose_week(tab, "2027-03-07")
  open_from_shelf(tab, 1)
  expect tab.texts(css(".instruction p")) == ["Put 1 tablet in Sunday evening"]
}

test "a dose that was passed over isn't listed for topping up by hand" {
  tab = pass_over_sunday_morning()
  choose_week(tab, "2027-03-08")
  expect tab.texts(css(".earlier li")) == [
    "Examplone 10 mg: 3 tablets for Sunday morning, Mar 7",
    "Demoxin 5 mg: 1 tablet for Sunday evening, Mar 7",
    "Fictatin 20 mg: 1 tablet for Sunday bedtime, Mar 7",
  ]
}

test "stopping a medicine says that the previous box still holds it" {
  tab = come_back(open_filled(), 8)
  choose_week(tab, "2027-03-14")
  (is_in_both, yes) = each((false, "I've changed it"), (true, "It's back in the bottle"))
  if is_in_both {
    open_from_shelf(tab, 2)
    tab.click("It's in")
  }

  for target in ["Bottles", "Edit Demoxin 5 mg"] { tab.click(target) }
  tab.type("Last day (if it ends)", "2027-03-09")
  tab.click("Save bottle")
  expect tab.has_text(css("body"), "the previous box from Wednesday, Mar 10")
  tab.click(yes)
  expect tab.texts(css(".stock"))[1] == "Holds 2½ tablets. The whole week takes 0."
}

test "any change to a bottle names the first day that the previous box is wrong for, if any" {
  set_time_limit(120s)
  tab = come_back(open_filled(), 8)
  choose_week(tab, "2027-03-14")
  tab.click("Bottles")
  (field, typed, first_wrong) = each(
    ("Bedtime", "0.5", "Tuesday, Mar 9"),
    ("Noon", "1", "Tuesday, Mar 9"),
    ("How often", "Every other day", "Wednesday, Mar 10"),
    ("Starting on", "2027-03-10", "Tuesday, Mar 9"),
    ("Starting on", "2027-03-09", ""),
    ("Last day (if it ends)", "2027-03-10", "Thursday, Mar 11"),
    ("Last day (if it ends)", "2027-03-13", ""),
    ("Note (optional)", "With water", ""),
    ("Remove", "", "Tuesday, Mar 9"),
  )

  if field == "Remove" {
    tab.click("Remove Fictatin 20 mg")
  } else {
    tab.click("Edit Fictatin 20 mg")
    tab.type(field, typed)
    tab.click("Save bottle")
  }

  expect tab.has_text(css("body"), "the previous box from {first_wrong}") == (first_wrong != "")
}

test "a bottle isn't opened for next week without a word about its earlier gaps" {
  tab = open_filled()
  add_refill(tab, "Fictatin 20 mg", "3")
  choose_week(tab, "2027-03-14")
  tab.click("Fill")
  expect tab.count(css(".guide .alert")) == 0
  tab.click(css(".shelf button:nth-child(4)"))
  expect tab.has_text(css(".guide"), "3 gaps for this, from Thursday bedtime, Mar 11.")
}

test "going back to a week that was filled asks for its tablets, and doesn't fill it twice" {
  tab = open_filled()
  choose_week(tab, "2027-03-14")
  for target in ["Bottles", "Change week"] { tab.click(target) }
  tab.type("First day", "2027-03-07")
  expect tab.has_text(css("dialog"), "back in their bottles: 14 tablets of Samplamine 500 mg, 5½")
  tab.click("Start this week")
  expect tab.texts(css(".stock"))[0] == "Holds 40 tablets. The whole week takes 14."
}

test "the old box's gaps stay listed, but name no dose that the directions have stopped giving" {
  tab = open_filled()
  choose_week(tab, "2027-03-14")
  for target in ["Bottles", "Edit Fictatin 20 mg"] { tab.click(target) }
  tab.type("Last day (if it ends)", "2027-03-12")
  for target in ["Save bottle", "I've changed it", "Refills"] { tab.click(target) }
  advice = "That bottle has been edited or removed, so check its label."
  expect tab.texts(css(".earlier li")) == [
    "Fictatin 20 mg: 1 tablet for Thursday bedtime, Mar 11",
    "Fictatin 20 mg: 1 tablet for Friday bedtime, Mar 12",
    "Fictatin 20 mg: a gap on Saturday bedtime, Mar 13. {advice}",
  ]

  for target in ["Bottles", "Edit Fictatin 20 mg"] { tab.click(target) }
  tab.type("Bedtime", "0.5")
  for target in ["Save bottle", "I've changed it", "Refills"] { tab.click(target) }
  expect tab.texts(css(".earlier li")).count(line => line.ends_with(advice)) == 3

  // Another medicine's dose at the same time doesn't stand in for the one that's gone.
  for target in ["Bottles", "Remove Fictatin 20 mg", "Remove it", "Edit Samplamine 500 mg"] {
    tab.click(target)
  }

  tab.type("Bedtime", "1")
  for target in ["Save bottle", "I've changed it", "Refills"] { tab.click(target) }
  expect tab.texts(css(".earlier li")).count(line => line.ends_with(advice)) == 3
}

test "tonight's gap is still listed once next week is started and has all that it needs" {
  tab = come_back(open_filled(), 12)
  choose_week(tab, "2027-03-14")
  for title in ["Samplamine 500 mg", "Demoxin 5 mg", "Fictatin 20 mg"] {
    add_refill(tab, title, "30")
  }

  expect tab.texts(css(".earlier li")) == ["Fictatin 20 mg: 1 tablet for Saturday bedtime, Mar 13"]
  all_clear = "Nothing to order. Every bottle covers this week and the next."
  expect not tab.is_visible(all_clear)
  expect come_back(tab, 1).is_visible(all_clear)
}

test "a week can't start in the past or years ahead" {
  tab = open_example()
  tab.click("Change week")
  for date in ["2027-02-28", "2027-08-29", "9999-12-31", ""] {
    tab.type("First day", date)
    expect tab.is_disabled("Start this week")
  }

  for date in ["2027-03-01", "2027-08-28"] {
    tab.type("First day", date)
    expect tab.is_enabled("Start this week")
  }
}
