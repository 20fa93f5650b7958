import test_tabs { BrowserTab, css, open_tab }
import ../steps { drawn, open_example, open_sitting, step }

with test_tabs

fn begin_label() -> BrowserTab {
  tab = open_tab("/")
  tab.click("Add a bottle")
  tab.type("Medicine", "Testol")
  tab.type("Tablets in the bottle now", "30.5")
  tab
}

fn in_step(number: Int, selector: Str) -> Text { css("[aria-label='Step {number}'] {selector}") }

test "alternating doses count from their starting date, though it's before the week" {
  tab = begin_label()
  tab.type("How often", "Two doses, on alternate days")
  tab.type("Starting on", "2027-03-04")
  expect tab.texts(css("legend")) == [
    "Tablets on Thursday, Mar 4, then Mar 6 and so on",
    "Tablets on Friday, Mar 5, then Mar 7 and so on",
  ]

  tab.type(in_step(1, "fieldset:nth-of-type(1) label:nth-child(2) input"), "2")
  tab.type(in_step(1, "fieldset:nth-of-type(2) label:nth-child(2) input"), "1/2")
  expect drawn(tab, "noon", ".half", within: "dialog") == [1, 0, 1, 0, 1, 0, 1]
  tab.click("Save bottle")
  expect drawn(tab, "noon", ".pill:not(.half)") == [0, 2, 0, 2, 0, 2, 0]
  expect tab.texts(css(".stock")) == ["Holds 30½ tablets. The whole week takes 8."]
}

test "a taper is entered a step at a time, and each step starts blank" {
  tab = begin_label()
  tab.type("Morning", "3")
  tab.click("Add a dose change")
  second_dose = in_step(2, "fieldset label:first-child input")
  expect tab.value(second_dose) == ""
  tab.type(second_dose, "1")
  tab.type(in_step(2, "[type=date]"), "2027-03-09")
  tab.type("Last day (if it ends)", "2027-03-11")
  expect tab.texts(css(".step .badge")) == ["8 days", "3 days"]
  tab.click("Save bottle")
  expect drawn(tab, "morning", ".pill") == [3, 3, 1, 1, 1, 0, 0]
}

test "a weekly tablet goes in on its day alone, in the color and shape that were chosen" {
  tab = begin_label()
  tab.type("Bedtime", "4")
  tab.type("How often", "Certain days of the week")
  for choice in ["Tue", "green", "square", "Save bottle"] { tab.click(choice) }
  expect drawn(tab, "bedtime", ".green.square") == [0, 0, 4, 0, 0, 0, 0]
  expect tab.texts(css(".label li")) == ["From Mar 1, 2027: 4 tablets at bedtime, on Tue only"]
}

test "a mistake is explained, and nothing is saved until it's mended" {
  tab = begin_label()
  tab.type("Evening", "0.25")
  tab.click("Save bottle")
  expect tab.is_visible("“0.25” isn't a number of whole or half tablets.")
  tab.type("Evening", "1")
  tab.type("Tablets in the bottle now", "")
  tab.click("Save bottle")
  expect tab.is_visible("Count the tablets, and enter the number.")
  tab.type("Tablets in the bottle now", "0")
  tab.click("Save bottle")
  expect tab.texts(css(".shortage")) == ["Runs out before Sunday evening, 7 tablets short."]
}

test "Escape asks before it throws away a half-filled form" {
  tab = begin_label()
  tab.press("escape")
  tab.click("Keep typing")
  expect tab.value("Medicine") == "Testol"
  tab.click("Cancel")
  step(tab, "Discard")
  tab.click("Add a bottle")
  expect tab.value("Medicine") == ""
}

test "editing a label changes its plan, and keeps its count" {
  tab = open_example()
  tab.click("Edit Fictatin 20 mg")
  expect tab.value("Bedtime") == "1"
  tab.type("Bedtime", "1 1/2")
  tab.click("Save bottle")
  expect tab.texts(css(".shortage")) == ["Runs out before Tuesday bedtime, 6½ tablets short."]
}

test "an edit reads back its dates, across a year or on one day, and warns of a new strength" {
  tab = open_sitting(30, 1)
  tab.click("Edit A")
  tab.type("Starting on", "2026-12-30")
  tab.type("Last day (if it ends)", "2027-03-08")
  doses = "1 tablet in the evening, every day"
  expect tab.texts(css("dialog .label li")) == ["Dec 30, 2026 to Mar 8, 2027: {doses}"]
  tab.type("Starting on", "2027-03-08")
  expect tab.texts(css("dialog .label li")) == ["On Mar 8, 2027: {doses}"]

  expect tab.count(css("dialog .warning")) == 0
  tab.type("Strength (optional)", "5 mg")
  expect tab.has_text(css("dialog .warning"), "Only change this to mend a typo.")
  tab.click("Save bottle")
  expect tab.texts(css(".cards h3")) == ["A 5 mg"]
  expect tab.texts(css(".stock")) == ["Holds 30 tablets. The whole week takes 1."]
}

test "a label can't be entered twice, but a second strength can" {
  tab = open_example()
  tab.click("Add a bottle")
  tab.type("Medicine", "demoxin")
  tab.type("Strength (optional)", "5MG")
  tab.type("Tablets in the bottle now", "8")
  tab.type("Evening", "1")
  tab.click("Save bottle")
  expect tab.is_visible("That's already on your list. Edit or refill that bottle instead.")
  tab.type("Strength (optional)", "1 mg")
  tab.click("Save bottle")
  expect tab.count(css(".stock")) == 5
}

test "every pattern is read back as it was entered" {
  tab = begin_label()
  tab.type("Noon", "1")
  tab.type("How often", "Every other day")
  expect tab.texts(css(".label li")) == ["From Mar 1, 2027: 1 tablet at noon, every other day"]
  tab.type("How often", "Certain days of the week")
  for day in ["Sun", "Thu"] { tab.click(css(".weekdays label", text: day)) }
  tab.type(in_step(1, "fieldset:nth-of-type(2) label:nth-child(2) input"), ".5")
  expect tab.texts(css(".label li"))
    == ["From Mar 1, 2027: 1 tablet at noon on Sun and Thu, and ½ tablet at noon on other days"]
  expect drawn(tab, "noon", ".half", within: "dialog") == [0, 1, 1, 1, 0, 1, 1]
}

test "removing a step keeps the one after it" {
  tab = begin_label()
  tab.click("Add a dose change")
  tab.type(in_step(2, "select"), "A pause, with no tablets")
  tab.type(in_step(2, "[type=date]"), "2027-03-09")
  tab.click("Remove step 1")
  expect tab.texts(css(".label li")) == ["From Mar 9, 2027: No tablets"]
}

test "a label that's being typed outlasts another tab's change of screen" {
  tab = open_example()
  tab.click("Edit Fictatin 20 mg")
  tab.type("Bedtime", "2")
  open_tab("/").click("Refills")
  expect tab.count(css("dialog.editor")) == 1 and tab.value("Bedtime") == "2"
}

test "a reload asks before it throws away a half-filled form, and only then" {
  tab = begin_label()
  tab.reload()
  expect tab.browser_messages() == ["Leave site?"]
  tab.click("Add a bottle")
  tab.reload()
  expect tab.browser_messages() == ["Leave site?"]
}

test "saving a note doesn't quietly undo a dose that another tab has changed" {
  tab = open_example()
  other = open_tab("/")
  for it in [tab, other] { it.click("Edit Fictatin 20 mg") }
  other.type("Bedtime", "0.5")
  other.click("Save bottle")
  tab.type("Note (optional)", "With water")
  tab.click("Save bottle")
  expect drawn(other, "bedtime", ".half") == [1; 7]
  expect tab.has_text(css("dialog.editor"), "Another tab has changed this label")
  tab.click("Save bottle")
  expect drawn(other, "bedtime", ".half") == [0; 7]
}
