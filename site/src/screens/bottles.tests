import test_tabs { css }
import ../steps { drawn, open_example, open_from_shelf, step }

with test_tabs

test "each bottle reads back its label, its count and where it runs out" {
  tab = open_example()
  expect tab.texts(css(".label li")) == [
    "From Mar 7, 2027: 1 tablet in the morning and 1 tablet in the evening, every day",
    "Take with food",
    "From Mar 7, 2027: 1 tablet in the evening one day, then ½ tablet in the evening the next",
    "Mar 7 to Mar 8, 2027: 3 tablets in the morning, every day",
    "Mar 9 to Mar 11, 2027: 2 tablets in the morning, every day",
    "Mar 12 to Mar 15, 2027: 1½ tablets in the morning, every day",
    "From Mar 7, 2027: 1 tablet at bedtime, every day",
  ]

  expect tab.texts(css(".stock")) == [
    "Holds 40 tablets. The whole week takes 14.",
    "Holds 8 tablets. The whole week takes 5½.",
    "Holds 20 tablets. The whole week takes 15.",
    "Holds 4 tablets. The whole week takes 7.",
  ]

  expect tab.texts(css(".shortage")) == ["Runs out before Thursday bedtime, 3 tablets short."]
}

test "a bottle is only removed once that's confirmed" {
  tab = open_example()
  tab.click("Remove Demoxin 5 mg")
  tab.click("Cancel")
  expect tab.count(css(".cards h3")) == 4
  tab.click("Remove Demoxin 5 mg")
  step(tab, "Remove it")
  expect tab.texts(css(".cards h3")) == ["Samplamine 500 mg", "Examplone 10 mg", "Fictatin 20 mg"]
  expect drawn(tab, "evening", ".pill") == [1; 7]
}

test "removing a bottle that's been used says to take its tablets out" {
  tab = open_example()
  open_from_shelf(tab, 2)
  for target in ["Monday evening: ½ tablet", "Bottles", "Remove Demoxin 5 mg"] { step(tab, target) }
  expect tab.has_text(css("dialog.confirm"), "Take its tablets out of the box too")
}

test "the picture takes the shape of the person's box, but never hides a dose" {
  tab = open_example()
  expect tab.is_disabled("Bedtime row")
  tab.click("Noon row")
  tab.type("Its leftmost lid", "Monday")
  tab.reload()
  expect tab.count(css(".well")) == 21
  expect tab.texts(css(".lid small")) == [8, 9, 10, 11, 12, 13, 7].map(day => "Mar {day}")
  expect tab.count(css(".day:last-child .well[aria-label^='Sunday']")) == 3
  tab.click("Edit Samplamine 500 mg")
  tab.type(css(".doses label:nth-child(2) input"), "1")
  tab.click("Save bottle")
  expect drawn(tab, "noon", ".pill") == [1; 7]
}

test "the example can be cleared in one go" {
  tab = open_example()
  tab.click("Remove all bottles")
  step(tab, "Remove them")
  tab.reload()
  expect tab.is_visible("Try an example")
}

test "a bottle that's been used says how far it has got" {
  tab = open_example()
  open_from_shelf(tab, 3)
  step(tab, "It's in")
  tab.click("Bottles")
  expect tab.texts(css(".stock"))[2] == "Holds 17 tablets. Placed 3 of 15."
}
