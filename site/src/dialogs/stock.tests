import test_tabs { css, wait }
import ../steps {
  add_refill, come_back, drawn, instruction, open_example, open_from_shelf, recount, step, totals,
}

with test_tabs

test "a bottle that runs out early moves a late dose to an earlier one" {
  tab = open_example()
  open_from_shelf(tab, 1)
  for day in ["Sunday", "Monday", "Tuesday"] { step(tab, "{day} morning: 1 tablet") }
  recount(tab, "Samplamine 500 mg", "0")
  expect tab.has_text(css("dialog.confirm"), "Take it out of Tuesday morning (1).")
  tab.click("Go back")
  expect totals(tab) == ["3", "37", "40"]
  tab.click("Save")
  step(tab, "It's back in the bottle")
  expect totals(tab) == ["2", "1", "3"]
  expect tab.attribute(css(".lit"), "aria-label") == "Sunday evening: 1 tablet"
  expect drawn(tab, "morning", ".gap-mark") == [0, 0, 1, 1, 1, 1, 1]
}

test "a refill adds to what's there, and a bad number is refused" {
  tab = open_example()
  add_refill(tab, "Fictatin 20 mg", "-2")
  expect tab.is_visible("“-2” isn't a number of whole or half tablets.")
  tab.type("New tablets", "1.5")
  tab.click("Save")
  expect tab.is_visible("Fictatin 20 mg now holds 5½ tablets.")
  expect tab.texts(css(".shortage")) == ["Runs out before Friday bedtime, 1½ tablets short."]
}

test "a top-up on Friday leaves Thursday's gap marked, and can pass over that night's too" {
  first = open_example()
  open_from_shelf(first, 4)
  for target in ["I've filled all 4 lit ones", "Close the bottle", "Bottles"] {
    step(first, target)
  }

  tab = come_back(first, 11)
  add_refill(tab, "Fictatin 20 mg", "30")
  open_from_shelf(tab, 4)
  expect tab.count(css(".lit")) == 2
  expect instruction(tab) == "Put 1 tablet in Friday bedtime"
  expect drawn(tab, "bedtime", ".gap-mark") == [0, 0, 0, 0, 1, 0, 0]
  for target in ["Its time has passed", "Leave it unfilled", "It's in"] { step(tab, target) }
  expect drawn(tab, "bedtime", ".gap-mark") == [0, 0, 0, 0, 1, 1, 0]
  expect totals(tab) == ["5", "29", "34"]

  // The first four were taken days ago, so only Saturday's can be undone.
  expect tab.count(css("button.placed")) == 1
}

test "a bottle that's left open overnight stops lighting yesterday" {
  tab = come_back(open_example(), 6)
  open_from_shelf(tab, 3)
  expect tab.texts(css(".instruction strong")) == ["Sunday morning"]
  wait(16h)
  expect tab.texts(css(".instruction strong")) == ["Monday morning"]
}
