// Follows the example in README.md, so change the two together.
import test_tabs { css, open_tab }
import ./steps { follow_the_light, instruction, step }

with test_tabs

test "the example in README.md runs as shown" {
  set_time_limit(120s)
  tab = open_tab("/")
  step(tab, "Try an example")
  expect tab.is_visible("Mar 7 to Mar 13") and tab.count(css(".cards h3")) == 4
  expect tab.texts(css(".shortage")) == ["Runs out before Thursday bedtime, 3 tablets short."]

  for target in ["Fill the box", "Open the bottle"] { step(tab, target) }
  expect tab.texts(css(".guide h2")) == ["Samplamine 500 mg"] and tab.count(css(".lit")) == 14
  expect instruction(tab) == "Put 1 tablet in Sunday morning"
  for _ in 0..14 { step(tab, "It's in") }
  expect instruction(tab).ends_with("It should now hold 26 tablets")
  step(tab, "Close the bottle")
  for _ in 0..3 {
    step(tab, "Open the bottle")
    _ = follow_the_light(tab)
  }

  step(tab, "Count the compartments")
  expect tab.is_visible("Sunday, Mar 7") and tab.texts(css(".tally"))[0] == "Morning: 4 whole"
  for _ in 0..7 { step(tab, "These match") }
  expect tab.is_visible("Counted, with 3 gaps")

  step(tab, "See the refill list")
  expect tab.texts(css(".need :is(h3, .order)")) == [
    "Fictatin 20 mg",
    "Get at least 3 tablets before Thursday bedtime, Mar 11, or 10 to cover the next sitting too.",
    "Demoxin 5 mg",
    "Get at least 3 tablets before Sunday, Mar 14.",
  ]
}
