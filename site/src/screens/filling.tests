import test_tabs { BrowserTab, css, open_tab, wait }
import ../steps {
  come_back, drawn, fill_dose_by_dose, instruction, open_example, open_from_shelf, orders,
  set_boxes, shelf, step, totals, type_label,
}

with test_tabs

test "a bottle lights only its own compartments, and is counted down dose by dose" {
  tab = open_example()
  tab.click("Fill the box")
  tab.click(css(".shelf button:nth-child(2)"))
  expect tab.texts(css(".job"))
    == ["It should hold 8 tablets. You'll put 5½ into 7 compartments, using 3 halves."]
  expect tab.count(css(".lit")) == 0
  step(tab, "Open the bottle")
  expect tab.texts(css(".lit .figure")) == ["1", "½", "1", "½", "1", "½", "1"]
  expect drawn(tab, "evening", ".figure") == [1; 7]
  expect tab.count(css(".shelf button:disabled")) == 4
  expect instruction(tab) == "Put 1 tablet in Sunday evening"
  step(tab, "It's in")
  expect instruction(tab) == "Put ½ tablet in Monday evening"
  expect tab.count(css(".hand .pill")) == 1 and tab.count(css(".hand .pink.half")) == 1
  expect tab.attribute(css(".next"), "aria-label") == "Monday evening: ½ tablet"
  step(tab, "It's in")
  expect totals(tab) == ["1½", "6½", "8"]
  step(tab, "I've filled all 5 lit ones")
  expect instruction(tab) == "That's all from this bottle. It should now hold 2½ tablets"
}

test "a short bottle lights its earliest doses, and the rest stay marked" {
  tab = open_example()
  open_from_shelf(tab, 4)
  expect drawn(tab, "bedtime", ".figure") == [1, 1, 1, 1, 0, 0, 0]
  expect tab.count(css(".well.gap:not(.aside)")) == 3
  step(tab, "I've filled all 4 lit ones")
  step(tab, "Close the bottle")
  fill_dose_by_dose(tab)
  expect drawn(tab, "morning", ".pill") == [1; 7]
  step(tab, "Open the bottle")
  expect drawn(tab, "bedtime", ".gap-mark") == [0, 0, 0, 0, 1, 1, 1]
  expect shelf(tab) == ["Done", "Open", "7 to fill", "3 gaps"]
}

test "an interruption loses nothing, whatever order the compartments were filled in" {
  tab = open_example()
  open_from_shelf(tab, 3)
  step(tab, "Friday morning: 1½ tablets")
  step(tab, "Sunday morning: 3 tablets")
  tab.reload()
  expect instruction(tab) == "Put 3 tablets in Monday morning"
  step(tab, "Close it for now")
  open_from_shelf(tab, 3)
  expect totals(tab) == ["4½", "15½", "20"]
}

test "a double click or a held key ticks off one dose" {
  tab = open_example()
  open_from_shelf(tab, 1)
  tab.double_click("It's in")
  expect totals(tab) == ["1", "39", "40"]
  wait(1s)
  tab.key_down("enter")
  wait(1s)
  tab.key_repeat("enter")
  tab.key_up("enter")
  expect totals(tab) == ["2", "38", "40"]
}

test "a double click on a compartment fills it, and doesn't go on to undo it" {
  tab = open_example()
  open_from_shelf(tab, 1)
  tab.double_click("Monday morning: 1 tablet")
  expect totals(tab) == ["1", "39", "40"] and not tab.is_visible("Undo it")
}

test "Enter alone goes through a bottle and on to the next" {
  tab = open_example()
  open_from_shelf(tab, 4)
  for _ in 0..6 {
    tab.press("enter")
    wait(1s)
  }

  expect shelf(tab) == ["Open", "7 to fill", "7 to fill", "3 gaps"]
}

test "a filled compartment only lights again once that's confirmed" {
  tab = open_example()
  open_from_shelf(tab, 1)
  for target in ["It's in", "Sunday morning: 1 tablet", "Leave it in"] { step(tab, target) }
  expect totals(tab) == ["1", "39", "40"]
  for target in ["Sunday morning: 1 tablet", "Undo it"] { step(tab, target) }
  expect totals(tab) == ["0", "40", "40"]
}

test "two tabs share one open bottle and one count" {
  first = open_example()
  open_from_shelf(first, 1)
  second = open_tab("/")
  first.click("Monday morning: 1 tablet")
  second.click("Tuesday morning: 1 tablet")
  wait(1s)
  expect totals(first) == ["2", "38", "40"] and totals(second) == totals(first)
}

test "changing the directions asks for what they placed to be taken out" {
  tab = open_example()
  open_from_shelf(tab, 4)
  for target in ["It's in", "It's in", "Bottles", "Edit Fictatin 20 mg"] { step(tab, target) }
  tab.type("Bedtime", "0.5")
  tab.click("Save bottle")
  expect tab.has_text(
    css("dialog.confirm"),
    "Take it out of Sunday bedtime (1) and Monday bedtime (1).",
  )
  step(tab, "It's back in the bottle")
  tab.click("Fill")
  expect tab.texts(css(".lit .figure")) == List.filled(7, "½")
  expect totals(tab) == ["0", "4", "4"]
}

test "someone who lost their place is told what the next compartment holds either way" {
  tab = open_example()
  fill_dose_by_dose(tab)
  open_from_shelf(tab, 3)
  for _ in 0..5 { step(tab, "It's in") }
  tab.click("Interrupted? Find your place")
  expect tab.texts(css("details p")) == [
    "Count the pieces in Friday morning. If you find 1, this dose isn't in yet. If you find 3, it is, so tick it off.",
  ]
}

test "a bottle that was finished by mistake can be reopened" {
  tab = open_example()
  fill_dose_by_dose(tab)
  open_from_shelf(tab, 1)
  for target in ["Friday evening: 1 tablet", "Undo it"] { step(tab, target) }
  expect instruction(tab) == "Put 1 tablet in Friday evening"
  for target in ["It's in", "Close the bottle"] { step(tab, target) }
  expect tab.texts(css(".guide h2")) == ["Demoxin 5 mg"]
}

test "one bottle's gap stays marked while another lights the same compartment" {
  tab = open_example()
  tab.click("Edit Samplamine 500 mg")
  tab.type("Bedtime", "1")
  tab.click("Save bottle")
  open_from_shelf(tab, 1)
  expect drawn(tab, "bedtime", ".figure") == [1; 7]
  expect drawn(tab, "bedtime", ".gap-mark") == [0, 0, 0, 0, 1, 1, 1]
}

test "only today's dose can be passed over, or may have been taken before it's called back" {
  tab = come_back(open_example(), 6)
  open_from_shelf(tab, 4)
  expect tab.is_visible("Its time has passed")
  step(tab, "It's in")
  expect not tab.is_visible("Its time has passed")
  for target in ["Bottles", "Edit Fictatin 20 mg"] { tab.click(target) }
  tab.type("Bedtime", "2")
  tab.click("Save bottle")
  expect tab.has_text(css("dialog.confirm"), "If some were taken today, recount the bottle")
}

test "a bottle that starts later has nothing to fill, and is ordered once a sitting is to reach it" {
  set_time_limit(120s)
  tab = open_tab("/")
  type_label(tab, "A", 3, ["Evening"])
  tab.type("Starting on", "2027-03-21")
  tab.click("Save bottle")
  expect orders(tab) == [] and tab.has_text(css(".cards"), "Nothing to order.")
  expect shelf(tab) == ["None this week"]
  tab.click(css(".shelf button"))
  expect tab.texts(css(".job")) == [
    "It should hold 3 tablets. There's nothing to fill from it, so only open it to undo a mistake.",
  ]

  set_boxes(tab, 2)
  expect shelf(tab) == ["None to fill"]
  expect orders(tab) == ["Get at least 11 tablets before Sunday, Mar 21."]
}
