import test_tabs { BrowserTab, css, open_tab }
import ../steps { add_bottle, drawn, fill_box_by_box, open_from_shelf, step }

with test_tabs

// Fills the week with one tablet of C each morning and evening, and then changes the mornings.
fn change_mornings(count: Int, dose: Str) -> BrowserTab {
  tab = open_tab("/")
  add_bottle(tab, "C", count, ["Morning", "Evening"])
  fill_box_by_box(tab, lit: 14)
  for target in ["Bottles", "Edit C"] { tab.click(target) }
  tab.type("Morning", dose)
  tab.click("Save bottle")
  tab
}

test "changed directions call back only the doses that differ" {
  tab = change_mornings(30, "1/2")
  expect tab.has_text(
    css("dialog.confirm"),
    "Take it out of Sunday morning (1), Monday morning (1), Tuesday morning (1), Wednesday morning (1), Thursday morning (1), Friday morning (1), and Saturday morning (1). These were",
  )
  step(tab, "It's back in the bottle")
  expect tab.texts(css(".stock")) == ["Holds 23 tablets. Placed 7 of 10½."]
  fill_box_by_box(tab, lit: 7)
  tab.click("Bottles")
  expect tab.texts(css(".stock")) == ["Holds 19½ tablets. Placed 10½ of 10½."]
}

test "if that leaves the bottle short, the same question calls back the latest doses too" {
  tab = change_mornings(14, "2")
  expect tab.has_text(
    css("dialog.confirm"),
    "Take it out of Sunday morning (1), Monday morning (1), Tuesday morning (1), Wednesday morning (1), Thursday morning (1), Thursday evening (1), Friday morning (1), Friday evening (1), Saturday morning (1), and Saturday evening (1). Some were",
  )
  step(tab, "It's back in the bottle")
  expect tab.texts(css(".stock")) == ["Holds 10 tablets. Placed 4 of 21."]
  open_from_shelf(tab, 1)
  expect tab.texts(css(".lit .figure")) == List.filled(5, "2")
  expect drawn(tab, "morning", ".gap-mark") == [0, 0, 0, 0, 0, 1, 1]
  expect drawn(tab, "evening", ".gap-mark") == [0, 0, 0, 0, 1, 1, 1]
}
