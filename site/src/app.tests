import test_tabs { css, open_blank_tab, role }
import ./steps { drawn, fill_box_by_box, fill_dose_by_dose, open_example, recount }

with test_tabs

test "the box draws each dose of the example, and marks the gaps" {
  tab = open_example()
  tab.reload()
  expect tab.texts(css(".lid small")) == List.filled_by(7, i => "Mar {7 + i}")
  expect tab.texts(css(".lid b")).join(" ").upper_ascii() == "SUN MON TUE WED THU FRI SAT"
  expect drawn(tab, "morning", ".orange:not(.half)") == [3, 3, 2, 2, 2, 1, 1]
  expect drawn(tab, "morning", ".orange.half") == [0, 0, 0, 0, 0, 1, 1]
  expect drawn(tab, "evening", ".pink:not(.half)") == [1, 0, 1, 0, 1, 0, 1]
  expect drawn(tab, "evening", ".pink.half") == [0, 1, 0, 1, 0, 1, 0]
  expect drawn(tab, "bedtime", ".pill") == [1, 1, 1, 1, 0, 0, 0]
  expect drawn(tab, "bedtime", ".gap-mark") == [0, 0, 0, 0, 1, 1, 1]
}

test "every screen marks every gap, even beside a tablet or another gap" {
  set_time_limit(120s)
  tab = open_example()
  for (title, count) in [("Samplamine 500 mg", "11"), ("Demoxin 5 mg", "5")] {
    recount(tab, title, count)
  }

  for lit in [11, 6, 7, 4] { fill_box_by_box(tab, lit: lit) }
  for screen in Screen.all {
    tab.click(screen.label)
    expect drawn(tab, "morning", ".gap-mark") == [0, 0, 0, 0, 0, 0, 1]
    expect drawn(tab, "evening", ".gap-mark") == [0, 0, 0, 0, 0, 1, 1]
    expect drawn(tab, "bedtime", ".gap-mark") == [0, 0, 0, 0, 1, 1, 1]
    expect tab.texts(css(".well.gap .gap-mark")).join(", ").lower_ascii()
      == "gap, gap, gap, gap, 2 gaps, gap"
    expect tab.count(css(".well.gap")) == 6
    expect tab.attribute(css("[aria-label^='Friday evening']"), "aria-label")
      == "Friday evening: missing 1 tablet of Samplamine 500 mg, ½ tablet of Demoxin 5 mg"
  }
}

test "the page says so if what was saved can't be read" {
  tab = open_blank_tab()
  tab.visit("/")
  tab.store(:unsent, "week", "damaged")
  tab.reload()
  expect tab.has_text(role(:alert), "couldn't be read")
}

test "every screen fits a phone, even with a long name and a large dose" {
  set_time_limit(120s)
  tab = open_example()
  tab.resize(360, 740)
  tab.click("Edit Samplamine 500 mg")
  tab.type("Medicine", "Hydrochlorosamplaminedihydrate")
  tab.type("Morning", "12.5")
  expect not tab.overflows_horizontally(css("dialog.editor"))
  tab.click("Save bottle")
  expect tab.texts(css(".many")) == ["12×", "12×", "12×"]
  fill_dose_by_dose(tab)
  for screen in Screen.all {
    tab.click(screen.label)
    expect not tab.overflows_horizontally(css("html"))
  }
}

test "clicking at random never breaks the page, or what it saves" {
  set_time_limit(120s)
  tab = open_example()
  tab.run_random_steps(80)
  tab.reload()
  expect not tab.has_text(css("main"), "couldn't be read")
}

test "today is the person's own date, which in Honolulu is still Sunday" {
  tab = open_blank_tab()
  tab.set_time_zone("Pacific/Honolulu")
  tab.visit("/")
  expect tab.texts(css(".lid small"))[..2] == ["Today", "Mar 1"]
}
