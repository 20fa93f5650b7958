import test_tabs { css, open_blank_tab, role }
import ./steps { drawn, open_example }

with test_tabs

test "the box draws each dose of the example, and marks the gaps" {
  tab = open_example()
  tab.reload()
  expect tab.texts(css(".lid small")) == List.filled_by(7, i => "Mar {7 + i}")
  expect drawn(tab, "morning", ".orange:not(.half)") == [3, 3, 2, 2, 2, 1, 1]
  expect drawn(tab, "morning", ".orange.half") == [0, 0, 0, 0, 0, 1, 1]
  expect drawn(tab, "evening", ".pink:not(.half)") == [1, 0, 1, 0, 1, 0, 1]
  expect drawn(tab, "evening", ".pink.half") == [0, 1, 0, 1, 0, 1, 0]
  expect drawn(tab, "bedtime", ".pill") == [1, 1, 1, 1, 0, 0, 0]
  expect drawn(tab, "bedtime", ".gap-mark") == [0, 0, 0, 0, 1, 1, 1]
}

test "the page says so if what was saved can't be read" {
  tab = open_blank_tab()
  tab.visit("/")
  tab.store(:unsent, "week", "damaged")
  tab.reload()
  expect tab.has_text(role(:alert), "couldn't be read")
}
