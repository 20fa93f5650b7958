import test_tabs { css }
import ../steps {
  add_refill, come_back, drawn, fill_next_bottle, open_example, open_filled_example,
}

with test_tabs

// Demoxin has 2½ left for a week of ½, 1, ½, 1, ½, 1, ½. Examplone's 5 cover the end of its taper.
test "the list has this week's shortage first, and then next week's" {
  tab = open_example()
  tab.click("Refills")
  short = "Get at least 3 tablets before Thursday bedtime, Mar 11, or 10 to cover next week too."
  low = "Get at least 2½ tablets before Wednesday evening, Mar 17."
  expect tab.texts(css(".order")) == [short, low]
  expect tab.texts(css(".need li")) == [
    "Thursday bedtime, Mar 11: 1 tablet",
    "Friday bedtime, Mar 12: 1 tablet",
    "Saturday bedtime, Mar 13: 1 tablet",
  ]

  tab.click("Copy")
  expect tab.copied() == "Fictatin 20 mg: {short}\nDemoxin 5 mg: {low}"
}

test "getting just what's listed clears the list" {
  tab = open_example()
  tab.click("Refills")
  add_refill(tab, "Fictatin 20 mg", "10")
  add_refill(tab, "Demoxin 5 mg", "2.5")
  expect tab.is_visible("Nothing to order. Every bottle covers this week and the next.")
}

test "a late, partial refill keeps every gap marked until it's filled" {
  set_time_limit(120s)
  tab = come_back(open_filled_example(), 11)
  tab.click("Refills")
  add_refill(tab, "Fictatin 20 mg", "1")
  expect tab.texts(css(".missed li")) == ["Thursday bedtime, Mar 11: 1 tablet"]
  expect tab.texts(css(".top-up li")) == ["Friday bedtime, Mar 12: 1 tablet"]
  expect tab.texts(css(".need li")) == ["Saturday bedtime, Mar 13: 1 tablet"]
  expect drawn(tab, "bedtime", ".waiting-mark") == [0, 0, 0, 0, 0, 1, 0]
  tab.click("Top up the box")
  expect tab.is_visible("Top up from this bottle")
  fill_next_bottle(tab)
  expect drawn(tab, "bedtime", ".pill") == [1, 1, 1, 1, 0, 1, 0]
  expect drawn(tab, "bedtime", ".gap-mark") == [0, 0, 0, 0, 1, 0, 1]
  expect tab.count(css(".waiting-mark")) == 0
}

test "once the week is over, the list gives no order and no all-clear" {
  (count, on_the_last_day) = each((14, "Nothing to order."), (7, "Get at least 7 tablets"))
  saturday = come_back(steps.open_filled_from_a(count), 12)
  saturday.click("Refills")
  expect saturday.has_text(css(".cards"), on_the_last_day)

  tab = come_back(saturday, each(1, 18))
  expect tab.texts(css(".cards li")) == ["Start a week first, to see what to order."]
  expect tab.is_disabled("Copy")
}
