import test_tabs { BrowserTab, css, open_tab }
import ../steps {
  add_refill, choose_week, come_back, drawn, fill_box_by_box, fill_dose_by_dose, holds,
  open_example, open_filled_example, open_filled_from_a, open_filled_sitting, open_sitting, orders,
  set_boxes, step, type_label, weekdays,
}

with test_tabs

// Demoxin has 2½ left for a week of ½, 1, ½, 1, ½, 1, ½. Examplone's 5 cover the end of its taper.
test "the list has this week's shortage first, and then the next sitting's" {
  tab = open_example()
  tab.click("Refills")
  short =
    "Get at least 3 tablets before Thursday bedtime, Mar 11, or 10 to cover the next sitting too."
  low = "Get at least 3 tablets before Sunday, Mar 14."
  expect tab.texts(css(".order")) == [short, low]
  expect tab.texts(css(".need li")) == [
    "Thursday bedtime, Mar 11: 1 tablet",
    "Friday bedtime, Mar 12: 1 tablet",
    "Saturday bedtime, Mar 13: 1 tablet",
  ]

  tab.click("Copy")
  expect tab.copied() == "Fictatin 20 mg: {short}\nDemoxin 5 mg: {low}"
}

test "getting just what's listed clears the list" {
  tab = open_example()
  tab.click("Refills")
  add_refill(tab, "Fictatin 20 mg", "10")
  add_refill(tab, "Demoxin 5 mg", each("2.5", "3"))
  expect tab.is_visible("Nothing to order. Every bottle covers the box, and the next sitting too.")
}

test "a late, partial refill keeps every gap marked until it's filled" {
  set_time_limit(120s)
  tab = come_back(open_filled_example(), 11)
  tab.click("Refills")
  add_refill(tab, "Fictatin 20 mg", "1")
  expect tab.texts(css(".missed li")) == ["Thursday bedtime, Mar 11: 1 tablet"]
  expect tab.texts(css(".top-up li")) == ["Friday bedtime, Mar 12: 1 tablet"]
  expect tab.texts(css(".need li")) == ["Saturday bedtime, Mar 13: 1 tablet"]
  expect drawn(tab, "bedtime", ".waiting-mark") == [0, 0, 0, 0, 0, 1, 0]
  tab.click("Top up the box")
  expect tab.is_visible("Top up from this bottle")
  fill_dose_by_dose(tab)
  expect drawn(tab, "bedtime", ".pill") == [1, 1, 1, 1, 0, 1, 0]
  expect drawn(tab, "bedtime", ".gap-mark") == [0, 0, 0, 0, 1, 0, 1]
  expect tab.count(css(".waiting-mark")) == 0
}

test "once the week is over, the list gives no order and no all-clear" {
  (count, on_the_last_day) = each((14, "Nothing to order."), (7, "Get at least 7 tablets"))
  saturday = come_back(open_filled_from_a(count), 12)
  saturday.click("Refills")
  expect saturday.has_text(css(".cards"), on_the_last_day)

  tab = come_back(saturday, each(1, 18))
  expect tab.texts(css(".cards li")) == ["Start a week first, to see what to order."]
  expect tab.is_disabled("Copy")
}

test "the last box of a sitting has an order until it's over" {
  set_time_limit(120s)
  saturday = come_back(open_filled_sitting(30, 4), 33)
  expect orders(saturday) == ["Get at least 26 tablets before Sunday, Apr 4."]
  sunday = come_back(saturday, 1)
  expect sunday.texts(css(".cards li")) == ["Start a week first, to see what to order."]
}

// D alternates 1 and ½ each evening, with 1 on Mar 7.
fn open_with_d(count: Str) -> BrowserTab {
  tab = open_tab("/")
  type_label(tab, "D", 0, ["Evening"])
  tab.type("Tablets in the bottle now", count)
  tab.type("Starting on", "2027-03-07")
  tab.type("How often", "Two doses, on alternate days")
  tab.type(css("fieldset:nth-of-type(2) .doses label:nth-child(3) input"), "0.5")
  tab.click("Save bottle")
  tab
}

test "orders are rounded up to whole tablets, and nothing else is" {
  set_time_limit(120s)
  tab = open_with_d("12.5")
  set_boxes(tab, 4)
  fill_box_by_box(tab)
  expect holds(tab) == "Holds ½ tablet" and tab.has_text(css(".shortage"), ", 8½ tablets short.")
  expect tab.texts(css(".box-tabs .badge")) == ["5 gaps", "7 gaps"]
  expect orders(tab) == [
    "Get at least 9 tablets before Tuesday evening, Mar 23, or 30 to cover the next sitting too.",
  ]

  expect tab.texts(css(".need li"))
    == ["Mar 21 to Mar 27: 5 doses, 4 tablets", "Mar 28 to Apr 3: 7 doses, 5 tablets"]
  add_refill(tab, "D", "9")
  tab.click("Top up the boxes")
  expect tab.is_visible("Top up from this bottle")
  fill_box_by_box(tab)
  expect holds(tab) == "Holds ½ tablet" and tab.count(css(".box-tabs .badge")) == 0
  expect orders(tab) == ["Get at least 21 tablets before Sunday, Apr 4."]
}

// The week lacks ½ on Mar 13, and the last dose is another ½ on Mar 14.
test "two amounts that agree once they're rounded are given as one" {
  tab = open_with_d("5")
  tab.click("Edit D")
  tab.type("Last day (if it ends)", "2027-03-14")
  tab.click("Save bottle")
  expect orders(tab) == ["Get at least 1 tablet before Saturday evening, Mar 13."]
}

test "a taper that ends in the next sitting is ordered for just that far" {
  set_time_limit(120s)
  tab = open_tab("/")
  type_label(tab, "T", 34, [])
  tab.type("Starting on", "2027-03-07")
  tab.type("Morning", "2")
  for (number, date, dose) in [(2, "2027-03-17", "1"), (3, "2027-03-27", "0.5")] {
    tab.click("Add a dose change")
    tab.type(css("[aria-label='Step {number}'] [type=date]"), date)
    tab.type(css("[aria-label='Step {number}'] .doses label:first-child input"), dose)
  }

  tab.type("Last day (if it ends)", "2027-04-08")
  tab.click("Save bottle")
  set_boxes(tab, 4)
  fill_box_by_box(tab)
  expect holds(tab) == "Holds 0 tablets" and tab.count(css(".box-tabs .badge")) == 0
  expect orders(tab) == ["Get at least 3 tablets before Sunday, Apr 4."]
  add_refill(tab, "T", "3")
  expect orders(tab) == [] and tab.has_text(css(".cards"), "Nothing to order.")
}

test "a card lists up to seven doses, and sums up any more by box" {
  tab = open_sitting(6, 2)
  tab.click("Refills")
  expect tab.texts(css(".need li"))
    == ["Mar 7 to Mar 13: 1 dose, 1 tablet", "Mar 14 to Mar 20: 7 doses, 7 tablets"]
  add_refill(tab, "A", "1")
  expect tab.texts(css(".need li"))
    == List.filled_by(7, i => "{weekdays[i]} evening, Mar {14 + i}: 1 tablet")
}

type FirstFilling = after_a_refill | of_added_boxes | of_kept_boxes

test "a first filling isn't called a top-up" {
  set_time_limit(120s)
  filling = each(FirstFilling.after_a_refill, :of_added_boxes, :of_kept_boxes)
  tab = if filling == :after_a_refill { open_sitting(2, 4) } else { open_filled_from_a(30) }

  set_boxes(tab, 4)
  if filling == :of_kept_boxes {
    choose_week(tab, "2027-04-04")
  } else {
    add_refill(tab, "A", "26")
  }

  tab.click("Refills")
  expect not tab.has_text(css("main"), "Top up")
  tab.click("Fill the boxes")
  expect tab.is_visible("Pick up this bottle")
}

test "filling the gaps of a box that was counted empty is a top-up" {
  set_time_limit(120s)
  tab = open_sitting(0, 1)
  tab.click("Count")
  for _ in 0..7 { step(tab, "These match") }
  tab.click("Refills")
  add_refill(tab, "A", "7")
  tab.click("Top up the box")
  expect tab.is_visible("Top up from this bottle")
}
