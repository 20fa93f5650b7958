// Opens old saves, which are each a `WeekV1`. saving.tests has those with today's layout.
import test_tabs
import ./save_helpers { boxes, dates, march, open_on, saved_v1 }

test "an old week opens with its count, its doses, its gaps and what was counted" {
  cabinet = open_on(1, saved_v1([14, 15], [], 1))
  expect boxes(cabinet) == [(14, 20)] and cabinet.bottles[0].fill.left == 2
  expect dates(cabinet, :placed) == [14, 15] and dates(cabinet, :short) == [17, 18, 19, 20]
  expect cabinet.is_counted(2) and not cabinet.is_counted(6)
}

test "an old week's kept box is brought over, and its gaps come first" {
  cabinet = open_on(1, saved_v1([7, 8, 9, 10], [11, 12, 13], 4))
  expect boxes(cabinet) == [(7, 13), (14, 20)] and cabinet.bottles[0].fill.left == 2 * 4
  expect dates(cabinet, :placed) == [7, 8, 9, 10] and dates(cabinet, :lit) == [11, 12, 13, 14]
}

test "no gap is made up for a day that had been taken, or was skipped" {
  cabinet = open_on(4, saved_v1([4, 5, 6, 7, 8], [9], 0))
  expect boxes(cabinet, date: 4) == [(4, 6), (7, 9), (14, 20)]
  expect dates(cabinet, :missed) == [] and dates(cabinet, :short)[..2] == [9, 14]
}

test "doses that were filled out of turn stay in, until a recount asks for them" {
  var cabinet = open_on(1, saved_v1([7, 8, 9, 10, 14, 15, 16], [11, 12, 13], 0))
  expect dates(cabinet, :placed) == [7, 8, 9, 10, 14, 15, 16] and cabinet.is_counted(28 + 2)
  expect dates(cabinet, :short) == [11, 12, 13, 17, 18, 19, 20]
  cabinet.recount(1, 0)
  expect dates(cabinet, :placed) == [7, 8, 9, 10] and dates(cabinet, :lit) == [11, 12, 13]
}

test "doses that were taken out by hand aren't asked for again" {
  var cabinet = open_on(9, saved_v1([7, 8, 9, 10, 11, 12, 13], [], 27, last_date: 9))
  expect dates(cabinet, :placed) == [7, 8, 9]
  cabinet.move_to(march(10), march(9))
  expect cabinet.bottles[0].fill.left == 2 * 27
}

test "a dose that was passed over in a kept box stays closed" {
  cabinet = open_on(12, saved_v1([], [12, 13], 1, passed_over: 4 * march(12) + 3))
  expect dates(cabinet, :missed) == [12] and dates(cabinet, :lit) == [13]
}

test "gaps after the old week come back if their days are skipped" {
  var cabinet = open_on(1, saved_v1([14, 15, 16, 17, 18, 19, 20], [21, 22], 2))
  expect boxes(cabinet) == [(14, 20)]
  cabinet.move_to(march(28), march(1))
  expect dates(cabinet, :lit) == [21, 22]
}

test "an old week is still refused if its counts or its doses have been tampered with" {
  (sound, tampered) = each((`"left":2`, `"left":3`), (`"evening":2`, `"evening":4`))
  expect json.try_decode<Cabinet>(saved_v1([14], [], 1).replace(sound, tampered)) is none
}

test "the page opens an old week, and orders for its kept box" with test_tabs {
  tab = test_tabs.open_tab("/")
  tab.store(:unsent, "week", saved_v1([7, 8, 9, 10], [11, 12, 13], 0))
  tab.reload()
  tab.click("Refills")
  expect tab.has_text(test_tabs.css(".order"), "10 tablets before Thursday evening, Mar 11, or 17")
}

test "doses that were filled out of turn stay in as boxes are added and dropped" {
  before = open_on(1, saved_v1([7, 8, 9, 10, 14, 15, 16], [11, 12, 13], 0))
  var cabinet = copy before
  cabinet.set_box_count(3)
  expect dates(cabinet, :placed) == dates(before, :placed) and dates(cabinet, :lit) == []
  cabinet.set_box_count(1)
  expect cabinet == before
}

test "doses that were filled out of turn stay in through a spill, unless it's their own" {
  var cabinet = open_on(1, saved_v1([7, 8, 9, 10, 14, 15, 16], [11, 12, 13], 0))
  for date in [8, 15] { cabinet.spill(4 * (date - 7) + 2) }
  expect dates(cabinet, :placed) == [7, 9, 14, 16] and dates(cabinet, :lit) == [8]
  expect cabinet.bottles[0].fill.left == 2 and cabinet.bottles[0].fill.spilled == 4
}
