// Begins with the week from day 7, and leaves each week in turn for one on the day that's given.
fn after(moves: [(Use, Day)], today: Day = 1) -> List<(Int, Int)> {
  var span = Span(7)
  for (use, start) in moves { span = span.moved_to(start, today, use) }
  span.kept_boxes().map(box => (box.first_day, box.last_day))
}

test "every box is kept but a plan" {
  expect after([(:touched, 14), (:plan, 21), (:waiting, 30)]) == [(7, 13), (21, 27)]
}

test "a box is kept whole until its last day is over" {
  expect after([(:touched, 14)], today: 13) == [(7, 13)]
  expect after([(:touched, 14)], today: 14) == []
}

test "days that were emptied and then skipped go back to their kept boxes" {
  expect after([(:touched, 14), (:touched, 12)]) == [(7, 11)]
  use = each(Use.plan, Use.waiting)
  expect after([(:touched, 14), (:touched, 12), (use, 21)]) == [(7, 13), (14, 20)]
}

test "a box that was begun takes its days from the boxes that it overlaps" {
  expect after([(:touched, 14), (:touched, 12), (:touched, 21)]) == [(7, 11), (12, 18), (19, 20)]
}

test "a sitting is kept box by box" {
  span = Span(7).resized(3).moved_to(25, 16, :touched)
  expect span.kept_boxes().map(box => (box.start, box.last_day)) == [(14, 20), (21, 24)]
  expect span.sitting().map(box => (box.start, box.last_day)) == [(25, 31), (32, 38), (39, 45)]
}

test "a dropped day stays uncovered, though an older box once had it" {
  span = Span(7).resized(4).moved_to(10, 1, :touched).resized(2).moved_to(42, 1, :touched)
  expect span.kept_boxes().map(box => (box.first_day, box.last_day)) == [(7, 9), (10, 16), (17, 23)]
}
