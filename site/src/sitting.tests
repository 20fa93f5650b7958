// Follows people who fill several boxes at one sitting.
import test_tabs { BrowserTab, css, open_tab, wait }
import ./steps {
  add_bottle, add_refill, box_tabs, choose_week, come_back, come_back_20s_before_midnight,
  fill_box_by_box, follow_the_light, holds, look_at, march, open_filled_from_a, open_filled_sitting,
  open_from_shelf, open_sitting, orders, set_boxes, step, type_week,
}

with test_tabs

fn april(first: Int, last: Int) -> List<Text> {
  List.filled_by(last - first + 1, i => "Apr {first + i}")
}

// The numbers of boxes that can be chosen.
fn choices(tab: BrowserTab) -> Text {
  tab.click("Bottles")
  ["1", "2", "3", "4", "5", "6"]
    .filter(n => tab.count(css(".box-count [value='{n}']:disabled")) == 0)
    .join("")
}

test "one opening fills four boxes in order, and the next sitting has four more" {
  set_time_limit(120s)
  tab = open_sitting(30, 4)
  expect tab.is_visible("Sitting: Mar 7 to Apr 3") and tab.count(css(".waiting-mark")) == 0
  tab.click("Change week")
  expect tab.value("First day") == "2027-03-07"
  tab.click("Cancel")

  open_from_shelf(tab, 1)
  for date in march(7, 20) {
    expect tab.texts(css(".day:has(.next) .lid small")) == [date]
    step(tab, "It's in")
  }

  tab.reload()
  expect tab.texts(css(".box-notice.moved b")) == ["Mar 21 to Mar 27"]
  expect follow_the_light(tab) == march(21, 31) + april(1, 3)
  expect orders(tab) == ["Get at least 26 tablets before Sunday, Apr 4."]
  expect tab.is_visible("The next sitting is for Apr 4 to May 1.")
  expect holds(tab) == "Holds 2 tablets"

  tab.click("Change week")
  expect tab.value("First day") == "2027-04-04"
  expect tab.has_text(css("dialog"), "fill 4 empty boxes for Sunday, Apr 4 to Saturday, May 1.")
  step(tab, "Start this week")
  expect tab.is_visible("Sitting: Apr 4 to May 1") and tab.value("Boxes to fill") == "4"
  expect box_tabs(tab).size == 8
}

test "raising the number disturbs nothing, and lowering it asks for the last box's tablets" {
  set_time_limit(120s)
  tab = open_filled_from_a(30)
  step(tab, "Count the compartments")
  for _ in 0..7 { step(tab, "These match") }
  set_boxes(tab, 3)
  expect tab.count(css("dialog")) == 0 and holds(tab) == "Holds 23 tablets"
  tab.click("Count")
  look_at(tab, 1)
  expect tab.is_visible("The box for Mar 7 to Mar 13 is filled and counted")
  open_from_shelf(tab, 1)
  expect follow_the_light(tab) == march(14, 27) and holds(tab) == "Holds 9 tablets"

  before = tab.stored(:unsent, "week")
  set_boxes(tab, 2)
  expect tab.texts(css("dialog.confirm p")) == [
    "From the box for Mar 21 to Mar 27, take: • 7 tablets of A No box will cover Mar 21 to Mar 27.",
  ]
  tab.click("Go back")
  expect tab.stored(:unsent, "week") == before and tab.value("Boxes to fill") == "3"

  set_boxes(tab, 2)
  step(tab, "They're back in their bottles")
  expect holds(tab) == "Holds 16 tablets"
  expect box_tabs(tab) == ["Mar 7 to Mar 13", "Mar 14 to Mar 20"]
  tab.click("Refills")
  expect tab.has_text(css(".cards"), "Nothing to order.")

  saturday = come_back(tab, 12)
  expect choices(saturday) == "123456"
  expect choices(come_back(saturday, 1)) == "23456"
}

test "one question names every bottle's tablets in each box that's dropped" {
  set_time_limit(120s)
  tab = open_filled_sitting(16, 4)
  tab.click("Bottles")
  add_bottle(tab, "B", 8, ["Morning"])
  fill_box_by_box(tab)
  set_boxes(tab, 1)
  expect tab.texts(css("dialog.confirm p")) == [
    "From the box for Mar 14 to Mar 20, take: • 7 tablets of A • 1 tablet of B From the box for Mar 21 to Mar 27, take: • 2 tablets of A No box will cover Mar 14 to Apr 3.",
  ]
}

test "a box isn't dropped if midnight or another tab has changed it since the question" {
  set_time_limit(120s)
  tab = come_back_20s_before_midnight(come_back(open_filled_sitting(10, 2), 12))
  set_boxes(tab, 1)
  if each(false, true) { wait(30s) } else { add_refill(open_tab("/"), "A", "1") }
  step(tab, "They're back in their bottles")
  expect tab.screen().contains("so that wasn't saved") and tab.value("Boxes to fill") == "2"
}

test "a sitting is kept as a whole, or dropped as a plan" {
  set_time_limit(120s)
  tab = open_sitting(30, 4)
  is_begun = each(false, true)
  if is_begun {
    open_from_shelf(tab, 1)
    for target in ["I've filled all 7 lit ones for Mar 7 to Mar 13", "Close it for now"] {
      step(tab, target)
    }
  }

  choose_week(tab, "2027-04-04")
  open_from_shelf(tab, 1)
  if is_begun {
    expect box_tabs(tab).size == 8
    expect tab.texts(css(".box-tabs .badge")) == ["5 gaps", "7 gaps", "7 gaps", "7 gaps"]
    expect follow_the_light(tab) == march(14, 31) + april(1, 5)
    expect orders(tab) == [
      "Get at least 26 tablets before Tuesday evening, Apr 6, or 54 to cover the next sitting too.",
    ]
  } else {
    expect box_tabs(tab).size == 4 and follow_the_light(tab) == april(4, 30) + ["May 1"]
  }
}

test "a week that begins inside a sitting calls back the rest of it" {
  set_time_limit(120s)
  tab = come_back(open_filled_sitting(30, 4), 15)
  expect box_tabs(tab) == ["Mar 14 to Mar 20", "Mar 21 to Mar 27", "Mar 28 to Apr 3"]
  type_week(tab, "2027-03-17")
  expect tab.texts(css("dialog li")) == [
    "From the box for Mar 14 to Mar 20: 4 tablets of A",
    "From the box for Mar 21 to Mar 27: 7 tablets of A",
    "From the box for Mar 28 to Apr 3: 7 tablets of A",
  ]
  step(tab, "Start this week")
  expect holds(tab) == "Holds 20 tablets"
  expect box_tabs(tab) == [
    "Mar 14 to Mar 16",
    "Mar 17 to Mar 23",
    "Mar 24 to Mar 30",
    "Mar 31 to Apr 6 1 gap",
    "Apr 7 to Apr 13 7 gaps",
  ]
  open_from_shelf(tab, 1)
  expect follow_the_light(tab) == march(17, 31) + april(1, 5)
}

test "the number can't change once the last box is over, until a week is started" {
  set_time_limit(120s)
  saturday = come_back(open_filled_sitting(30, 2), 19)
  expect choices(saturday) == "23456" and not saturday.is_visible("Start the next week")
  tab = come_back(saturday, 1)
  expect tab.is_disabled("Boxes to fill") and tab.texts(css(".lid small")) == march(14, 20)
  for target in ["Start the next week", "Start this week"] { step(tab, target) }
  expect tab.is_visible("Sitting: Mar 21 to Apr 3") and choices(tab) == "123456"
}

test "the number outlasts the bottles" {
  tab = open_sitting(30, 3)
  for target in ["Remove all bottles", "Remove them", "Try an example"] { step(tab, target) }
  expect tab.value("Boxes to fill") == "3"
}

test "a sitting that changed directions have emptied is kept" {
  set_time_limit(120s)
  tab = open_filled_from_a(30)
  for target in ["Bottles", "Edit A"] { tab.click(target) }
  tab.type("Evening", "2")
  for target in ["Save bottle", "It's back in the bottle"] { step(tab, target) }
  tab.reload()
  choose_week(tab, "2027-03-14")
  expect orders(tab) == ["Get at least 12 tablets before Sunday, Mar 21."]
  open_from_shelf(tab, 1)
  expect box_tabs(tab) == ["Mar 7 to Mar 13", "Mar 14 to Mar 20"]
  expect follow_the_light(tab) == march(7, 20)
}

test "a sentence about many boxes gives their number, and the days that they run between" {
  set_time_limit(120s)
  tab = open_filled_sitting(7, 4)
  tab.click("Count")
  for _ in 0..28 { step(tab, "These match") }
  look_at(tab, 3)
  expect tab.texts(css(".guide .alert"))
    == ["Don't forget 14 gaps in the 2 boxes from Mar 14 to Mar 20 and Mar 28 to Apr 3."]

  for target in ["Bottles", "Change week"] { tab.click(target) }
  expect tab.texts(css("dialog .alert"))
    == ["The 3 boxes from Mar 14 to Apr 3 will be kept, with 21 gaps to fill first."]
  for target in ["Start this week", "Refills"] { step(tab, target) }
  expect tab.is_visible("Short in the 7 boxes from Mar 14 to May 1")
}

test "boxes that lose the same doses share a sentence" {
  set_time_limit(120s)
  tab = open_filled_sitting(23, 4)
  for target in ["Bottles", "Edit A"] { tab.click(target) }
  tab.type("Last day (if it ends)", "2027-03-12")
  tab.click("Save bottle")
  all = "Sunday evening (1), Monday evening (1), Tuesday evening (1), Wednesday evening (1), Thursday evening (1), Friday evening (1), and Saturday evening (1)"
  expect tab.texts(css("dialog.confirm p")) == [
    [
      "In the box for Mar 7 to Mar 13, take it out of Saturday evening (1).",
      "In each of the 2 boxes from Mar 14 to Mar 27, take it out of {all}.",
      "In the box for Mar 28 to Apr 3, take it out of Sunday evening (1) and Monday evening (1).",
      "These were filled by the old directions.",
    ].join(" "),
  ]
}

// Two rows of tabs, with their gaps, fit in 108 pixels.
test "on a phone, up to twelve boxes take two rows, and each shows its gaps" {
  set_time_limit(120s)
  (boxes, date, shown) = each((4, "2027-03-28", 7), (6, "2027-04-18", 12))
  tab = open_filled_sitting(7, boxes)
  tab.resize(360, 640)
  choose_week(tab, date)
  for screen in ["Bottles", "Fill", "Count"] {
    tab.click(screen)
    edges = tab.bounding_box(css(".box-tabs"))
    expect edges.height <= 108 and not tab.overflows_horizontally(css("html"))
    expect tab.texts(css(".box-tabs .badge")) == List.filled(shown - 1, "7 gaps")
    for position in 2..=shown {
      target = css(".box-tabs [role=tab]:nth-child({position})")
      expect tab.bounding_box(target).width >= 44 and not tab.overflows_horizontally(target)
    }
  }

  look_at(tab, 7)
  expect tab.texts(css(".box-name")) == ["Box for Apr 18 to Apr 24"]
}
