// Follows people who come back with an old save, which has no whole record of its kept boxes.
import test_tabs { BrowserTab, css, open_tab }
import ./steps {
  add_refill, choose_week, follow_the_light, instruction, march, open_filled_from_a,
  open_from_shelf, recount, step, totals, type_label,
}

with test_tabs

// What 91f8500 saved, once 4 of A and 30 of B had been filled and counted, and Mar 14 was started.
const with_b_forgotten = """
  \{"start":20891,"passed":0,"bottles":[\{"id":1,"medicine":\{"name":"A","strength":"","note":"",
  "look":\{"color":"white","shape":"round"},"directions":\{"steps":[\{"first_day":20878,
  "rhythm":"daily","doses":\{"morning":0,"noon":0,"evening":2,"bedtime":0},
  "other_doses":\{"morning":0,"noon":0,"evening":0,"bedtime":0}}]}},"fill":\{"cells":[EVENINGS],
  "passed":0,"starting":0,"refilled":0,"corrected":0,"left":0}},\{"id":2,"medicine":\{"name":"B",
  "strength":"","note":"","look":\{"color":"white","shape":"round"},
  "directions":\{"steps":[\{"first_day":20878,"rhythm":"daily","doses":\{"morning":2,"noon":0,
  "evening":0,"bedtime":0},"other_doses":\{"morning":0,"noon":0,"evening":0,"bedtime":0}}]}},
  "fill":\{"cells":[MORNINGS],"passed":0,"starting":46,"refilled":0,"corrected":0,"left":46}}],
  "earlier_gaps":[\{"title":"A","day":20888,"time_of_day":"evening","dose":2},\{"title":"A",
  "day":20889,"time_of_day":"evening","dose":2},\{"title":"A","day":20890,"time_of_day":"evening",
  "dose":2}],"counted":[],"next_id":3}
  """

// What feaa6fe saved, once 4 of A had been filled, Mar 14 started, and the gaps topped up by hand.
const topped_up_by_hand = """
  \{"start":20891,"passed":0,"bottles":[\{"id":1,"medicine":\{"name":"A","strength":"","note":"",
  "look":\{"color":"white","shape":"round"},"directions":\{"steps":[\{"first_day":20878,
  "rhythm":"daily","doses":\{"morning":0,"noon":0,"evening":2,"bedtime":0},
  "other_doses":\{"morning":0,"noon":0,"evening":0,"bedtime":0}}]}},"fill":\{"cells":[EVENINGS],
  "passed":0,"starting":0,"refilled":60,"corrected":-6,"left":54},"earlier_doses":[\{"day":20884,
  "time_of_day":"evening","dose":2},\{"day":20885,"time_of_day":"evening","dose":2},\{"day":20886,
  "time_of_day":"evening","dose":2},\{"day":20887,"time_of_day":"evening","dose":2}],
  "passed_over":0}],"earlier_gaps":[\{"title":"A","day":20888,"time_of_day":"evening","dose":2},
  \{"title":"A","day":20889,"time_of_day":"evening","dose":2},\{"title":"A","day":20890,
  "time_of_day":"evening","dose":2}],"counted":[],"has_passed_over":false,"next_id":2}
  """

fn empty_week(time_of_day: Int) -> Text {
  doses = List.filled_by(28, at => if at % 4 == time_of_day { 2 } else { 0 })
  doses.map(dose => `{"dose":DOSE,"is_placed":false}`.replace("DOSE", "{dose}")).join(",")
}

fn open_save(text: Str) -> BrowserTab {
  tab = open_tab("/")
  tab.store(
    :unsent,
    "week",
    text.replace("MORNINGS", empty_week(0)).replace("EVENINGS", empty_week(2)),
  )
  tab.reload()
  tab
}

const look_first = "Look first. An old save can't tell what's in the box for Mar 11 to Mar 13, so a dose may already be in. If it's there, tick it off without adding another, and then recount the bottle."

fn warns(tab: BrowserTab) -> Bool { tab.has_text(css("main"), "Look first") }

fn slips_that_warn(tab: BrowserTab) -> List<Bool> {
  for target in ["Refills", "Slips for the boxes"] { tab.click(target) }
  found = tab.texts(css(".slip")).map(text => text.contains("a missing dose may already be in"))
  tab.click("Close")
  found
}

test "an old save's box says to look first, and so does its slip" {
  set_time_limit(120s)
  tab = open_save(with_b_forgotten)
  open_from_shelf(tab, 2)
  for _ in 0..2 {
    expect instruction(tab) == "Put 1 tablet in Thursday morning in the box for Mar 11 to Mar 13"
    expect tab.texts(css(".guide .alert")) == [look_first]
    expect slips_that_warn(tab) == [true, false]
    tab.click("Fill")
    tab.reload()
  }

  expect not tab.is_visible("Interrupted? Find your place")
  for _ in 0..3 {
    expect warns(tab)
    step(tab, "It's in")
  }

  recount(tab, "B", "23")
  expect not warns(tab) and totals(tab) == ["3", "23", "26"]
  expect tab.is_visible("Interrupted? Find your place")
  expect follow_the_light(tab) == march(14, 20)
}

test "so does one that was topped up by hand, but not the same box filled in this page" {
  set_time_limit(120s)
  is_old = each(true, false)
  tab = if is_old { open_save(topped_up_by_hand) } else { open_filled_from_a(4) }
  if not is_old {
    choose_week(tab, "2027-03-14")
    add_refill(tab, "A", "30")
    tab.click("Bottles")
    recount(tab, "A", "27")
  }

  open_from_shelf(tab, 1)
  expect instruction(tab) == "Put 1 tablet in Thursday evening in the box for Mar 7 to Mar 13"
  expect warns(tab) == is_old and slips_that_warn(tab) == [is_old, false]
}

test "the warning is on each screen that asks for such a dose, for a bottle that's added too" {
  set_time_limit(120s)
  tab = open_save(with_b_forgotten)
  type_label(tab, "C", 30, ["Noon"])
  for target in ["Save bottle", "Refills"] { tab.click(target) }
  expect tab.texts(css(".top-up .alert")) == [look_first, look_first]
  tab.click("Fill")
  expect tab.texts(css(".guide .alert")) == [look_first]
}

test "a week that takes over its days says to look there, and they're still in doubt if it's skipped" {
  set_time_limit(120s)
  tab = open_save(with_b_forgotten)
  tab.click("Change week")
  for (date, is_warned) in [(14, false), (13, true), (7, true)] {
    tab.type("First day", "2027-03-{date.zero_pad(2)}")
    expect tab.has_text(css("dialog"), "the box for Mar 11 to Mar 13, so look there") == is_warned
  }

  for target in ["Start this week", "Fill"] { step(tab, target) }
  expect tab.is_visible("Open the bottle") and not warns(tab)
  choose_week(tab, "2027-03-21")
  expect warns(tab) and slips_that_warn(tab) == [true, false]
}
