// The calls, as she sees them and ticks them off.
import test_tabs { BrowserTab, css, wait }
import ../page_steps {
  conflicts, finish_next_errand, headcount, leavers, next_errand, open_night, report_delay,
  set_clock,
}
import ../rules/helpers { at, berth, booking }
import ../rules/routes { ann_and_cy, ann_for_aach, basel, basel_route, bern, zurich }

with test_tabs

test "bedding that there's no time for follows the call, and is marked as late" {
  var night = ann_for_aach()
  night.tick(berth(:front, 1), :knock, at("05:05"))
  tab = open_night(night, "05:39")
  expect next_errand(tab) == "Call at Aach | 05:40"
  expect tab.texts(css(".visit")) == ["05:44 1/1 Bedding from Ann lower · for Aach 11 min late"]
}

test "Done sees off all in the call, and one Undo brings them back" {
  tab = open_night(ann_and_cy(), "05:41")
  finish_next_errand(tab)
  expect leavers(tab) == []
  tab.click("Undo")
  expect leavers(tab) == ["Ann", "Cy"] and tab.is_visible("Undid the seeing off at Aach.")
}

test "a double tap sees off one passenger, and not the next as well" {
  set_time_limit(120s)
  tab = open_night(ann_and_cy(), "05:41")
  tab.double_click("Seen off: Ann")
  wait(1s)
  expect leavers(tab) == ["Cy"]
}

test "a call follows the delay, and someone who isn't seen off may still be aboard" {
  tab = open_night(ann_for_aach(), "22:00")
  expect tab.texts(css(".next time, .visit time, .what, .who"))
    == ["05:04", "Wake Ann", "05:28", "Bedding from Ann", "05:40", "See off Ann"]
  report_delay(tab, "30")
  expect tab.texts(css(".visit:has(.leaver)"))
    == ["05:54 Call Aach: earliest 05:54, expected 06:10 See off Ann 1/1 lower"]
  for _ in 0..2 {
    tab.click("Next visit")
    finish_next_errand(tab)
  }

  set_clock(tab, "06:00")
  expect next_errand(tab) == "Call at Aach | 06:00" and conflicts(tab) == []
  tab.click("Still as late")
  expect next_errand(tab) == "Call at Aach | 06:06"
  set_clock(tab, "06:13")
  expect conflicts(tab) == [] and headcount(tab) == "0 asleep, 1 awake, 0 gone"
  set_clock(tab, "06:14")
  expect conflicts(tab) == ["Ann in 1/1 may still be aboard after Aach."]
  finish_next_errand(tab)
  expect conflicts(tab) == [] and headcount(tab) == "0 asleep, 0 awake, 1 gone"
}

fn cy_still_aboard() -> BrowserTab {
  tab = open_night(ann_and_cy(), "05:41")
  tab.click("Seen off: Ann")
  set_clock(tab, "05:44")
  tab.reload()
  expect headcount(tab) == "0 asleep, 1 awake, 1 gone" and leavers(tab) == ["Cy"]
  expect conflicts(tab) == ["Cy in 2/5 may still be aboard after Aach."]
  tab
}

test "a new delay puts a call ahead again, but without those who were seen off" {
  tab = cy_still_aboard()
  report_delay(tab, "20")
  expect next_errand(tab) == "Call at Aach | 05:56"
  expect leavers(tab) == ["Cy"] and conflicts(tab) == []
}

test "someone who's given a later stop is in that call instead, and has no second knock" {
  set_time_limit(120s)
  tab = cy_still_aboard()
  tab.click("Berths")
  tab.click("2/5 lower: Cy")
  tab.type("Leaves at", "Basel, 07:40")
  tab.click("Save")
  tab.click("Round")
  expect next_errand(tab) == "Call at Basel | 07:40"
  expect tab.texts(css(".what, .who")) == ["See off Cy"] and conflicts(tab) == []
}

test "a call stays after the divide, and the other half's stops have none" {
  var night = basel_route()
  night.duty.has_relief = true
  night.board(berth(:rear, 2), booking("Dee", basel, 30))
  night.board(berth(:rear, 3), booking("Walter", bern, 30))
  night.board(berth(:front, 2), booking("Zoe", zurich, 30))
  tab = open_night(night, "03:00")
  expect tab.texts(css(".visit:has(.leaver) time, .leaver b")) == ["07:40", "Dee", "08:45", "Zoe"]
  set_clock(tab, "07:05")
  finish_next_errand(tab)
  set_clock(tab, "07:42")
  expect next_errand(tab) == "Call at Basel | 07:42" and conflicts(tab) == []
  expect tab.texts(css(".left-undone li > div")) == ["Bedding from Dee 2/2 lower"]
  expect headcount(tab) == "1 asleep, 1 awake, 1 gone"
  set_clock(tab, "07:44")
  expect conflicts(tab) == ["Dee in 2/2 may still be aboard after Basel."]
}

test "with no colleague, someone for the other half's stop has gone once it's past" {
  var night = basel_route()
  night.board(berth(:rear, 3), booking("Walter", bern, 30))
  night.tick(berth(:rear, 3), :knock, at("07:20"))
  tab = open_night(night, "08:15")
  expect headcount(tab) == "0 asleep, 1 awake, 0 gone"
  for now in ["08:16", "08:30"] {
    set_clock(tab, now)
    expect headcount(tab) == "0 asleep, 0 awake, 1 gone" and conflicts(tab) == []
  }
}
