// The calls, as she sees them and ticks them off.
import test_tabs { BrowserTab, css, open_tab, wait }
import ../page_steps {
  conflicts, finish_next_visit, headcount, leavers, next_visit, open_night, question_with_detail,
  report_delay, set_clock,
}
import ../rules/helpers { at, berth, booking }
import ../rules/night { Night }
import ../rules/routes { aach, ann_for_aach, ann_ready_to_leave, basel, basel_route, bern, zurich }

with test_tabs

fn ann_and_cy() -> Night {
  var night = ann_ready_to_leave()
  night.board(berth(:rear, 5), booking("Cy", aach, 30))
  night.tick(berth(:rear, 5), :knock, at("05:05"))
  night.tick(berth(:rear, 5), :bedding, at("05:30"))
  night
}

test "bedding that there's no time for follows the call, and is marked as late" {
  var night = ann_for_aach()
  night.tick(berth(:front, 1), :knock, at("05:05"))
  tab = open_night(night, "05:39")
  expect next_visit(tab) == "Call at Aach | 05:40"
  expect tab.texts(css(".visit")) == ["05:44 1/1 Bedding from Ann lower · for Aach 11 min late"]
}

test "a sleeper is only seen off if she agrees, and Put back restores all that was owed" {
  tab = open_night(ann_for_aach(eats: true), "05:42")
  owed = css(".what, .who, .conflicts li, .pantry h2")
  before = tab.texts(owed)
  expect before == [
    "Ann in 1/1 asked for 30 min before Aach, and may get none.",
    "Wake Ann",
    "See off Ann",
    "Tray for Ann",
    "Bedding from Ann",
    "1 tray to prepare",
  ]

  tab.click("Seen off: Ann")
  expect question_with_detail(tab)
    == "Have they really left at Aach? This sees off Ann. Ann hasn't been woken."
  tab.click("Cancel")
  expect tab.texts(owed) == before and tab.is_disabled("Undo")

  tab.click("Seen off: Ann")
  tab.click("Yes, it's done")
  expect tab.texts(owed) == ["Bedding from Ann"]
  tab.click("Done so far (1)")
  expect tab.texts(css(".done-list li div")) == ["Ann Seen off at 05:42"]
  tab.click("Put back: See off Ann")
  expect tab.texts(owed) == before
}

test "by either button, she's asked until the stop's earliest time, and not after it" {
  (button, now) = (each("Seen off: Ann", "Done: Aach at 05:40"), each("05:20", "05:39", "05:40"))
  tab = open_night(ann_ready_to_leave(), now)
  tab.click(button)
  if now != "05:40" {
    expect question_with_detail(tab)
      == "Have they really left at Aach? This sees off Ann. The train won't be there before 05:40."
    expect leavers(tab) == ["Ann"]
    tab.click("Yes, it's done")
  }

  expect tab.is_visible("The round is done")
}

test "Done sees off all in the call, and one Undo brings them back" {
  tab = open_night(ann_and_cy(), "05:41")
  finish_next_visit(tab)
  expect leavers(tab) == []
  tab.click("Undo")
  expect leavers(tab) == ["Ann", "Cy"] and tab.is_visible("Undid the seeing off at Aach.")
}

test "Done asks if any in the call is asleep, but someone who's awake is seen off at once" {
  var night = ann_and_cy()
  night.untick(berth(:rear, 5), :knock)
  tab = open_night(night, "05:41")
  tab.click("Done: Aach at 05:44")
  expect question_with_detail(tab)
    == "Have they really left at Aach? This sees off Ann and Cy. Cy hasn't been woken."
  tab.click("Cancel")
  tab.click("Seen off: Ann")
  expect leavers(tab) == ["Cy"]
}

test "a double tap sees off one passenger, and not the next as well" {
  set_time_limit(120s)
  tab = open_night(ann_and_cy(), "05:41")
  tab.double_click("Seen off: Ann")
  wait(1s)
  expect leavers(tab) == ["Cy"]
}

test "a question about a passenger sees nobody off if another tab has changed the night" {
  tab = open_night(ann_and_cy(), "05:35")
  tab.click("Seen off: Ann")
  report_delay(open_tab("/"), "20")
  tab.click("Yes, it's done")
  expect leavers(tab) == ["Ann", "Cy"]
}

// Ben's knock is next until 05:38, follows the call from 05:39, and goes first again at 05:45.
test "a knock that goes ahead while she's at the train's door isn't ticked in the call's place" {
  var night = ann_ready_to_leave()
  night.board(berth(:front, 3), booking("Ben", basel, 111))
  tab = open_night(night, "05:44")
  expect next_visit(tab) == "Call at Aach | 05:44"
  set_clock(tab, "05:45")
  finish_next_visit(tab)
  expect question_with_detail(tab)
    == "Is this what you did at 1/3? Wake Ben. Time ran short, so this has taken the place of the call that was next, at Aach."
}

test "a call follows the delay, and someone who isn't seen off may still be aboard" {
  tab = open_night(ann_for_aach(), "22:00")
  expect tab.texts(css(".next time, .visit time, .what, .who"))
    == ["05:04", "Wake Ann", "05:28", "Bedding from Ann", "05:40", "See off Ann"]
  report_delay(tab, "30")
  expect tab.texts(css(".visit:has(.leaver)"))
    == ["05:54 Call Aach: earliest 05:54, expected 06:10 See off Ann 1/1 lower"]
  for _ in 0..2 {
    tab.click("Next visit")
    finish_next_visit(tab)
  }

  set_clock(tab, "06:00")
  expect next_visit(tab) == "Call at Aach | 06:00" and conflicts(tab) == []
  tab.click("Still as late")
  expect next_visit(tab) == "Call at Aach | 06:06"
  set_clock(tab, "06:13")
  expect conflicts(tab) == [] and headcount(tab) == "0 asleep, 1 awake, 0 gone"
  set_clock(tab, "06:14")
  expect conflicts(tab) == ["Ann in 1/1 may still be aboard after Aach."]
  finish_next_visit(tab)
  expect conflicts(tab) == [] and headcount(tab) == "0 asleep, 0 awake, 1 gone"
}

fn cy_still_aboard() -> BrowserTab {
  tab = open_night(ann_and_cy(), "05:41")
  tab.click("Seen off: Ann")
  set_clock(tab, "05:44")
  tab.reload()
  expect headcount(tab) == "0 asleep, 1 awake, 1 gone" and leavers(tab) == ["Cy"]
  expect conflicts(tab) == ["Cy in 2/5 may still be aboard after Aach."]
  tab
}

test "a new delay puts a call ahead again, but without those who were seen off" {
  tab = cy_still_aboard()
  report_delay(tab, "20")
  expect next_visit(tab) == "Call at Aach | 05:56"
  expect leavers(tab) == ["Cy"] and conflicts(tab) == []
}

test "someone who's given a later stop is in that call instead, and has no second knock" {
  set_time_limit(120s)
  tab = cy_still_aboard()
  tab.click("Berths")
  tab.click("2/5 lower: Cy")
  tab.type("Leaves at", "Basel, 07:40")
  tab.click("Save")
  tab.click("Round")
  expect next_visit(tab) == "Call at Basel | 07:40"
  expect tab.texts(css(".what, .who")) == ["See off Cy"] and conflicts(tab) == []
}

test "a call stays after the divide, and the other half's stops have none" {
  var night = basel_route()
  night.duty.has_relief = true
  night.board(berth(:rear, 2), booking("Dee", basel, 30))
  night.board(berth(:rear, 3), booking("Walter", bern, 30))
  night.board(berth(:front, 2), booking("Zoe", zurich, 30))
  tab = open_night(night, "03:00")
  expect tab.texts(css(".visit:has(.leaver) time, .leaver b")) == ["07:40", "Dee", "08:45", "Zoe"]
  set_clock(tab, "07:05")
  finish_next_visit(tab)
  set_clock(tab, "07:42")
  expect next_visit(tab) == "Call at Basel | 07:42" and conflicts(tab) == []
  expect tab.texts(css(".left-undone li > div")) == ["Bedding from Dee 2/2 lower"]
  expect headcount(tab) == "1 asleep, 1 awake, 1 gone"
  set_clock(tab, "07:44")
  expect conflicts(tab) == ["Dee in 2/2 may still be aboard after Basel."]
}

test "with no colleague, someone for the other half's stop has gone once it's past" {
  var night = basel_route()
  night.board(berth(:rear, 3), booking("Walter", bern, 30))
  night.tick(berth(:rear, 3), :knock, at("07:20"))
  tab = open_night(night, "08:15")
  expect headcount(tab) == "0 asleep, 1 awake, 0 gone"
  for now in ["08:16", "08:30"] {
    set_clock(tab, now)
    expect headcount(tab) == "0 asleep, 0 awake, 1 gone" and conflicts(tab) == []
  }
}
