// The calls, as she sees them and ticks them off.
import test_tabs { BrowserTab, css, open_tab, wait }
import ../page_steps { finish_next_visit, next_visit, open_night, report_delay, set_clock }
import ../rules/helpers { at, berth, booking }
import ../rules/night { Night }
import ../rules/route { aach, ann_for_aach, ann_ready_to_leave, basel }

with test_tabs

fn leavers(tab: BrowserTab) -> List<Text> { tab.texts(css(".leaver b")) }

fn question(tab: BrowserTab) -> Text { tab.texts(css("dialog h2, dialog p")).join(" ") }

fn ann_and_cy() -> Night {
  var night = ann_ready_to_leave()
  night.board(berth(:rear, 5), booking("Cy", aach, 30))
  night.tick(berth(:rear, 5), :knock, at("05:05"))
  night.tick(berth(:rear, 5), :bedding, at("05:30"))
  night
}

test "bedding that there's no time for follows the call, and is marked as late" {
  var night = ann_for_aach()
  night.tick(berth(:front, 1), :knock, at("05:05"))
  tab = open_night(night, "05:39")
  expect next_visit(tab) == "Call at Aach | 05:40"
  expect tab.texts(css(".visit")) == ["05:44 1/1 Bedding from Ann lower · for Aach 11 min late"]
}

test "a sleeper is only seen off if she agrees, and Put back restores all that was owed" {
  tab = open_night(ann_for_aach(eats: true), "05:42")
  owed = css(".what, .who, .conflicts li, .pantry h2")
  before = tab.texts(owed)
  expect before == [
    "Ann in 1/1 asked for 30 min before Aach, and may get none.",
    "Wake Ann",
    "See off Ann",
    "Tray for Ann",
    "Bedding from Ann",
    "1 tray to prepare",
  ]

  tab.click("Seen off: Ann")
  expect question(tab) == "Have they really left at Aach? This sees off Ann. Ann hasn't been woken."
  tab.click("Cancel")
  expect tab.texts(owed) == before and tab.is_disabled("Undo")

  tab.click("Seen off: Ann")
  tab.click("Yes, it's done")
  expect tab.texts(owed) == ["Bedding from Ann"]
  tab.click("Done so far (1)")
  expect tab.texts(css(".done-list li div")) == ["Ann Seen off at 05:42"]
  tab.click("Put back: See off Ann")
  expect tab.texts(owed) == before
}

test "by either button, she's asked until the stop's earliest time, and not after it" {
  (button, now) = (each("Seen off: Ann", "Done: Aach at 05:40"), each("05:20", "05:39", "05:40"))
  tab = open_night(ann_ready_to_leave(), now)
  tab.click(button)
  if now != "05:40" {
    expect question(tab)
      == "Have they really left at Aach? This sees off Ann. The train won't be there before 05:40."
    expect leavers(tab) == ["Ann"]
    tab.click("Yes, it's done")
  }

  expect tab.is_visible("The round is done")
}

test "Done sees off all in the call, and one Undo brings them back" {
  tab = open_night(ann_and_cy(), "05:41")
  finish_next_visit(tab)
  expect leavers(tab) == []
  tab.click("Undo")
  expect leavers(tab) == ["Ann", "Cy"] and tab.is_visible("Undid the seeing off at Aach.")
}

test "Done asks if any in the call is asleep, but someone who's awake is seen off at once" {
  var night = ann_and_cy()
  night.untick(berth(:rear, 5), :knock)
  tab = open_night(night, "05:41")
  tab.click("Done: Aach at 05:44")
  expect question(tab)
    == "Have they really left at Aach? This sees off Ann and Cy. Cy hasn't been woken."
  tab.click("Cancel")
  tab.click("Seen off: Ann")
  expect leavers(tab) == ["Cy"]
}

test "a double tap sees off one passenger, and not the next as well" {
  set_time_limit(120s)
  tab = open_night(ann_and_cy(), "05:41")
  tab.double_click("Seen off: Ann")
  wait(1s)
  expect leavers(tab) == ["Cy"]
}

test "a question about a passenger sees nobody off if another tab has changed the night" {
  tab = open_night(ann_and_cy(), "05:35")
  tab.click("Seen off: Ann")
  report_delay(open_tab("/"), "20")
  tab.click("Yes, it's done")
  expect leavers(tab) == ["Ann", "Cy"]
}

// Ben's knock is next until 05:38, follows the call from 05:39, and goes first again at 05:45.
test "a knock that goes ahead while she's at the train's door isn't ticked in the call's place" {
  var night = ann_ready_to_leave()
  night.board(berth(:front, 3), booking("Ben", basel, 111))
  tab = open_night(night, "05:44")
  expect next_visit(tab) == "Call at Aach | 05:44"
  set_clock(tab, "05:45")
  finish_next_visit(tab)
  expect question(tab)
    == "Is this what you did at 1/3? Wake Ben. Time ran short, so this has taken the place of the call that was next, at Aach."
}
