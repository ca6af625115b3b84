import test_tabs { css, open_tab, wait }
import ../page_steps { conflicts, next_errand, open_night, report_delay, small_night }

with test_tabs

test "the clock can be moved on, and a visit that's left too long becomes a conflict" {
  tab = open_night(small_night(), "04:00")
  tab.click("Next visit")
  expect tab.texts(css(".now time, .when")) == ["05:09", "Go now"]
  expect tab.is_disabled("Next visit")
  tab.click("+10 min")
  expect conflicts(tab) == ["Cy in 2/5 asked for 45 min before Aach, and may get only 40."]
}

test "a delay that still stands later on leaves less to be made up" {
  tab = open_night(small_night(), "05:55")
  report_delay(tab, "60")
  expect tab.texts(css(".gain"))[2] == "+45"
  for _ in 0..7 { tab.click("+10 min") }
  expect tab.texts(css(".outlook li"))[1] == "Chur 07:30 08:15 to 08:30 +45"
  tab.click("Still as late")
  expect tab.texts(css(".outlook li"))[1] == "Chur 07:30 08:25 to 08:30 +55"
  expect tab.is_visible("As of 07:05")
}

test "the practice night plays to its end without a conflict" {
  set_time_limit(120s)
  tab = open_tab("/")
  tab.click("Play")
  always(() => tab.count(css(".conflicts")) == 0, () => wait(90s))
  expect tab.is_visible("The round is done") and tab.is_disabled("Play")
  tab.click("Undo")
  expect next_errand(tab).starts_with("Car 21, compartment 2 | 05:25")
}

test "Pause stops the clock, and Start over sets it back" {
  tab = open_tab("/")
  tab.click("Play")
  wait(1100ms)
  tab.click("Pause")
  wait(5s)
  expect tab.texts(css(".now time")) == ["05:16"]
  tab.click("Play")
  tab.click("Start over")
  wait(5s)
  expect tab.texts(css(".now time")) == ["05:12"]
}
