import test_tabs { BrowserTab, css, open_blank_tab, open_tab, wait }
import ../page_steps { add_stop, conflicts, finish_next_errand, next_errand, report_delay }

with test_tabs

// A test begins at 09:00 UTC on 1 March, which is 04:00 in New York. Ann is woken at 04:24.
fn own_night_in_new_york() -> BrowserTab {
  tab = open_blank_tab()
  tab.set_time_zone("America/New_York")
  tab.visit("/")
  tab.click("Set up my own night")
  expect tab.value("Leaves on the evening of") == "2027-02-28"
  tab.click("Save")
  add_stop(tab, "Albany", "0500", "10")
  tab.click("Round")
  tab.click("Fill the berths")
  tab.click("2/3 lower: free")
  tab.type("Name", "Ann")
  tab.type("Leaves at", "Albany, 05:00")
  tab.click("Save")
  tab.click("Round")
  tab
}

test "her own night runs by the device's clock" {
  set_time_limit(120s)
  tab = own_night_in_new_york()
  expect tab.texts(css(".now time, .when")) == ["04:00", "In 24 min"]
  wait(3m)
  report_delay(tab, "25")
  expect tab.is_visible("As of 04:03")
  tab.reload()
  expect tab.texts(css(".now time, .when")) == ["04:03", "In 36 min"]
}

fn set_date(tab: BrowserTab, evening: Str) {
  tab.click("Timetable")
  tab.click("Change details")
  tab.type("Leaves on the evening of", evening)
  tab.click("Save")
  tab.click("Round")
}

test "a delay that was entered under the wrong date still allows for recovery" {
  set_time_limit(120s)
  tab = own_night_in_new_york()
  set_date(tab, "2027-02-27")
  report_delay(tab, "25")
  set_date(tab, "2027-02-28")
  expect next_errand(tab) == "Car 2, compartment 3 | 04:39 | Wake Ann"
  expect tab.is_visible("As of 04:00")
}

test "a knock that was ticked under the wrong date is still measured against the stop" {
  set_time_limit(120s)
  tab = own_night_in_new_york()
  set_date(tab, "2027-03-01")
  wait(40m)
  tab.click(css(".next button"))
  tab.click("Yes, it's done")
  set_date(tab, "2027-02-28")
  expect conflicts(tab)
    == ["Ann in 2/3 is awake, but of the 30 min before Albany may have had only 20."]
}

test "practicing leaves her own night alone" {
  set_time_limit(120s)
  tab = own_night_in_new_york()
  tab.click("Practice")
  expect tab.is_disabled("Undo")
  tab.click("Next visit")
  finish_next_errand(tab)
  tab.click("Play")
  tab.click("Back to my night")
  wait(5s)
  expect next_errand(tab) == "Car 2, compartment 3 | 04:24 | Wake Ann"
  expect tab.is_disabled("Undo")
}

test "a new night keeps the timetable if she wants it, and can be undone" {
  set_time_limit(120s)
  tab = own_night_in_new_york()
  tab.click("New night")
  expect tab.is_visible("This clears the delay and 1 passenger.")
  tab.click("Save")
  expect tab.texts(css(".car-plan header"))[1] == "Car 2 to Albany · 0 passengers"
  tab.click("Undo")
  expect tab.is_visible("2/3 lower: Ann")
  tab.click("New night")
  tab.click("Keep the timetable")
  tab.click("Save")
  expect tab.is_visible("There are no stops yet.")
  tab.click("Round")
  expect tab.is_visible("Start with the timetable")
}

test "a saved night that can't be read is said to be so" {
  tab = open_tab("/")
  tab.store(:unsent, "night-train", `{"practice":7}`)
  expect tab.is_visible(
    "What was saved in this browser can't be read, so this is the practice night."
  )
}

fn begin_nj_471(tab: BrowserTab, opener: Str) {
  tab.click(opener)
  tab.type("Train", "NJ 471")
  tab.click("Save")
  tab.click("Timetable")
  add_stop(tab, "Aach", "0540", "4")
  tab.click("Berths")
  tab.click("1/1 lower: free")
  tab.type("Name", "Ann")
  tab.type("Leaves at", "Aach, 05:40")
  tab.click("Save")
}

test "a dialog that was left open doesn't wipe the night that another tab has begun since" {
  set_time_limit(120s)
  opener = each("New night", "Set up my own night")
  tab = if opener == "New night" { own_night_in_new_york() } else { open_tab("/") }
  tab.click(opener)
  other = open_tab("/")
  begin_nj_471(other, opener)
  tab.click("Save")
  expect tab.texts(css("dialog [role=alert]"))
    == ["Another tab has set up or changed your night since you opened this, so nothing was saved."]
  tab.click("Cancel")
  for which in [tab, other] {
    which.click("Berths")
    expect which.texts(css(".train-name, .berth .name")) == ["NJ 471", "Ann"]
  }

  tab.click("New night")
  tab.click("Save")
  expect tab.count(css("dialog")) == 0 and other.count(css(".berth .name")) == 0
}
