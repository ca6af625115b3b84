import test_tabs { css, open_tab }
import ../page_steps {
  finish_next_errand, next_errand, note, open_night, question, report_delay, small_night,
}
import ../rules/helpers { at, berth, booking }
import ../rules/night { Night }
import ../rules/routes { basel_route, bern }
import ../rules/timetable { Stop }

with test_tabs

test "a delay puts visits off by what the train can't make up" {
  tab = open_night(small_night(), "04:00")
  report_delay(tab, "40")
  expect next_errand(tab) == "Car 2, compartment 5 | 05:39 | Wake Cy"
  expect tab.texts(css(".lie-in")) == ["4 sleepers get up to 30 min more in bed."]
  expect tab.texts(css(".outlook li")) == [
    "Aach 06:00 06:30 to 06:40 +30",
    "Bern 06:10 06:40 to 06:50 +30",
    "Chur 07:30 07:55 to 08:10 +25",
    "Davos 09:00 09:18 to 09:40 +18",
    "Enge 09:30 09:52 to 10:10 +22",
  ]

  expect tab.attribute(css(".outlook li:first-child .bar span"), "style") == "width: 75%;"
  expect tab.texts(css(".stop time")) == ["06:30", "07:55", "09:18"]
  tab.click("On time")
  expect next_errand(tab) == "Car 2, compartment 5 | 05:09 | Wake Cy"
}

test "a delay that may all be made up changes nothing" {
  tab = open_night(small_night(), "04:00")
  expect tab.is_disabled("5 minutes less")
  for _ in 0..3 { tab.click("5 minutes more") }
  tab.click("5 minutes less")
  expect tab.value("How late is the train now?") == "10"
  expect tab.texts(css(".lie-in")) == ["Nobody can safely sleep longer for it."]
  expect next_errand(tab) == "Car 2, compartment 5 | 05:09 | Wake Cy"
}

test "a new delay brings no second knock or breakfast" {
  tab = open_night(small_night(), "05:14")
  finish_next_errand(tab)
  finish_next_errand(tab)
  report_delay(tab, "180")
  expect tab.texts(css(".job:not([data-chore=bedding]) .what")) == ["Wake Bo", "Wake Di"]
  expect tab.texts(css(".lie-in")) == ["2 sleepers get up to 2 h 45 more in bed."]
}

test "what isn't a delay is left out" {
  tab = open_night(small_night(), "04:00")
  for typed in ["-5", "721", "soon", ""] {
    report_delay(tab, typed)
    expect tab.is_disabled("Undo")
  }
}

// The train divides at 07:40, and Walter's knock is in the note if it's on time.
fn walter_in_the_note() -> Night {
  var night = basel_route()
  night.duty.has_relief = true
  night.put_stop(Stop { ..(night.timetable.stop(bern) else panic("no Bern")), recovery: 8 })
  night.board(berth(:rear, 3), booking("Walter", bern, 30))
  night
}

test "a delay that would take the divide back is only entered if she agrees" {
  tab = open_night(walter_in_the_note(), "07:55")
  report_delay(tab, "100")
  expect question(tab) == ["Has the train really not left Basel?"]
  tab.click("Cancel")
  expect tab.value("How late is the train now?") == "0" and tab.is_disabled("Undo")
  expect note(tab) == ["Wake by 07:45. Bedding by 08:10."]

  report_delay(tab, "10")
  expect tab.count(css("dialog")) == 0
  expect note(tab) == ["Wake by 07:47. Bedding by 08:12."]

  tab.click("5 minutes more")
  tab.click("It hasn't left")
  expect tab.value("How late is the train now?") == "15"
  expect next_errand(tab) == "Car 2, compartment 3 | 07:55 | Wake Walter"
}

// Every way to enter a delay, and what it enters when the train is 10 minutes late.
table Control | button: Str?     | minutes: Int {
  less        | "5 minutes less" | 5
  more        | "5 minutes more" | 15
  same        | "Still as late"  | 10
  on_time     | "On time"        | 0
  typed       | none             | 16
}

test "by any control, she's asked just when a divided train would be whole, and no is no" {
  set_time_limit(240s)
  (control, now) = (each(Control.all), each("07:50", "07:51", "07:55", "07:56", "07:57"))
  var night = walter_in_the_note()
  night.report_delay(10, at("07:00"))
  tab = open_night(night, now)
  saved = tab.stored(:unsent, "night-train")
  if control.button is some(label) {
    tab.click(label)
  } else {
    report_delay(tab, "{control.minutes}")
  }

  would_be_whole_again = at("07:50") < at(now) <= at("07:40") + control.minutes
  expect (tab.count(css("dialog")) == 1) == would_be_whole_again
  if would_be_whole_again {
    tab.press("escape")
    expect tab.stored(:unsent, "night-train") == saved
  }

  expect tab.value("How late is the train now?")
    == if would_be_whole_again { "10" } else { "{control.minutes}" }
}

test "the delay that she agrees to counts from when she entered it" {
  tab = open_night(walter_in_the_note(), "07:55")
  other = open_tab("/")
  report_delay(tab, "15")
  other.click("+10 min")
  tab.click("It hasn't left")
  expect tab.is_visible("As of 07:55")
  expect next_errand(tab) == "Car 2, compartment 3 | 08:05 | Wake Walter"
}
