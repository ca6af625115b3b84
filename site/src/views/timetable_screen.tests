import test_tabs { BrowserTab, css }
import ../page_steps { add_stop, next_errand, open_night, report_delay, small_night }
import ../rules/helpers { at, berth, booking }
import ../rules/routes { aach, basel_route, bern }
import ../rules/timetable { Stop }

with test_tabs

fn open_timetable() -> BrowserTab {
  var night = small_night()
  night.report_delay(30, at("04:00"))
  tab = open_night(night, "04:00")
  tab.click("Timetable")
  tab
}

test "the timetable shows how early each stop could come" {
  expect open_timetable().texts(css(".stops tbody tr:has(td button)")) == [
    "Aach 06:00 06:20 Whole train 10 min 2",
    "Bern 06:10 06:30 Whole train 0 min 0",
    "Chur 07:30 07:45 Train divides here 5 min 1",
    "Davos 09:00 09:08 Only car 1 7 min 1",
    "Enge 09:30 09:42 Only car 2 3 min 0",
  ]
}

test "a new stop takes its place in order, and its slack brings the knocks forward" {
  tab = open_timetable()
  add_stop(tab, "Ulm", "430", "15")
  add_stop(tab, "Hof", "23.30", "60")
  expect tab.texts(css(".stops td button"))[..3] == ["Hof", "Ulm", "Aach"]
  expect tab.texts(css(".stops tbody tr:has(td button)"))[0]
    == "Hof 23:30 Passed Whole train 60 min 0"
  tab.click("Round")
  expect next_errand(tab) == "Car 2, compartment 5 | 05:14 | Wake Cy"
}

test "a changed stop keeps its passengers" {
  tab = open_timetable()
  tab.click("Change Aach")
  expect tab.value("Arrives") == "06:00"
  tab.type("Arrives", "0530")
  tab.click("Save")
  tab.click("Round")
  expect next_errand(tab) == "Car 2, compartment 5 | 04:59 | Wake Cy"
}

test "a stop that makes no sense is refused, with the reason" {
  tab = open_timetable()
  for (name, arrival, recovery, advice) in [
    (" ", "0500", "0", "Give the station's name."),
    ("Ulm", "2500", "0", "Give the arrival as a time, such as 05:40."),
    ("Ulm", "0500", "", "Give the minutes that it can make up, or 0."),
    (
      "Ulm",
      "0915",
      "0",
      "Every stop of the whole train has to come before those that only one car reaches.",
    ),
  ] {
    add_stop(tab, name, arrival, recovery)
    expect tab.texts(css("dialog .alert")) == [advice]
    tab.click("Cancel")
  }

  expect tab.is_disabled("Undo")
}

test "only a stop where nobody leaves can be removed" {
  tab = open_timetable()
  tab.click("Change Aach")
  tab.click("Remove")
  expect tab.is_visible("Passengers are going to this stop. Change their stops first.")
  tab.click("Cancel")
  tab.click("Change Bern")
  tab.click("Remove")
  expect tab.texts(css(".stops td button")) == ["Aach", "Chur", "Davos", "Enge"]
}

fn remove_stop(tab: BrowserTab, name: Str) {
  tab.click("Timetable")
  tab.click("Change {name}")
  tab.click("Remove")
}

// Each stop with the minutes that it can make up, such as "Mainz 12".
fn slack(tab: BrowserTab) -> Text {
  tab.texts(css(".stops tbody tr:has(td button)"))
    .map(row => {
      cells = row.words().list()
      "{cells[0]} {cells[cells.size - 3]}"
    })
    .join(", ")
}

test "a removed stop's slack goes to the next, so no knock slips, and one Undo takes it back" {
  var night = basel_route()
  night.board(berth(:front, 1), booking("Ann", aach, 30))
  tab = open_night(night, "22:00")
  report_delay(tab, "30")
  expect next_errand(tab) == "Car 1, compartment 1 | 05:18 | Wake Ann"
  remove_stop(tab, "Mainz")
  tab.click("Round")
  expect next_errand(tab) == "Car 1, compartment 1 | 05:18 | Wake Ann"
  expect tab.is_visible("The 12 minutes of slack at Mainz have gone to Aach, which now has 16.")
  tab.click("Timetable")
  expect slack(tab) == "Aach 16, Basel 8, Bern 4, Zürich 6"
  tab.click("Undo")
  expect slack(tab) == "Mainz 12, Aach 4, Basel 8, Bern 4, Zürich 6"
}

test "the slack of the stop where the train divided goes to each half" {
  tab = open_night(basel_route(), "22:00")
  remove_stop(tab, "Basel")
  expect slack(tab) == "Mainz 12, Aach 4, Bern 12, Zürich 14"
  expect tab.is_visible(
    "The 8 minutes of slack at Basel have gone to Bern, which now has 12, and to Zürich, which now has 14."
  )
}

test "a removal that would take a stop past 240 minutes is refused, and changes nothing" {
  var night = basel_route()
  night.put_stop(Stop { ..(night.timetable.stop(bern) else panic("no Bern")), recovery: 235 })
  tab = open_night(night, "22:00")
  remove_stop(tab, "Basel")
  expect tab.texts(css("dialog .alert"))
    == ["This stop can't be removed, since its slack would take Bern past 240 minutes."]
  tab.click("Cancel")
  expect slack(tab) == "Mainz 12, Aach 4, Basel 8, Bern 235, Zürich 6"
  expect tab.is_disabled("Undo") and tab.count(css(".toast")) == 0
}

test "a line's last stop passes nothing on" {
  tab = open_night(basel_route(), "22:00")
  remove_stop(tab, "Bern")
  expect slack(tab) == "Mainz 12, Aach 4, Basel 8, Zürich 6"
  expect tab.count(css(".toast")) == 0
}
