import test_tabs { css, open_tab, wait }
import ./page_steps {
  conflicts, finish_next_errand, jobs_in_round, next_errand, open_night, report_delay, small_night,
}
import ./rules/helpers { at, berth, booking }
import ./rules/passenger { berths_in }
import ./rules/routes { aach, basel_route, chur_route, davos, enge }
import ./rules/timetable { Stop }

with test_tabs

test "a first visit shows the practice night" {
  tab = open_tab("/")
  expect tab.texts(css(".stop h3"))
    == ["Karlsruhe", "Offenburg", "Freiburg", "Basel", "Zürich", "Bern", "Interlaken", "Chur"]
}

test "README's example runs as it's shown" {
  set_time_limit(120s)
  tab = open_tab("/")
  expect tab.texts(css(".now")) == ["05:12 35 min late"]
  jobs = "Wake Amara Okafor | Wake Jonas Weber | Tray for Amara Okafor | Tray for Jonas Weber"
  expect next_errand(tab) == "Car 21, compartment 2 | 05:25 | {jobs}"

  report_delay(tab, "50")
  expect tab.texts(css(".outlook li"))[0] == "Karlsruhe 05:40 06:26 to 06:30 +46"
  expect next_errand(tab) == "Car 21, compartment 2 | 05:40 | {jobs}"

  tab.click("Next visit")
  expect tab.texts(css(".now time, .when")) == ["05:40", "Go now"]
  expect tab.texts(css(".next .done")) == ["Done at 21/2"]
  finish_next_errand(tab)
  expect next_errand(tab).starts_with("Car 22, compartment 1 | 05:58 | Wake Farid")

  report_delay(tab, "70")
  expect next_errand(tab).starts_with("Car 22, compartment 1 | 06:18 | Wake Farid")
  expect jobs_in_round(tab).filter(job => job.contains("Amara") or job.contains("Jonas"))
    == ["Bedding from Amara Okafor", "Bedding from Jonas Weber"]

  report_delay(tab, "30")
  expect next_errand(tab).starts_with("Car 22, compartment 1 | 05:40 | Wake Farid")
  expect conflicts(tab) == [
    "Amara Okafor in 21/2 is awake, but of the 35 min before Karlsruhe may have had only 26.",
    "Jonas Weber in 21/2 is awake, but of the 30 min before Karlsruhe may have had only 26.",
  ]

  tab.click("Undo")
  expect conflicts(tab) == []
  expect next_errand(tab).starts_with("Car 22, compartment 1 | 06:18 | Wake Farid")
}

test "the round lists each visit and each stop that matters, in order" {
  tab = open_night(small_night(), "04:00")
  expect tab.texts(css(".next")) == [
    "In 69 min Car 2, compartment 5 05:09 Wake Cy lower · 50 min before Aach, asked for 45 Done at 2/5",
  ]

  expect tab.texts(css(".agenda > li")) == [
    "05:22 1/1 Wake Ann lower · 37 min before Aach, asked for 30 Tray for Ann lower · Cooked with tea",
    "05:44 1/1 Bedding from Ann lower · for Aach",
    "05:48 2/5 Bedding from Cy lower · for Aach",
    "06:00 Aach 2 leaving",
    "06:00 Call Aach: earliest 06:00, expected 06:00 See off Ann 1/1 lower See off Cy 2/5 lower",
    "07:04 1/1 Wake Bo upper · 25 min before Chur, asked for 20",
    "07:18 1/1 Bedding from Bo upper · for Chur",
    "07:30 Chur 1 leaving Train divides",
    "07:30 Call Chur: earliest 07:30, expected 07:30 See off Bo 1/1 upper",
    "08:24 1/3 Wake Di lower · 35 min before Davos, asked for 30",
    "08:48 1/3 Bedding from Di lower · for Davos",
    "09:00 Davos 1 leaving car 1",
    "09:00 Call Davos: earliest 09:00, expected 09:00 See off Di 1/3 lower",
  ]
}

test "a finished visit leaves the round, and stays done after a reload" {
  tab = open_night(small_night(), "05:09")
  expect tab.is_visible("Go now")
  finish_next_errand(tab)
  tab.reload()
  expect next_errand(tab) == "Car 1, compartment 1 | 05:22 | Wake Ann | Tray for Ann"
  expect tab.is_visible("Go quietly, and let Bo sleep on.")
}

test "when she's behind, someone whose own knock is overdue can still be left to sleep on" {
  var night = basel_route()
  night.board(berth(:front, 2), booking("Al", aach, 45))
  night.board(berth(:front, 2, bunk: :upper), booking("Bo", aach, 20))
  night.board(berth(:front, 5), booking("Cy", aach, 30))
  tab = open_night(night, "05:22")
  expect next_errand(tab) == "Car 1, compartment 2 | 05:22 | Wake Al"
  expect tab.is_visible("Go quietly, and let Bo sleep on.")
  expect tab.texts(css(".visit:has([data-chore=knock]) :is(time, .what)"))
    == ["05:24", "Wake Cy", "05:26", "Wake Bo"]
  expect conflicts(tab) == [
    "Al in 1/2 asked for 45 min before Aach, and may get only 17.",
    "Cy in 1/5 asked for 30 min before Aach, and may get only 15.",
    "Bo in 1/2 asked for 20 min before Aach, and may get only 13.",
  ]
}

test "a double tap ticks off one visit, and not the next as well" {
  tab = open_night(small_night(), "05:14")
  tab.double_click(css(".next button"))
  wait(1s)
  expect next_errand(tab) == "Car 1, compartment 1 | 05:22 | Wake Ann | Tray for Ann"
}

test "Undo takes back each visit in turn" {
  tab = open_night(small_night(), "05:14")
  expect tab.is_disabled("Undo")
  finish_next_errand(tab)
  finish_next_errand(tab)
  tab.click("Undo")
  expect tab.is_visible("Undid the visit to 1/1.")
  tab.click("Undo")
  expect next_errand(tab) == "Car 2, compartment 5 | 05:14 | Wake Cy"
  expect tab.is_disabled("Undo")
}

test "one job can be put back, as when a tray wasn't taken" {
  tab = open_night(small_night(), "05:14")
  finish_next_errand(tab)
  tab.click("Next visit")
  finish_next_errand(tab)
  tab.click("Done so far (3)")
  expect tab.texts(css(".done-list li div"))
    == ["Ann Woken at 05:22", "Ann Served breakfast at 05:22", "Cy Woken at 05:14"]

  tab.click("Put back: Tray for Ann")
  expect next_errand(tab) == "Car 1, compartment 1 | 05:28 | Tray for Ann"
}

test "two tabs keep each other's ticks, and neither can undo the other's" {
  first = open_night(small_night(), "05:14")
  second = open_tab("/")
  finish_next_errand(first)
  finish_next_errand(second)
  expect next_errand(first) == "Car 1, compartment 1 | 05:44 | Bedding from Ann"
  expect first.is_disabled("Undo")
}

test "every screen fits a phone, even with the longest names" {
  set_time_limit(120s)
  var night = small_night()
  night.put_stop(Stop { id: 9, name: "W".repeat(50), arrival: at("09:40"), only_car: :rear })
  night.board(berth(:front, 2), booking("W".repeat(50), 9, 180, eats: true))
  night.duty.train = "W".repeat(50)
  night.report_delay(30, at("04:00"))
  tab = open_night(night, "05:50")
  tab.resize(360, 740)
  for screen in ["Berths", "Timetable", "Round"] {
    tab.click(screen)
    expect not tab.overflows_horizontally(css("html"))
  }
}

test "a full train that's hopelessly behind is still listed in full" {
  set_time_limit(120s)
  var night = chur_route()
  for place in berths_in(:front) + berths_in(:rear) {
    night.board(place, booking("Guest", aach, 30, eats: true))
  }

  tab = open_night(night, "05:20")
  expect tab.count(css(".job")) == 72 * 3

  // In ten minutes she can knock eight times, and walk twice between doors.
  expect tab.texts(css(".conflicts h2")) == ["64 conflicts"]
}

test "a full car's note is timed to its last knock, and all that's left undone fits a phone" {
  set_time_limit(120s)
  var night = chur_route()
  night.duty.has_relief = true
  for place in berths_in(:front) + berths_in(:rear) {
    stop = if place.door.car == :front { davos } else { enge }
    night.board(place, booking("W".repeat(50), stop, 110, eats: true))
  }

  // Her colleague has ten minutes to spare, which is time for eight knocks and two walks.
  tab = open_night(night, "04:00")
  expect tab.count(css(".handover li")) == 36
  expect tab.texts(css(".conflicts h2")) == ["28 conflicts"]
  tab.close()

  night.duty.has_relief = false
  later = open_night(night, "07:31")
  later.resize(360, 740)
  expect later.count(css(".left-undone li")) == 36 * 2
  expect not later.overflows_horizontally(css("html"))
}

test "nothing that can be clicked or typed breaks the page" {
  set_time_limit(240s)
  tab = open_tab("/")
  tab.run_random_steps(150)
}

test "a full train is seen off in one call, and its beds fit a phone" {
  set_time_limit(120s)
  var night = chur_route()
  night.duty.strips_beds_later = true
  for stop in [davos, enge] { night.remove_stop(stop) }
  for place in berths_in(:front) + berths_in(:rear) {
    night.board(place, booking("W".repeat(50), aach, 30, eats: true))
  }

  tab = open_night(night, "06:04")
  tab.resize(360, 740)
  expect tab.count(css(".leaver")) == 72 and tab.count(css(".beds li")) == 72
  expect tab.texts(css(".conflicts h2")) == ["144 conflicts"]
  expect not tab.overflows_horizontally(css("html"))
  tab.click(css(".visit:has(.leaver) .tick"))
  tab.click("Yes, it's done")
  expect tab.count(css(".beds .badge")) == 72 and tab.count(css(".job, .conflicts")) == 0
}
