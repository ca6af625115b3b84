import test_tabs { BrowserTab, css, wait }
import time
import ../page_steps {
  conflicts, finish_next_errand, next_errand, note, open_night, open_own_night_at_seven,
  report_delay,
}
import ../rules/helpers { at, berth, booking }
import ../rules/night { Night }
import ../rules/routes { basel_route, bern, chur_route, enge, night_with_stops }
import ../rules/timetable { Recovery, Stop }

with test_tabs

// Fay wants so much notice that her knock is due before the divide, at 07:30.
fn night_with_relief() -> Night {
  var night = chur_route()
  night.duty.has_relief = true
  night.board(berth(:rear, 1), booking("Eve", enge, 40, eats: true))
  night.board(berth(:rear, 2), booking("Fay", enge, 120))
  night
}

test "what's due after the divide goes in the note, and the rest stays in her round" {
  tab = open_night(night_with_relief(), "04:00")
  expect tab.texts(css(".what")) == ["Wake Fay"]
  expect tab.is_visible("Give your colleague the note")
  report_delay(tab, "20")
  tab.click("Copy the note")
  expect tab.copied() == """
    2/1 lower, Eve, for Enge: Wake by 08:52. Cooked with tea by 09:07. Bedding by 09:27.
    2/2 lower, Fay, for Enge: Bedding by 09:27.
    """
}

test "with no colleague, she serves them all before the divide" {
  tab = open_night(night_with_relief(), "04:00")
  tab.click("Timetable")
  expect tab.is_visible("You stay with car 1 at Chur, and a colleague takes over car 2.")
  tab.click("Change details")
  tab.click("A colleague takes over the other car")
  tab.click("Save")
  tab.click("Round")
  expect tab.count(css(".handover")) == 0 and not tab.is_visible("Give your colleague the note")
  expect tab.texts(css(".what"))
    == ["Wake Eve", "Tray for Eve", "Wake Fay", "Bedding from Eve", "Bedding from Fay"]
}

test "after the divide, the other car's sleepers are gone, unless their knock is still hers" {
  tab = open_night(night_with_relief(), "07:31")
  expect tab.texts(css(".headcount span")) == ["1 asleep", "0 awake", "1 gone"]
  expect tab.count(css(".stop")) == 0
  expect tab.has_text(css(".handover"), "The train has divided.")
  expect conflicts(tab).has("Fay in 2/2 may not be woken before the train divides at Chur.")
}

// The train divides at Basel at 07:40. On time, Walter's knock is due at 07:45, so it's in the
// note.
fn basel_night(olten_recovery: Recovery = 8) -> Night {
  var night = night_with_stops([])
  night.duty.has_relief = true
  night.put_stop(Stop { id: 1, name: "Basel", arrival: at("07:40") })
  night.put_stop(Stop {
    id: 2,
    name: "Olten",
    arrival: at("08:15"),
    recovery: olten_recovery,
    only_car: :rear,
  })

  night.put_stop(Stop {
    id: 3,
    name: "Zürich",
    arrival: at("08:45"),
    recovery: 6,
    only_car: :front,
  })

  night.board(berth(:rear, 3), booking("Walter", 2, 30, eats: true))
  night.board(berth(:front, 1), booking("Greta", 3, 30))
  night
}

fn move_clock_to(tab: BrowserTab, wanted: Str) {
  for _ in 0..6 {
    if tab.texts(css(".now time")) == [wanted] { return }
    tab.click("+10 min")
  }

  panic("the clock never showed {wanted}")
}

fn report_delay_at(tab: BrowserTab, wanted: Str, minutes: Str) {
  move_clock_to(tab, wanted)
  report_delay(tab, minutes)
}

fn expect_only_greta(tab: BrowserTab, knock_at: Str) {
  expect next_errand(tab) == "Car 1, compartment 1 | {knock_at} | Wake Greta"
  expect tab.texts(css(".what")) == ["Wake Greta", "Bedding from Greta"]
  expect tab.count(css(".conflicts")) == 0
}

test "a delay after the divide doesn't send her to the car that has gone, even after a reload" {
  tab = open_night(basel_night(), "07:35")
  report_delay_at(tab, "07:55", "10")
  expect_only_greta(tab, "08:13")
  expect note(tab) == ["Wake by 07:47. Cooked with tea by 07:52. Bedding by 08:12."]

  tab.reload()
  report_delay_at(tab, "08:05", "15")
  expect_only_greta(tab, "08:18")
  expect note(tab) == ["Wake by 07:52. Cooked with tea by 07:57. Bedding by 08:17."]
}

test "a tray stays in the note too, though it's now due before the divide" {
  tab = open_night(basel_night(olten_recovery: 12), "07:35")
  report_delay_at(tab, "08:05", "15")
  expect_only_greta(tab, "08:18")
  expect note(tab) == ["Wake by 07:48. Cooked with tea by 07:53. Bedding by 08:13."]
}

test "a delay before the divide makes a knock hers, and once it's made it doesn't come back" {
  tab = open_night(basel_night(), "07:35")
  report_delay(tab, "10")
  expect next_errand(tab) == "Car 2, compartment 3 | 07:41 | Wake Walter"
  expect note(tab) == ["Cooked with tea by 07:52. Bedding by 08:12."]

  move_clock_to(tab, "07:45")
  finish_next_errand(tab)
  report_delay_at(tab, "08:05", "15")
  expect_only_greta(tab, "08:18")
  expect note(tab) == ["Cooked with tea by 07:57. Bedding by 08:17."]
}

test "a knock that she hasn't made stays hers after the divide, with its conflicts" {
  tab = open_night(basel_night(), "07:35")
  report_delay(tab, "10")
  report_delay_at(tab, "07:55", "4")
  expect next_errand(tab) == "Car 2, compartment 3 | 07:55 | Wake Walter"
  expect conflicts(tab) == [
    "Walter in 2/3 asked for 30 min before Olten, and may get only 19.",
    "Walter in 2/3 may not be woken before the train divides at Basel.",
  ]

  expect note(tab) == ["Cooked with tea by 07:50. Bedding by 08:10."]
}

test "a delay that puts the train back before the divide shares the jobs afresh" {
  tab = open_night(basel_night(), "07:35")
  report_delay_at(tab, "08:05", "30")
  tab.click("It hasn't left")
  expect next_errand(tab) == "Car 2, compartment 3 | 08:05 | Wake Walter"
  expect note(tab) == ["Cooked with tea by 08:12. Bedding by 08:32."]
}

fn correct_basel(tab: BrowserTab, arrival: Str) {
  tab.click("Timetable")
  tab.click("Change Basel")
  tab.type("Arrives", arrival)
  tab.click("Save")
  tab.click("Round")
}

test "a corrected timetable shares the jobs afresh only if the divide is then still ahead" {
  tab = open_night(basel_night(), "07:35")
  report_delay_at(tab, "07:55", "10")
  correct_basel(tab, "0742")
  expect_only_greta(tab, "08:13")

  correct_basel(tab, "0748")
  expect note(tab) == ["Bedding by 08:12."]
  move_clock_to(tab, "08:05")
  expect next_errand(tab) == "Car 2, compartment 3 | 08:05 | Wake Walter"
  expect tab.texts(css(".left-undone li > div")) == ["Tray for Walter 2/3 lower · Cooked with tea"]
  expect note(tab) == ["Bedding by 08:12."]
}

test "her own night forgets yesterday's divide when she gives it today's date" {
  set_time_limit(120s)
  var own = basel_night()
  own.report_delay(10, at("07:35"))
  own.report_delay(0, at("07:55"))
  tab = open_own_night_at_seven(own, evening: time.Date { year: 2027, month: 2, day: 27 })
  tab.click("Timetable")
  tab.click("Change details")
  tab.type("Leaves on the evening of", "2027-02-28")
  tab.click("Save")
  tab.click("Round")
  wait(42m)
  expect tab.has_text(css(".handover"), "The train has divided.")
  expect note(tab) == ["Wake by 07:45. Cooked with tea by 07:50. Bedding by 08:10."]
}

// The train may make up its 10 minutes before Basel, so Walter's knock is in the note. But it may
// also reach Basel at 07:50, and Olten at 08:17.
fn late_with_slack_before_basel() -> Night {
  var night = basel_night()
  night.put_stop(Stop { id: 1, name: "Basel", arrival: at("07:40"), recovery: 10 })
  night.report_delay(10, at("07:00"))
  night
}

test "a knock in the note is a conflict if her colleague may not be aboard in time for it" {
  tab = open_night(late_with_slack_before_basel(), "07:00")
  expect note(tab) == ["Wake by 07:45. Cooked with tea by 07:50. Bedding by 08:10."]
  expect conflicts(tab) == [
    "Walter in 2/3 asked for 30 min before Olten, and may get only 26 if your colleague can't knock until the train reaches Basel at 07:50.",
  ]
}

test "the list gives that shorter notice, and the conflict goes if she wakes him herself" {
  tab = open_night(late_with_slack_before_basel(), "07:40")
  tab.click("Berths")
  expect tab.texts(css(".passengers .danger")) == ["26 min"]
  tab.click("2/3 lower: Walter")
  tab.click("Already awake")
  tab.click("Save")
  expect tab.count(css(".conflicts, .passengers .danger")) == 0
}

// All six are due by 07:45, five minutes after the divide. They're entered out of order.
fn six_for_bern() -> Night {
  var night = basel_route()
  night.duty.has_relief = true
  for (compartment, lower, middle) in [(3, "Eli", "Fay"), (1, "Ada", "Bob"), (2, "Cas", "Dov")] {
    night.board(berth(:rear, compartment), booking(lower, bern, 30))
    night.board(berth(:rear, compartment, bunk: :middle), booking(middle, bern, 30))
  }

  night
}

test "the note lists sleepers in the order of their knocks, and the last may be short of notice" {
  set_time_limit(120s)
  tab = open_night(six_for_bern(), "03:00")
  expect conflicts(tab) == [
    "Eli in 2/3 asked for 30 min before Bern, and may get only 28 if your colleague can't knock until the train reaches Basel at 07:40, with others to wake first.",
    "Fay in 2/3 asked for 30 min before Bern, and may get only 27 if your colleague can't knock until the train reaches Basel at 07:40, with others to wake first.",
  ]

  expect tab.texts(css(".handover li")) == [
    "2/1 lower, Ada, for Bern Wake by 07:45. Bedding by 08:10.",
    "2/1 middle, Bob, for Bern Wake by 07:45. Bedding by 08:10.",
    "2/2 lower, Cas, for Bern Wake by 07:45. Bedding by 08:10.",
    "2/2 middle, Dov, for Bern Wake by 07:45. Bedding by 08:10.",
    "2/3 lower, Eli, for Bern Wake by 07:45. Bedding by 08:10.",
    "2/3 middle, Fay, for Bern Wake by 07:45. Bedding by 08:10.",
  ]

  tab.click("Berths")
  expect tab.texts(css(".passengers .danger")) == ["28 min", "27 min"]
  for who in ["2/1 lower: Ada", "2/1 middle: Bob"] {
    tab.click(who)
    tab.click("Already awake")
    tab.click("Save")
  }

  expect tab.count(css(".conflicts")) == 0
  tab.click("Round")
  expect tab.texts(css(".handover li")).map(line => line.cut(',').0)
    == ["2/2 lower", "2/2 middle", "2/3 lower", "2/3 middle", "2/1 lower", "2/1 middle"]
}

test "the note's knocks are timed from the divide as late as it is now, until it has divided" {
  var night = six_for_bern()
  night.report_delay(10, at("03:00"))
  for now in ["03:00", "07:50"] {
    tab = open_night(night, now)
    expect conflicts(tab).map(line => line.cut_text(" if your").0) == [
      "Bob in 2/1 asked for 30 min before Bern, and may get only 29",
      "Cas in 2/2 asked for 30 min before Bern, and may get only 27",
      "Dov in 2/2 asked for 30 min before Bern, and may get only 26",
      "Eli in 2/3 asked for 30 min before Bern, and may get only 24",
      "Fay in 2/3 asked for 30 min before Bern, and may get only 23",
    ]

    expect tab.count(css(".job")) == 0
    tab.close()
  }

  expect open_night(night, "07:51").count(css(".conflicts")) == 0
}

test "a time by the clock doesn't give way in the note, even to someone's notice" {
  var night = basel_route()
  night.duty.has_relief = true
  night.board(berth(:rear, 1), booking("Ada", bern, 34))
  night.board(berth(:rear, 2), booking("Bob", bern, 10, wake_at: "07:42"))
  night.board(berth(:rear, 3), booking("Cas", bern, 32))
  tab = open_night(night, "03:00")
  expect tab.texts(css(".handover li")) == [
    "2/1 lower, Ada, for Bern Wake by 07:41. Bedding by 08:10.",
    "2/2 lower, Bob, for Bern Wake by 07:42. Bedding by 08:10.",
    "2/3 lower, Cas, for Bern Wake by 07:43. Bedding by 08:10.",
  ]

  expect conflicts(tab) == [
    "Cas in 2/3 asked for 32 min before Bern, and may get only 30 if your colleague can't knock until the train reaches Basel at 07:40, with others to wake first.",
  ]
}
