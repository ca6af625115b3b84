// Passengers who ask to be woken at a time by the clock.
import test_tabs { BrowserTab, css, open_tab }
import ./page_steps { finish_next_errand, next_errand, note, open_night, report_delay, set_clock }
import ./rules/clock
import ./rules/helpers { at, berth, booking }
import ./rules/night { Night }
import ./rules/passenger { berths_in }
import ./rules/routes { aach, basel, basel_route, bern, zurich }

with test_tabs

// Zoe is in 1/2, for Zürich.
fn zoe_aboard(wake_at: Str? = none, eats: Bool = false) -> Night {
  var night = basel_route()
  night.board(berth(:front, 2), booking("Zoe", zurich, 30, eats: eats, wake_at: wake_at))
  night
}

// Changes one field of a passenger's form, and goes back to the round.
fn change(tab: BrowserTab, passenger: Str, field: Str, typed: Str) {
  tab.click("Berths")
  tab.click(passenger)
  tab.type(field, typed)
  tab.click("Save")
  tab.click("Round")
}

// Each visit and call of a round that has no conflict, with the time at which it starts.
fn timeline(tab: BrowserTab) -> Text {
  expect tab.count(css(".conflicts")) == 0
  tab.texts(css(".next time, .visit time, .what, .who, .job .badge")).join(", ")
}

fn knock_lines(tab: BrowserTab) -> List<Text> { tab.texts(css("[data-chore=knock] small")) }

test "a time moves the knock and nothing else, and is still there after a reload" {
  tab = open_night(zoe_aboard(eats: true), "03:00")
  afterward = "08:33, Bedding from Zoe, 08:45, See off Zoe"
  expect timeline(tab) == "08:07, Wake Zoe, Tray for Zoe, {afterward}"
  change(tab, "1/2 lower: Zoe", "Wake at", "06:30")
  for _ in 0..2 {
    expect timeline(tab) == "06:24, Wake Zoe, 08:13, Tray for Zoe, {afterward}"
    expect knock_lines(tab) == ["lower · 2 h 20 before Zürich, asked for 06:30"]
    tab.reload()
  }
}

test "a delay moves all but the knock, which follows it again once the time is cleared" {
  set_time_limit(120s)
  tab = open_night(zoe_aboard(wake_at: "06:30", eats: true), "03:00")
  report_delay(tab, "60")
  afterward = "09:03, Bedding from Zoe, 09:15, See off Zoe"
  expect timeline(tab) == "06:24, Wake Zoe, 08:43, Tray for Zoe, {afterward}"
  expect tab.texts(css(".lie-in")) == ["Nobody can safely sleep longer for it."]

  change(tab, "1/2 lower: Zoe", "Wake at", "")
  expect timeline(tab) == "08:37, Wake Zoe, Tray for Zoe, {afterward}"
  expect tab.texts(css(".lie-in")) == ["1 sleeper gets up to 30 min more in bed."]
  tab.click("Undo")
  expect next_errand(tab) == "Car 1, compartment 2 | 06:24 | Wake Zoe"
}

test "the delay panel counts nobody with a time, even one that a delay lets her wait for" {
  var night = zoe_aboard(wake_at: "08:40")
  night.board(berth(:front, 1), booking("Ann", aach, 30))
  tab = open_night(night, "03:00")
  report_delay(tab, "60")
  expect tab.texts(css(".lie-in")) == ["1 sleeper gets up to 44 min more in bed."]
  expect knock_lines(tab)[1] == "lower · 40 min before Zürich, asked for 08:40"
}

test "a knock with a time shares a visit" {
  var night = zoe_aboard(wake_at: "07:00")
  night.board(berth(:front, 2, bunk: :middle), booking("Ben", basel, 30))
  tab = open_night(night, "03:00")
  expect timeline(tab).starts_with("06:53, Wake Zoe, Wake Ben, 07:28,")
  expect knock_lines(tab) == [
    "lower · 1 h 51 before Zürich, asked for 07:00",
    "middle · 45 min before Basel, asked for 30",
  ]
}

test "a knock with a time is brought forward for a call" {
  var night = zoe_aboard(wake_at: "05:46")
  night.board(berth(:front, 1), booking("Ann", aach, 30))
  expect timeline(open_night(night, "03:00")).contains("05:38, Wake Zoe, 05:40, See off Ann")
}

test "a time that falls in her rest is marked as late, and is no conflict" {
  var night = zoe_aboard(wake_at: "06:00")
  night.duty.rests_until = at("06:30")
  expect timeline(open_night(night, "22:00")).starts_with("06:30, Wake Zoe, 31 min late, 08:33")
}

test "a time goes with its passenger, and neither changing nor clearing it brings a knock back" {
  set_time_limit(120s)
  tab = open_night(zoe_aboard(wake_at: "06:30"), "03:00")
  change(tab, "1/2 lower: Zoe", "Berth", "1/5 lower")
  expect next_errand(tab) == "Car 1, compartment 5 | 06:24 | Wake Zoe"
  set_clock(tab, "06:24")
  finish_next_errand(tab)
  set_clock(tab, "06:40")
  for typed in ["07:00", ""] {
    change(tab, "1/5 lower: Zoe", "Wake at", typed)
    expect timeline(tab) == "08:33, Bedding from Zoe, 08:45, See off Zoe"
  }
}

test "a time stays through a new stop, and the berth that's offered in the right car" {
  tab = open_night(zoe_aboard(wake_at: "06:30"), "03:00")
  change(tab, "1/2 lower: Zoe", "Leaves at", "Bern, 08:15 (car 2)")
  expect knock_lines(tab) == ["lower · to change cars for Bern, asked for 06:30"]
  tab.click("Move them to 2/1 lower")
  expect next_errand(tab) == "Car 2, compartment 1 | 06:24 | Wake Zoe"
}

test "a time that's saved while another tab ticks the knock doesn't bring it back" {
  tab = open_night(zoe_aboard(wake_at: "06:30"), "06:24")
  tab.click("Berths")
  tab.click("1/2 lower: Zoe")
  other = open_tab("/")
  finish_next_errand(other)
  tab.type("Wake at", "07:00")
  tab.click("Save")
  expect tab.count(css("dialog")) == 0 and knock_lines(other) == []
}

test "a time that's too late for the notice isn't waited for, and the line says so" {
  (asked, words) = each(
    ("08:15", "08:15"),
    ("08:16", "08:16, but has to be up by 08:15"),
    ("09:00", "09:00, but has to be up by 08:15"),
  )

  tab = open_night(zoe_aboard(wake_at: asked, eats: true), "03:00")
  expect timeline(tab).starts_with("08:07, Wake Zoe, Tray for Zoe, 08:33")
  expect knock_lines(tab) == ["lower · 37 min before Zürich, asked for {words}"]
}

test "the field is empty at first, refuses what isn't a time, and shows the one that's saved" {
  tab = open_night(basel_route(), "03:00")
  tab.click("Berths")
  tab.click("1/2 lower: free")
  expect tab.value("Wake at") == ""
  tab.type("Name", "Zoe")
  tab.type("Leaves at", "Zürich, 08:45 (car 1)")
  for typed in ["30", "24:00", "6:60", "half six"] {
    tab.type("Wake at", typed)
    tab.click("Save")
    expect tab.is_visible("Give a time to wake them at, such as 06:30, or leave it blank.")
  }

  tab.type("Wake at", "630")
  tab.click("Save")
  tab.click("1/2 lower: Zoe")
  expect tab.value("Wake at") == "06:30"
}

test "a knock with a time is hers or her colleague's, as its deadline and the divide fall" {
  set_time_limit(120s)
  var night = basel_route()
  night.duty.has_relief = true
  night.board(berth(:rear, 3), booking("Walter", bern, 20, wake_at: "07:30"))
  tab = open_night(night, "03:00")
  expect timeline(tab) == "07:24, Wake Walter" and note(tab) == ["Bedding by 08:10."]
  change(tab, "2/3 lower: Walter", "Wake at", "07:50")
  expect timeline(tab) == "" and note(tab) == ["Wake by 07:50. Bedding by 08:10."]
  report_delay(tab, "40")
  expect timeline(tab) == "07:44, Wake Walter" and note(tab) == ["Bedding by 08:22."]
}

test "after the divide, a delay leaves a knock with a time in the note" {
  var night = basel_route()
  night.duty.has_relief = true
  night.board(berth(:rear, 3), booking("Walter", bern, 20, wake_at: "07:42"))
  tab = open_night(night, "07:55")
  report_delay(tab, "10")
  expect timeline(tab) == "" and note(tab) == ["Wake by 07:42. Bedding by 08:16."]
}

test "a full train that asks for one time is woken by then, and fits a phone" {
  set_time_limit(120s)
  var night = basel_route()
  for place in berths_in(:front) + berths_in(:rear) {
    night.board(place, booking("W".repeat(50), basel, 30, eats: true, wake_at: "01:00"))
  }

  // There are 72 knocks and 24 minutes of walking, and the last ends with 5 minutes to spare.
  tab = open_night(night, "22:00")
  tab.resize(360, 740)
  expect timeline(tab).starts_with("23:19,") and tab.count(css(".job .badge")) == 0
  expect knock_lines(tab).count(line => line.ends_with("asked for 01:00")) == 72
  for screen in ["Round", "Berths"] {
    tab.click(screen)
    expect not tab.overflows_horizontally(css("html"))
  }
}

test "times that give way to someone's notice are marked as late, and all come before her call" {
  var night = basel_route()
  night.duty.rests_until = at("05:05")
  night.board(berth(:front, 1), booking("Ann", aach, 30))
  for compartment in 2..=7 {
    night.board(berth(:front, compartment), booking("Zoe", zurich, 30, wake_at: "05:00"))
  }

  late = List.filled_by(
    6,
    turn => "{clock.show(at("05:07") + 2 * turn)}, Wake Zoe, {8 + 2 * turn} min late",
  )
  expect timeline(open_night(night, "22:00"))
    .starts_with("05:05, Wake Ann, {late.join(", ")}, 05:28, Bedding from Ann, 05:40, See off Ann")
}
