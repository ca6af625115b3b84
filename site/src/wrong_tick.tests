// She enters or ticks something else, between setting out for a visit and tapping Done.
import test_tabs { BrowserTab, css, open_tab, wait }
import ./page_steps {
  finish_next_visit, jobs_and_calls, next_visit, open_night, question, report_delay, set_clock,
}
import ./rules/clock
import ./rules/helpers { Guest, at, berth, booking, first_errand, night_of }
import ./rules/night { Night }
import ./rules/passenger { Booking }
import ./rules/routes { aach, basel, basel_route, bern, mainz, zurich }

with test_tabs

// Ben's knock is at 06:24 and Zoe's at 06:29, until a delay puts his off.
fn ben_just_before_zoe() -> Night {
  var night = basel_route()
  night.board(berth(:front, 1), booking("Ben", basel, 70))
  night.board(berth(:front, 2), booking("Zoe", zurich, 30, wake_at: "06:35"))
  night
}

test "Done asks if the tap itself enters a delay that puts another knock first" {
  set_time_limit(120s)
  tab = open_night(ben_just_before_zoe(), "06:25")
  expect next_visit(tab) == "Car 1, compartment 1 | 06:25 | Wake Ben"
  tab.type("How late is the train now?", "30")
  finish_next_visit(tab)
  expect question(tab) == ["Is this what you did at 1/2?"]
  tab.click("Cancel")
  expect tab.texts(css(".lateness")) == ["30 min late"]
  expect next_visit(tab) == "Car 1, compartment 2 | 06:29 | Wake Zoe"
}

test "Done asks after a delay that put another knock first, and Cancel ticks nothing" {
  tab = open_night(ben_just_before_zoe(), "06:25")
  report_delay(tab, "30")
  expect tab.texts(css(".next .done")) == ["Done at 1/2"]
  finish_next_visit(tab)
  expect question(tab) == ["Is this what you did at 1/2?"]
  tab.click("Cancel")
  expect tab.texts(css(".headcount span"))[0] == "2 asleep"
}

test "with no delay, Done ticks each of those knocks without a question" {
  tab = open_night(ben_just_before_zoe(), "06:25")
  finish_next_visit(tab)
  expect next_visit(tab) == "Car 1, compartment 2 | 06:29 | Wake Zoe"
  set_clock(tab, "06:29")
  finish_next_visit(tab)
  expect tab.texts(css(".headcount span")) == ["0 asleep", "2 awake", "0 gone"]
}

test "once she has ticked the visit that she made, Done doesn't ask about the one in its place" {
  tab = open_night(ben_just_before_zoe(), "06:25")
  report_delay(tab, "30")
  tab.click("Done: 1/1 at 06:46")
  tab.click("Yes, it's done")
  wait(1s)
  finish_next_visit(tab)
  expect tab.texts(css(".headcount span"))[0] == "0 asleep"
}

test "Done asks in another tab too, and again if her answer is undone" {
  tab = open_night(ben_just_before_zoe(), "06:25")
  report_delay(tab, "30")
  other = open_tab("/")
  for _ in 0..2 {
    finish_next_visit(other)
    expect other.texts(css("dialog p")) == [
      "Wake Zoe. The round has changed, so this has taken the place of the visit that was next, at 1/1.",
    ]

    other.click("Yes, it's done")
    wait(1s)
    other.click("Undo")
  }
}

test "a visit that wasn't due yet is allowed for only until it would have been over" {
  (now, asked) = each(("06:21", 1), ("06:25", 1), ("06:26", 0))
  tab = open_night(ben_just_before_zoe(), "06:21")
  report_delay(tab, "30")
  set_clock(tab, now)
  finish_next_visit(tab)
  expect question(tab).size == asked
}

test "a visit that's undone at once can be ticked again without a question" {
  tab = open_night(ben_just_before_zoe(), "06:25")
  finish_next_visit(tab)
  tab.click("Undo")
  finish_next_visit(tab)
  expect next_visit(tab) == "Car 1, compartment 2 | 06:29 | Wake Zoe"
}

test "Done asks if she undoes the delay that had sent her to another door" {
  tab = open_night(ben_just_before_zoe(), "06:29")
  report_delay(tab, "30")
  expect next_visit(tab) == "Car 1, compartment 2 | 06:29 | Wake Zoe"
  tab.click("Undo")
  finish_next_visit(tab)
  expect question(tab) == ["Is this what you did at 1/1?"]
}

// Ben's knock is half an hour off, but without the delay Cy's is due.
test "Done asks if the tap changes a visit that was far off, by mouse or by touch" {
  set_time_limit(120s)
  var night = basel_route()
  night.board(berth(:front, 1), booking("Ben", basel, 30, wake_at: "05:40"))
  night.board(berth(:front, 2), booking("Cy", aach, 30))
  night.report_delay(60, at("05:00"))
  tab = open_night(night, "05:04", has_touch: true)
  tab.type("How late is the train now?", "0")
  if each(true, false) { tab.tap(css(".next .done")) } else { tab.click(css(".next .done")) }
  expect tab.texts(css(".lateness")) == ["On time"]
  expect question(tab) == ["Is this what you did at 1/2?"]
}

// With the delay gone, the train divided at 07:40, so Cy's tray is left undone.
test "Done asks after a delay that puts the divide well behind her, for the next 10 minutes" {
  var night = basel_route()
  night.board(berth(:rear, 4), booking("Cy", bern, 30, eats: true))
  night.tick(berth(:rear, 4), :knock, at("07:20"))
  night.board(berth(:front, 2), booking("Zoe", zurich, 30))
  night.report_delay(30, at("07:00"))
  tab = open_night(night, "08:00")
  expect next_visit(tab).starts_with("Car 2, compartment 4 | 08:00 | Tray for Cy")
  report_delay(tab, "0")
  (now, asked) = each(("08:00", 1), ("08:10", 1), ("08:11", 0))
  set_clock(tab, now)
  finish_next_visit(tab)
  expect question(tab).size == asked
}

// Al has left at Mainz, and his bed in 1/1 is still to be stripped.
fn after_al() -> Night {
  var night = basel_route()
  night.duty.strips_beds_later = true
  night.board(berth(:front, 1, bunk: :upper), booking("Al", mainz, 30))
  night.see_off(berth(:front, 1, bunk: :upper), at("03:40"))
  night
}

test "Done asks after a bed's tick, if a knock has taken a tray's place" {
  var night = after_al()
  night.board(berth(:front, 1), booking("Ann", basel, 30, eats: true))
  night.tick(berth(:front, 1), :knock, at("06:50"))
  night.board(berth(:front, 2), booking("Bo", basel, 25))
  tab = open_night(night, "07:08")
  expect next_visit(tab).ends_with("Tray for Ann")
  set_clock(tab, "07:12")
  expect next_visit(tab).ends_with("Wake Bo")
  tab.click("Done: Bedding from Al")
  finish_next_visit(tab)
  expect question(tab) == ["Is this what you did at 1/2?"]
  tab.click("Cancel")
  expect jobs_and_calls(tab) == ["Wake Bo", "Tray for Ann", "See off Ann", "See off Bo"]
  expect tab.count(css(".beds li")) == 2 and tab.count(css(".beds li"), showing: "Al") == 0
}

test "Done asks after a bed's tick, if a knock has taken a call's place" {
  var night = after_al()
  night.board(berth(:front, 1), booking("Ann", aach, 30))
  night.tick(berth(:front, 1), :knock, at("05:00"))
  night.board(berth(:front, 2), booking("Bo", basel, 30, wake_at: "05:47"))
  tab = open_night(night, "05:40")
  expect next_visit(tab) == "Call at Aach | 05:40"
  set_clock(tab, "05:43")
  expect next_visit(tab).ends_with("Wake Bo")
  tab.click("Done: Bedding from Al")
  finish_next_visit(tab)
  expect question(tab) == ["Is this what you did at 1/2?"]
  tab.click("Cancel")
  expect jobs_and_calls(tab) == ["Wake Bo", "See off Ann", "See off Bo"]
}

// Each of these changes puts Zoe's knock first, without touching the delay or a tick.
table Change     | screen: Str | opener: Str      | field: Str          | typed: Str {
  shorter_notice | "Berths"    | "1/1 lower: Ben" | "Minutes of notice" | "30"
  earlier_time   | "Berths"    | "1/2 lower: Zoe" | "Wake at"           | "06:26"
  later_stop     | "Timetable" | "Change Basel"   | "Arrives"           | "08:00"
}

test "Done asks after a form has put another knock first" {
  set_time_limit(120s)
  change = each(Change.all)
  tab = open_night(ben_just_before_zoe(), "06:25")
  tab.click(change.screen)
  tab.click(change.opener)
  tab.type(change.field, change.typed)
  tab.click("Save")
  tab.click("Round")
  finish_next_visit(tab)
  expect question(tab) == ["Is this what you did at 1/2?"]
}

type FewMinutes = Int where 0 <= it <= 8
type Late = Int where 0 <= it <= 60

type Meanwhile =
  | time_passes(FewMinutes)
  | enters_delay(Late)
  | ticks_bed
  | ticks_last_errand
  | puts_back
  | undoes
  | reloads

fn click_if_there(tab: BrowserTab, target: Str) {
  if tab.count(target) == 1 and not tab.is_disabled(target) { tab.click(target) }
}

fn next_lines(tab: BrowserTab) -> List<Text> { tab.texts(css(".next .what, .next .who")) }

// She goes by what the page shows, and the test knows nothing of how Done decides.
test "whatever she does meanwhile, Done asks before it ticks a job that she didn't set out for" (
  guests: List<Guest>,
  errands_made: FewMinutes,
  sets_out_late: FewMinutes,
  meanwhile: List<Meanwhile>,
) {
  set_time_limit(240s)
  var night = night_of(guests, :front), now = at("22:00")
  night.duty.strips_beds_later = true
  for index, place in night.passengers.keys() {
    night.amend(place, place, Booking { ..night.passengers[place].booking, name: "Guest {index}" })
  }

  for _ in 0..errands_made {
    errand = first_errand(night, now) else return
    now = errand.end()
    errand.tick_off(edit night, now)
  }

  now = (first_errand(night, now) else return).start() + sets_out_late
  tab = open_night(night, clock.show(now))
  if tab.texts(css(".when")) != ["Go now"] { return }
  (set_out_for, set_out_at) = (next_lines(tab), now)
  for event in meanwhile[..min(meanwhile.size, 5)] {
    match event {
      :time_passes(minutes) => {
        now += minutes
        set_clock(tab, clock.show(now))
      }
      :enters_delay(minutes) => report_delay(tab, "{minutes}")
      :ticks_bed => click_if_there(tab, css(".beds li:first-child button"))
      :ticks_last_errand => {
        last = ".agenda .visit:not(:has(~ .visit))"
        if tab.texts(css("{last} .what, {last} .who")).all(line => not set_out_for.has(line)) {
          click_if_there(tab, css("{last} .tick"))
        }
      }
      :puts_back => {
        click_if_there(tab, css(".done-list:not([open]) summary"))
        click_if_there(tab, css(".done-list li:first-child button"))
      }
      :undoes => click_if_there(tab, "Undo")
      :reloads => tab.reload()
    }

    wait(1s)
    for answer in ["Yes, it's done", "It hasn't left"] { click_if_there(tab, answer) }
    wait(1s)
  }

  // The train divides at 07:30, and she can't be kept in the car that has gone for long after it.
  is_forgotten = now > max(at("07:30"), set_out_at) + 10
    and set_out_for.any(line => tab.count(css(".left-undone li"), showing: line) > 0)
  if is_forgotten or next_lines(tab).all(line => set_out_for.has(line)) { return }
  owed = jobs_and_calls(tab)
  finish_next_visit(tab)
  expect question(tab).size == 1 and jobs_and_calls(tab) == owed
}
