// The questions that Done and Seen off ask before they tick anything.
import test_tabs { BrowserTab, css, open_tab, wait }
import ../page_steps {
  finish_next_errand, jobs_and_calls, jobs_in_round, leavers, next_errand, open_night, question,
  question_with_detail, report_delay, set_clock, small_night,
}
import ../rules/helpers { Guest, at, berth, booking, first_errand, night_of, steps_of }
import ../rules/night { Margin, Night }
import ../rules/passenger { Booking, Bunk }
import ../rules/round
import ../rules/routes {
  aach, al_seen_off, ann_and_cy, ann_for_aach, ann_ready_to_leave, basel, basel_route,
  ben_in_the_other_car, bern, chur_route, zurich,
}
import ../rules/timetable { Car }

with test_tabs

// The visit isn't due for a while.

test "a visit that's far off is only ticked after a question" {
  tab = open_night(small_night(), "05:09")
  tab.click("Done: 1/3 at 08:24")
  expect tab.is_visible("Have you already been to 1/3?")
  tab.click("Cancel")
  expect tab.count(css(".agenda .what"), showing: "Wake Di") == 1
  tab.click("Done: 1/3 at 08:24")
  tab.click("Yes, it's done")
  expect tab.count(css(".agenda .what"), showing: "Wake Di") == 0
}

test "a visit that's 11 minutes off is asked about, and one that's 10 minutes off isn't" {
  tab = open_night(ben_just_before_zoe(), "06:13")
  expect next_errand(tab) == "Car 1, compartment 1 | 06:24 | Wake Ben"
  finish_next_errand(tab)
  expect question(tab) == ["Have you already been to 1/1?"]
  tab.click("Cancel")
  set_clock(tab, "06:14")
  finish_next_errand(tab)
  expect question(tab) == [] and not jobs_in_round(tab).has("Wake Ben")
}

// Someone in the call may not have left.

test "a sleeper is only seen off if she agrees, and Put back restores all that was owed" {
  tab = open_night(ann_for_aach(eats: true), "05:42")
  owed = css(".what, .who, .conflicts li, .pantry h2")
  before = tab.texts(owed)
  expect before == [
    "Ann in 1/1 asked for 30 min before Aach, and may get none.",
    "Wake Ann",
    "See off Ann",
    "Tray for Ann",
    "Bedding from Ann",
    "1 tray to prepare",
  ]

  tab.click("Seen off: Ann")
  expect question_with_detail(tab)
    == "Have they really left at Aach? This sees off Ann. Ann hasn't been woken."
  tab.click("Cancel")
  expect tab.texts(owed) == before and tab.is_disabled("Undo")

  tab.click("Seen off: Ann")
  tab.click("Yes, it's done")
  expect tab.texts(owed) == ["Bedding from Ann"]
  tab.click("Done so far (1)")
  expect tab.texts(css(".done-list li div")) == ["Ann Seen off at 05:42"]
  tab.click("Put back: See off Ann")
  expect tab.texts(owed) == before
}

test "by either button, she's asked until the stop's earliest time, and not after it" {
  (button, now) = (each("Seen off: Ann", "Done: Aach at 05:40"), each("05:20", "05:39", "05:40"))
  tab = open_night(ann_ready_to_leave(), now)
  tab.click(button)
  if now != "05:40" {
    expect question_with_detail(tab)
      == "Have they really left at Aach? This sees off Ann. The train won't be there before 05:40."
    expect leavers(tab) == ["Ann"]
    tab.click("Yes, it's done")
  }

  expect tab.is_visible("The round is done")
}

test "Done asks if any in the call is asleep, but someone who's awake is seen off at once" {
  var night = ann_and_cy()
  night.untick(berth(:rear, 5), :knock)
  tab = open_night(night, "05:41")
  tab.click("Done: Aach at 05:44")
  expect question_with_detail(tab)
    == "Have they really left at Aach? This sees off Ann and Cy. Cy hasn't been woken."
  tab.click("Cancel")
  tab.click("Seen off: Ann")
  expect leavers(tab) == ["Cy"]
}

test "a question about a passenger sees nobody off if another tab has changed the night" {
  tab = open_night(ann_and_cy(), "05:35")
  tab.click("Seen off: Ann")
  report_delay(open_tab("/"), "20")
  tab.click("Yes, it's done")
  expect leavers(tab) == ["Ann", "Cy"]
}

// Time has run short, and put another errand first.

// She collects three lots of bedding at 1/1 from 05:42 to 05:48, and then wakes Bo in 1/2.
fn bedding_and_then_bo() -> Night {
  var night = chur_route()
  for bunk in Bunk.all {
    night.board(berth(:front, 1, bunk: bunk), booking("Ann", aach, 30))
    night.tick(berth(:front, 1, bunk: bunk), :knock, at("05:25"))
  }

  night.board(berth(:front, 2), booking("Bo", bern, 15))
  night
}

test "a knock that goes ahead while she's at another door isn't ticked in that visit's place" {
  at_start = open_night(bedding_and_then_bo(), "05:42")
  expect at_start.texts(css(".next h2, .when")) == ["Go now", "Car 1, compartment 1"]
  at_start.close()

  tab = open_night(bedding_and_then_bo(), "05:48")
  tab.click(css(".next .done"))
  wait(1s)
  expect next_errand(tab) == "Car 1, compartment 2 | 05:48 | Wake Bo"
  expect tab.texts(css("dialog h2, dialog p")) == [
    "Is this what you did at 1/2?",
    "Wake Bo. Time ran short, so this has taken the place of the visit that was next, at 1/1.",
  ]

  // The visit that she did make is in the list, and neither it nor the knock after it is doubted.
  tab.click("Cancel")
  tab.click("Done: 1/1 at 05:50")
  wait(1s)
  finish_next_errand(tab)
  expect next_errand(tab) == "Car 1, compartment 2 | 05:57 | Bedding from Bo"
}

test "a knock that went ahead is ticked once she says that she made it" {
  tab = open_night(bedding_and_then_bo(), "05:48")
  tab.click(css(".next .done"))
  tab.click("Yes, it's done")
  expect tab.texts(css(".headcount span"))[0] == "0 asleep"
}

// Ben's knock is next until 05:38, follows the call from 05:39, and goes first again at 05:45.
test "a knock that goes ahead while she's at the train's door isn't ticked in the call's place" {
  var night = ann_ready_to_leave()
  night.board(berth(:front, 3), booking("Ben", basel, 111))
  tab = open_night(night, "05:44")
  expect next_errand(tab) == "Call at Aach | 05:44"
  set_clock(tab, "05:45")
  finish_next_errand(tab)
  expect question_with_detail(tab)
    == "Is this what you did at 1/3? Wake Ben. Time ran short, so this has taken the place of the call that was next, at Aach."
}

test "a call that goes ahead while she's at a door isn't ticked in that visit's place" {
  var night = ann_ready_to_leave()
  night.board(berth(:front, 3), booking("Ben", basel, 111))
  tab = open_night(night, "05:38")
  expect next_errand(tab) == "Car 1, compartment 3 | 05:38 | Wake Ben"
  set_clock(tab, "05:40")
  expect next_errand(tab) == "Call at Aach | 05:40"
  finish_next_errand(tab)
  expect question_with_detail(tab)
    == "Is this what you did at Aach? See off Ann. Time ran short, so this has taken the place of the visit that was next, at 1/3."
}

// The divide has put another errand first.

test "Done asks just after the divide, when she may be back from a visit that's now left undone" {
  var night = ben_in_the_other_car()
  night.amend(berth(:front, 2), berth(:front, 2), booking("Zoe", zurich, 50))
  tab = open_night(night, "07:50")
  tab.click(css(".next button"))
  expect tab.texts(css("dialog h2, dialog p")) == [
    "Is this what you did at 1/2?",
    "Wake Zoe. The train has divided, so this has taken the place of the visit that was next, at 2/4.",
  ]

  tab.close()
  later = open_night(night, "07:51")
  later.click(css(".next button"))
  expect jobs_in_round(later) == ["Bedding from Zoe"]
}

// With the delay gone, the train divided at 07:40, so Cy's tray is left undone.
test "Done asks after a delay that puts the divide well behind her, for the next 10 minutes" {
  var night = basel_route()
  night.board(berth(:rear, 4), booking("Cy", bern, 30, eats: true))
  night.tick(berth(:rear, 4), :knock, at("07:20"))
  night.board(berth(:front, 2), booking("Zoe", zurich, 30))
  night.report_delay(30, at("07:00"))
  tab = open_night(night, "08:00")
  expect next_errand(tab).starts_with("Car 2, compartment 4 | 08:00 | Tray for Cy")
  report_delay(tab, "0")
  (now, asked) = each(("08:00", 1), ("08:10", 1), ("08:11", 0))
  set_clock(tab, now)
  finish_next_errand(tab)
  expect question(tab).size == asked
}

// Something that she has entered, ticked or undone has put another errand first.

// Ben's knock is at 06:24 and Zoe's at 06:29, until a delay puts his off.
fn ben_just_before_zoe() -> Night {
  var night = basel_route()
  night.board(berth(:front, 1), booking("Ben", basel, 70))
  night.board(berth(:front, 2), booking("Zoe", zurich, 30, wake_at: "06:35"))
  night
}

test "Done asks if the tap itself enters a delay that puts another knock first" {
  set_time_limit(120s)
  tab = open_night(ben_just_before_zoe(), "06:25")
  expect next_errand(tab) == "Car 1, compartment 1 | 06:25 | Wake Ben"
  tab.type("How late is the train now?", "30")
  finish_next_errand(tab)
  expect question(tab) == ["Is this what you did at 1/2?"]
  tab.click("Cancel")
  expect tab.texts(css(".lateness")) == ["30 min late"]
  expect next_errand(tab) == "Car 1, compartment 2 | 06:29 | Wake Zoe"
}

test "Done asks after a delay that put another knock first, and Cancel ticks nothing" {
  tab = open_night(ben_just_before_zoe(), "06:25")
  report_delay(tab, "30")
  expect tab.texts(css(".next .done")) == ["Done at 1/2"]
  finish_next_errand(tab)
  expect question(tab) == ["Is this what you did at 1/2?"]
  tab.click("Cancel")
  expect tab.texts(css(".headcount span"))[0] == "2 asleep"
}

test "with no delay, Done ticks each of those knocks without a question" {
  tab = open_night(ben_just_before_zoe(), "06:25")
  finish_next_errand(tab)
  expect next_errand(tab) == "Car 1, compartment 2 | 06:29 | Wake Zoe"
  set_clock(tab, "06:29")
  finish_next_errand(tab)
  expect tab.texts(css(".headcount span")) == ["0 asleep", "2 awake", "0 gone"]
}

test "once she has ticked the visit that she made, Done doesn't ask about the one in its place" {
  tab = open_night(ben_just_before_zoe(), "06:25")
  report_delay(tab, "30")
  tab.click("Done: 1/1 at 06:46")
  tab.click("Yes, it's done")
  wait(1s)
  finish_next_errand(tab)
  expect tab.texts(css(".headcount span"))[0] == "0 asleep"
}

test "Done asks in another tab too, and again if her answer is undone" {
  tab = open_night(ben_just_before_zoe(), "06:25")
  report_delay(tab, "30")
  other = open_tab("/")
  for _ in 0..2 {
    finish_next_errand(other)
    expect other.texts(css("dialog p")) == [
      "Wake Zoe. The round has changed, so this has taken the place of the visit that was next, at 1/1.",
    ]

    other.click("Yes, it's done")
    wait(1s)
    other.click("Undo")
  }
}

test "she may have set out for a visit that was 10 minutes off, but not for one that was 11" {
  entered_at = each("06:14", "06:13")
  tab = open_night(ben_just_before_zoe(), entered_at)
  report_delay(tab, "30")
  set_clock(tab, "06:20")
  finish_next_errand(tab)
  if entered_at == "06:14" {
    expect question(tab) == ["Is this what you did at 1/2?"]
  } else {
    expect question(tab) == []
    expect jobs_in_round(tab).filter(job => job.starts_with("Wake")) == ["Wake Ben"]
  }
}

test "a visit that wasn't due yet is allowed for only until it would have been over" {
  (now, asked) = each(("06:21", 1), ("06:25", 1), ("06:26", 0))
  tab = open_night(ben_just_before_zoe(), "06:21")
  report_delay(tab, "30")
  set_clock(tab, now)
  finish_next_errand(tab)
  expect question(tab).size == asked
}

test "a visit that's undone at once can be ticked again without a question" {
  tab = open_night(ben_just_before_zoe(), "06:25")
  finish_next_errand(tab)
  tab.click("Undo")
  finish_next_errand(tab)
  expect next_errand(tab) == "Car 1, compartment 2 | 06:29 | Wake Zoe"
}

test "Done asks if she undoes the delay that had sent her to another door" {
  tab = open_night(ben_just_before_zoe(), "06:29")
  report_delay(tab, "30")
  expect next_errand(tab) == "Car 1, compartment 2 | 06:29 | Wake Zoe"
  tab.click("Undo")
  finish_next_errand(tab)
  expect question(tab) == ["Is this what you did at 1/1?"]
}

// Ben's knock is half an hour off, but without the delay Cy's is due.
test "Done asks if the tap changes a visit that was far off, by mouse or by touch" {
  set_time_limit(120s)
  var night = basel_route()
  night.board(berth(:front, 1), booking("Ben", basel, 30, wake_at: "05:40"))
  night.board(berth(:front, 2), booking("Cy", aach, 30))
  night.report_delay(60, at("05:00"))
  tab = open_night(night, "05:04", has_touch: true)
  tab.type("How late is the train now?", "0")
  if each(true, false) { tab.tap(css(".next .done")) } else { tab.click(css(".next .done")) }
  expect tab.texts(css(".lateness")) == ["On time"]
  expect question(tab) == ["Is this what you did at 1/2?"]
}

test "Done asks after a bed's tick, if a knock has taken a tray's place" {
  var night = al_seen_off()
  night.board(berth(:front, 1), booking("Ann", basel, 30, eats: true))
  night.tick(berth(:front, 1), :knock, at("06:50"))
  night.board(berth(:front, 2), booking("Bo", basel, 25))
  tab = open_night(night, "07:08")
  expect next_errand(tab).ends_with("Tray for Ann")
  set_clock(tab, "07:12")
  expect next_errand(tab).ends_with("Wake Bo")
  tab.click("Done: Bedding from Al")
  finish_next_errand(tab)
  expect question(tab) == ["Is this what you did at 1/2?"]
  tab.click("Cancel")
  expect jobs_and_calls(tab) == ["Wake Bo", "Tray for Ann", "See off Ann", "See off Bo"]
  expect tab.count(css(".beds li")) == 2 and tab.count(css(".beds li"), showing: "Al") == 0
}

test "Done asks after a bed's tick, if a knock has taken a call's place" {
  var night = al_seen_off()
  night.board(berth(:front, 1), booking("Ann", aach, 30))
  night.tick(berth(:front, 1), :knock, at("05:00"))
  night.board(berth(:front, 2), booking("Bo", basel, 30, wake_at: "05:47"))
  tab = open_night(night, "05:40")
  expect next_errand(tab) == "Call at Aach | 05:40"
  set_clock(tab, "05:43")
  expect next_errand(tab).ends_with("Wake Bo")
  tab.click("Done: Bedding from Al")
  finish_next_errand(tab)
  expect question(tab) == ["Is this what you did at 1/2?"]
  tab.click("Cancel")
  expect jobs_and_calls(tab) == ["Wake Bo", "See off Ann", "See off Bo"]
}

// Each of these changes puts Zoe's knock first, without touching the delay or a tick.
table Change     | screen: Str | opener: Str      | field: Str          | typed: Str {
  shorter_notice | "Berths"    | "1/1 lower: Ben" | "Minutes of notice" | "30"
  earlier_time   | "Berths"    | "1/2 lower: Zoe" | "Wake at"           | "06:26"
  later_stop     | "Timetable" | "Change Basel"   | "Arrives"           | "08:00"
}

test "Done asks after a form has put another knock first" {
  set_time_limit(120s)
  change = each(Change.all)
  tab = open_night(ben_just_before_zoe(), "06:25")
  tab.click(change.screen)
  tab.click(change.opener)
  tab.type(change.field, change.typed)
  tab.click("Save")
  tab.click("Round")
  finish_next_errand(tab)
  expect question(tab) == ["Is this what you did at 1/2?"]
}

// Any of those, on generated nights.

type Hold = Int where 0 <= it <= 30

// She may set out late for a visit, and may be kept at its door.
data Pace { sets_out_late: Hold, kept: Hold }

test "a tap on Done never ticks a job that wasn't in the visit that she set out for" (
  guests: List<Guest>,
  her_car: Car,
  margin: Margin,
  paces: List<Pace>,
) {
  set_time_limit(240s)
  var night = night_of(guests, her_car), now = at("22:00")
  night.duty.margin = margin
  for pace in paces {
    now = (first_errand(night, now) else break).start() + pace.sets_out_late
    made = first_errand(night, now) else {
      expect not round.plan(night, now).left_undone.is_empty()
      return
    }

    now = made.end() + pace.kept

    // The train divides at 07:30, and she can't be kept in the car that has gone for long after it.
    left_undone = round.plan(night, now).left_undone
    if steps_of(made).any(step => left_undone.has(step.job)) { now = min(now, at("07:40")) }

    // The page is opened at a time of day, which has to be in this night.
    if now > at("17:59") { return }
    shown = first_errand(night, now) else {
      expect steps_of(made).all(step => left_undone.has(step.job))
      return
    }

    is_other_call = shown is :call(call) and not (made is :call(it) and it.stop == call.stop)
    if is_other_call
        or steps_of(shown).any(step => steps_of(made).all(other => other.job != step.job)) {
      tab = open_night(night, clock.show(now))
      owed = tab.count(css(".job, .leaver"))
      tab.click(css(".next .done"))
      expect tab.count(css(".job, .leaver")) == owed
      return
    }

    made.tick_off(edit night, now)
  }
}

type FewMinutes = Int where 0 <= it <= 8
type Late = Int where 0 <= it <= 60

type Meanwhile =
  | time_passes(FewMinutes)
  | enters_delay(Late)
  | ticks_bed
  | ticks_last_errand
  | puts_back
  | undoes
  | reloads

fn click_if_there(tab: BrowserTab, target: Str) {
  if tab.count(target) == 1 and not tab.is_disabled(target) { tab.click(target) }
}

fn next_lines(tab: BrowserTab) -> List<Text> { tab.texts(css(".next .what, .next .who")) }

// She goes by what the page shows, and the test knows nothing of how Done decides.
test "whatever she does meanwhile, Done asks before it ticks a job that she didn't set out for" (
  guests: List<Guest>,
  errands_made: FewMinutes,
  sets_out_late: FewMinutes,
  meanwhile: List<Meanwhile>,
) {
  set_time_limit(240s)
  var night = night_of(guests, :front), now = at("22:00")
  night.duty.strips_beds_later = true
  for index, place in night.passengers.keys() {
    night.amend(place, place, Booking { ..night.passengers[place].booking, name: "Guest {index}" })
  }

  for _ in 0..errands_made {
    errand = first_errand(night, now) else return
    now = errand.end()
    errand.tick_off(edit night, now)
  }

  now = (first_errand(night, now) else return).start() + sets_out_late
  tab = open_night(night, clock.show(now))
  if tab.texts(css(".when")) != ["Go now"] { return }
  (set_out_for, set_out_at) = (next_lines(tab), now)
  for event in meanwhile[..min(meanwhile.size, 5)] {
    match event {
      :time_passes(minutes) => {
        now += minutes
        set_clock(tab, clock.show(now))
      }
      :enters_delay(minutes) => report_delay(tab, "{minutes}")
      :ticks_bed => click_if_there(tab, css(".beds li:first-child button"))
      :ticks_last_errand => {
        last = ".agenda .visit:not(:has(~ .visit))"
        if tab.texts(css("{last} .what, {last} .who")).all(line => not set_out_for.has(line)) {
          click_if_there(tab, css("{last} .tick"))
        }
      }
      :puts_back => {
        click_if_there(tab, css(".done-list:not([open]) summary"))
        click_if_there(tab, css(".done-list li:first-child button"))
      }
      :undoes => click_if_there(tab, "Undo")
      :reloads => tab.reload()
    }

    wait(1s)
    for answer in ["Yes, it's done", "It hasn't left"] { click_if_there(tab, answer) }
    wait(1s)
  }

  // The train divides at 07:30, and she can't be kept in the car that has gone for long after it.
  is_forgotten = now > max(at("07:30"), set_out_at) + 10
    and set_out_for.any(line => tab.count(css(".left-undone li"), showing: line) > 0)
  if is_forgotten or next_lines(tab).all(line => set_out_for.has(line)) { return }
  owed = jobs_and_calls(tab)
  finish_next_errand(tab)
  expect question(tab).size == 1 and jobs_and_calls(tab) == owed
}
