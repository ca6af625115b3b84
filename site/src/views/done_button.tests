import test_tabs { css, wait }
import ../page_steps { finish_next_visit, next_visit, open_night }
import ../rules/helpers { Guest, at, berth, booking, first_errand, night_of }
import ../rules/night { Margin, Night }
import ../rules/passenger { Bunk }
import ../rules/round
import ../rules/routes { aach, bern, chur_route }
import ../rules/timetable { Car }

with test_tabs

// She collects three lots of bedding at 1/1 from 05:42 to 05:48, and then wakes Bo in 1/2.
fn bedding_and_then_bo() -> Night {
  var night = chur_route()
  for bunk in Bunk.all {
    night.board(berth(:front, 1, bunk: bunk), booking("Ann", aach, 30))
    night.tick(berth(:front, 1, bunk: bunk), :knock, at("05:25"))
  }

  night.board(berth(:front, 2), booking("Bo", bern, 15))
  night
}

test "a knock that goes ahead while she's at another door isn't ticked in that visit's place" {
  at_start = open_night(bedding_and_then_bo(), "05:42")
  expect at_start.texts(css(".next h2, .when")) == ["Go now", "Car 1, compartment 1"]
  at_start.close()

  tab = open_night(bedding_and_then_bo(), "05:48")
  tab.click(css(".next .done"))
  wait(1s)
  expect next_visit(tab) == "Car 1, compartment 2 | 05:48 | Wake Bo"
  expect tab.texts(css("dialog h2, dialog p")) == [
    "Is this what you did at 1/2?",
    "Wake Bo. Time ran short, so this has taken the place of the visit that was next, at 1/1.",
  ]

  // The visit that she did make is in the list, and neither it nor the knock after it is doubted.
  tab.click("Cancel")
  tab.click("Done: 1/1 at 05:50")
  wait(1s)
  finish_next_visit(tab)
  expect next_visit(tab) == "Car 1, compartment 2 | 05:57 | Bedding from Bo"
}

test "a knock that went ahead is ticked once she says that she made it" {
  tab = open_night(bedding_and_then_bo(), "05:48")
  tab.click(css(".next .done"))
  tab.click("Yes, it's done")
  expect tab.texts(css(".headcount span"))[0] == "0 asleep"
}

type Hold = Int where 0 <= it <= 30

// She may set out late for a visit, and may be kept at its door.
data Pace { sets_out_late: Hold, kept: Hold }

test "a tap on Done never ticks a job that wasn't in the visit that she set out for" (
  guests: List<Guest>,
  her_car: Car,
  margin: Margin,
  paces: List<Pace>,
) {
  set_time_limit(240s)
  var night = night_of(guests, her_car), now = at("22:00")
  night.duty.margin = margin
  for pace in paces {
    now = (first_errand(night, now) else break).start() + pace.sets_out_late
    made = first_errand(night, now) else {
      expect not round.plan(night, now).left_undone.is_empty()
      return
    }

    now = made.end() + pace.kept

    // The train divides at 07:30, and she can't be kept in the car that has gone for long after it.
    left_undone = round.plan(night, now).left_undone
    if made.steps().any(step => left_undone.has(step.job)) { now = min(now, at("07:40")) }

    // The page is opened at a time of day, which has to be in this night.
    if now > at("17:59") { return }
    shown = first_errand(night, now) else {
      expect made.steps().all(step => left_undone.has(step.job))
      return
    }

    is_other_call = shown is :call(call) and not (made is :call(it) and it.stop == call.stop)
    if is_other_call
        or shown.steps().any(step => made.steps().all(other => other.job != step.job)) {
      tab = open_night(night, clock.show(now))
      owed = tab.count(css(".job, .leaver"))
      tab.click(css(".next .done"))
      expect tab.count(css(".job, .leaver")) == owed
      return
    }

    made.tick_off(edit night, now)
  }
}
