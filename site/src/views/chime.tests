import test_tabs { BrowserTab, css, wait }
import ../page_steps { finish_next_errand, open_night, open_own_night_at_seven, small_night }
import ../rules/helpers { at, berth, booking }
import ../rules/night { Night }
import ../rules/passenger { Chore }
import ../rules/routes { aach, basel, basel_route, bern, zurich }
import ../rules/timetable { Stop }

with test_tabs

fn is_ringing(tab: BrowserTab) -> Bool { tab.count(css(".ringing")) == 1 }

test "the chime rings when a visit falls due, and each minute until it's done" {
  tab = open_night(small_night(), "05:00")
  tab.click("Chime")
  wait(61s)
  expect not is_ringing(tab)
  tab.click("Next visit")
  expect is_ringing(tab)
  wait(30s)
  expect not is_ringing(tab)
  wait(31s)
  expect is_ringing(tab)
  finish_next_errand(tab)
  wait(59s)
  expect not is_ringing(tab)
}

test "it's silent once it's turned off" {
  tab = open_night(small_night(), "05:09")
  tab.click("Chime")
  expect is_ringing(tab)
  tab.click("Chime")
  wait(61s)
  expect not is_ringing(tab)
}

fn zoe_asleep() -> Night {
  var night = basel_route()
  night.board(berth(:front, 2), booking("Zoe", zurich, 30))
  night
}

fn warnings(tab: BrowserTab) -> List<Text> { tab.texts(css(".silent")) }

test "the Round screen says when the chime won't ring for her own night" {
  set_time_limit(120s)
  tab = open_own_night_at_seven(zoe_asleep())
  tab.click("Chime")
  expect warnings(tab) == []
  tab.reload()
  expect warnings(tab) == ["The chime is off, so it won't ring for your visits."]
  expect tab.count(css(".conflicts")) == 0
  tab.click("Chime")
  expect warnings(tab) == []
  tab.click("Practice")
  expect warnings(tab)
    == ["The chime won't ring for your own night while the practice night is showing."]
}

type Own =
  | no_night
  | nobody_aboard
  | visit_due
  | call_due
  | all_done
  | only_the_note
  | only_left_undone

fn dividing_at(arrival: Str) -> Night {
  var night = basel_route()
  night.put_stop(Stop { id: basel, name: "Basel", arrival: at(arrival) })
  night
}

fn own_night(kind: Own) -> Night? {
  var night = dividing_at("06:40")
  here = berth(:rear, 1)
  if kind == :no_night { return none }
  if kind == :nobody_aboard { return night }
  night.duty.has_relief = kind == :only_the_note
  night.board(here, booking("Ann", if kind == :only_the_note { bern } else { aach }, 30))
  if kind is :call_due | :all_done | :only_left_undone { night.tick(here, :knock, at("05:00")) }
  if kind is :call_due | :all_done { night.tick(here, :bedding, at("05:30")) }
  if kind is :all_done | :only_left_undone { night.see_off(here, at("05:41")) }
  night
}

// No visit of the practice night is due, so any ringing is for her own.
test "a visit of hers that's due either rings or has a warning, and nothing else has one" {
  set_time_limit(240s)
  (kind, shows_own) = (each(Own.all), each(true, false))
  tab = open_own_night_at_seven(own_night(kind), shows_own: shows_own)
  visits_due = if kind is :visit_due | :call_due { 1 } else { 0 }
  expect warnings(tab).size == visits_due
  tab.click("Chime")
  wait(61s)
  expect warnings(tab).size + tab.count(css(".ringing")) == visits_due
}

test "while she practices, her own night goes by the device's clock" {
  var night = dividing_at("07:01")
  night.board(berth(:rear, 1), booking("Ann", basel, 30))
  night.tick(berth(:rear, 1), :knock, at("06:25"))
  night.see_off(berth(:rear, 1), at("07:00"))
  tab = open_own_night_at_seven(night, shows_own: false)
  expect warnings(tab)
    == ["The chime is off, and won't ring for your own night while the practice night is showing."]
  wait(121s)
  expect warnings(tab) == []
}

test "a call that's all that's left of her own night rings at its time" {
  set_time_limit(120s)
  var night = dividing_at("06:40")
  night.duty.strips_beds_later = true
  night.put_stop(Stop { id: zurich, name: "Zürich", arrival: at("07:02"), only_car: :front })
  here = berth(:rear, 4)
  night.board(here, booking("Mo", zurich, 30))
  for chore in [Chore.knock, :bedding, :move] { night.tick(here, chore, at("06:00")) }

  // Ann's bed is ready, but isn't a reason to ring.
  night.board(berth(:front, 1), booking("Ann", aach, 30))
  night.see_off(berth(:front, 1), at("05:41"))
  tab = open_own_night_at_seven(night)
  expect warnings(tab) == ["The chime is off, so it won't ring for your visits."]
  tab.click("Chime")
  wait(61s)
  expect not is_ringing(tab)
  wait(59s)
  expect is_ringing(tab)
}
