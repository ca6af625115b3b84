import test_tabs { css }
import ../page_steps {
  conflicts, finish_next_errand, next_errand, open_night, report_delay, set_clock, small_night,
}
import ../rules/helpers { at, berth, booking }
import ../rules/night { Night }
import ../rules/passenger { berths_in }
import ../rules/routes { aach, basel_route, bern, chur_route, enge }

with test_tabs

test "a rest that's too long shows in the evening, with the time to get up" {
  var night = small_night()
  night.duty.rests_until = at("05:20")
  tab = open_night(night, "21:00")
  expect conflicts(tab) == ["Cy in 2/5 asked for 45 min before Aach, and may get only 39."]
  expect tab.texts(css(".next .badge")) == ["6 min late"]
  tab.click("End my rest at 05:09")
  expect tab.count(css(".conflicts")) == 0
  expect next_errand(tab) == "Car 2, compartment 5 | 05:09 | Wake Cy"
}

test "a delay that shrinks shows at once who's short of time" {
  var night = small_night()
  night.report_delay(60, at("04:00"))
  tab = open_night(night, "05:59")
  finish_next_errand(tab)
  expect tab.count(css(".conflicts")) == 0
  report_delay(tab, "20")
  expect tab.texts(css(".conflicts h2, .conflicts li")) == [
    "2 conflicts",
    "Ann in 1/1 asked for 30 min before Aach, and may get only 10.",
    "Cy in 2/5 is awake, but of the 45 min before Aach may have had only 11.",
  ]

  expect tab.count(css(".conflicts button")) == 0
}

test "someone in the wrong car can be given a berth in an empty compartment" {
  var night = chur_route()
  night.duty.her_car = :rear
  night.board(berth(:rear, 1), booking("Ann", aach, 30))
  night.board(berth(:front, 7), booking("Eve", enge, 30))
  night.report_delay(20, at("22:00"))
  tab = open_night(night, "22:00")
  expect tab.texts(css(".wrong-car p")) == [
    "Eve in 1/7 is in the wrong car for Enge. Move them to car 2 before the train divides at Chur, as early as 07:35.",
  ]

  expect tab.texts(css("[data-chore=move]")) == ["Move Eve lower · to car 2, for Enge"]
  expect tab.texts(css("[data-chore=knock]"))[1] == "Wake Eve lower · to change cars for Enge"
  tab.click("Move them to 2/2 lower")
  expect tab.count(css(".wrong-car, [data-chore=move]")) == 0
  expect tab.texts(css(".visit")).has("08:56 2/2 Wake Eve lower · 35 min before Enge, asked for 30")
}

test "with no berth free, the prompt stays until they've been walked through" {
  var night = chur_route()
  for place in berths_in(:rear) {
    night.board(place, booking("Guest", aach, 30))
    night.tick(place, :knock, at("05:00"))
    night.tick(place, :bedding, at("05:30"))
    night.see_off(place, at("06:01"))
  }

  night.board(berth(:front, 7), booking("Eve", enge, 30))
  tab = open_night(night, "07:28")
  expect tab.count(css(".wrong-car")) == 1 and tab.count(css(".wrong-car button")) == 0
  expect conflicts(tab) == [
    "Eve in 1/7 asked for 30 min before the train divides at Chur, and may get only 1.",
    "Eve in 1/7 may not be moved before the train divides at Chur.",
  ]
  finish_next_errand(tab)
  finish_next_errand(tab)
  expect tab.count(css(".notice")) == 0
  expect tab.is_visible("The round is done")
}

test "a double tap moves one passenger, and not the next as well" {
  var night = chur_route()
  night.board(berth(:front, 7), booking("Eve", enge, 30))
  night.board(berth(:front, 8), booking("Fay", enge, 30))
  tab = open_night(night, "22:00")
  tab.double_click(css(".wrong-car:first-child button"))
  expect tab.texts(css(".wrong-car b")) == ["Fay in 1/8 is in the wrong car for Enge."]
}

test "a shorter rest isn't offered once the rest is over" {
  var night = small_night()
  night.duty.rests_until = at("05:00")
  tab = open_night(night, "05:20")
  expect tab.count(css(".conflicts li")) == 1 and tab.count(css(".conflicts button")) == 0
}

// Tom is in the wrong car, and her rest ends eight minutes before the train divides.
fn tom_after_a_long_rest() -> Night {
  var night = basel_route()
  night.duty.rests_until = at("07:32")
  night.board(berth(:front, 6), booking("Tom", bern, 30))
  night
}

test "someone in the wrong car who'd have no time to dress is a conflict, until her rest is cut" {
  set_time_limit(120s)
  tab = open_night(tom_after_a_long_rest(), "03:00")
  expect next_errand(tab).starts_with("Car 1, compartment 6 | 07:32 | Wake Tom")
  expect conflicts(tab)
    == ["Tom in 1/6 asked for 30 min before the train divides at Basel, and may get only 7."]
  tab.click("Berths")
  expect tab.texts(css(".passengers .danger")) == ["7 min"]
  tab.click("End my rest at 07:04")
  expect tab.count(css(".conflicts, .passengers .danger")) == 0
}

test "if she wakes him that late, it's a conflict until she has moved him" {
  tab = open_night(tom_after_a_long_rest(), "07:33")
  finish_next_errand(tab)
  expect conflicts(tab) == [
    "Tom in 1/6 is awake, but of the 30 min before the train divides at Basel may have had only 7.",
  ]

  expect tab.texts(css(".next .what")) == ["Bedding from Tom", "Move Tom"]
  finish_next_errand(tab)
  expect tab.count(css(".conflicts")) == 0
}

test "once the train has divided, no berth is offered, and she's told that it has" {
  var night = basel_route()
  night.duty.has_relief = true
  night.board(berth(:front, 6), booking("Tom", bern, 30))
  tab = open_night(night, "07:00")
  for now in ["07:00", "07:40"] {
    set_clock(tab, now)
    expect tab.texts(css(".wrong-car button")) == ["Move them to 2/1 lower"]
  }

  for now in ["07:41", "07:45"] {
    set_clock(tab, now)
    expect tab.texts(css(".wrong-car"))
      == ["Tom in 1/6 is in the wrong car for Bern. The train has divided at Basel."]
    expect tab.texts(css(".conflicts h2")) == ["3 conflicts"]
  }
}
