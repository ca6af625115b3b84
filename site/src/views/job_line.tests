import test_tabs { css }
import ../page_steps { finish_next_errand, open_night }
import ../rules/helpers { at, berth, booking }
import ../rules/routes { aach, chur_route, davos, enge }
import ../rules/timetable { Car }

with test_tabs

test "a tray that's left until after the move says which car its passenger is in" {
  var night = chur_route()
  night.board(berth(:rear, 1), booking("Ann", davos, 30, eats: true))
  night.tick(berth(:rear, 1), :knock, at("07:23"))
  tab = open_night(night, "07:23")
  expect tab.texts(css(".next .what")) == ["Move Ann"]
  finish_next_errand(tab)
  expect tab.texts(css(".job small")) == ["now in car 1 · Cooked with tea", "lower · for Davos"]
}

test "whatever is owed after a move is listed where the passenger is, but bedding at the berth" {
  (car, stop) = (each(Car.all), each(aach, davos, enge))
  here = berth(car, 1)
  var night = chur_route()
  night.board(here, booking("Ann", if car == :front { enge } else { davos }, 30, eats: true))
  night.tick(here, :move, at("04:00"))
  night.amend(here, here, booking("Ann", stop, 30, eats: true))
  tab = open_night(night, "04:00")
  elsewhere = if car == :front { "now in car 2 ·" } else { "now in car 1 ·" }
  expect tab.count(css(".job")) >= 3
  expect tab.texts(css(".job:not([data-chore=bedding]) small")).all(it => it.starts_with(elsewhere))
  expect tab.texts(css("[data-chore=bedding] small")).all(it => it.starts_with("lower ·"))
}
