import ./helpers { aach, at, berth, booking, chur, davos, empty_night, enge }

test "a berth takes one passenger, who needs a stop that's in the timetable" {
  var night = empty_night()
  night.board(berth(:front, 1), booking("Ann", aach, 30))
  night.board(berth(:front, 2), booking("Bo", aach, 30))
  expect night.board(berth(:front, 1), booking("Cy", aach, 30)) fails :berth_taken
  expect night.board(berth(:front, 3), booking("Cy", 99, 30)) fails :no_such_stop
  expect night.amend(berth(:front, 2), berth(:front, 1), booking("Bo", aach, 30)) fails :berth_taken
}

test "a stop stays in the timetable while someone is going there" {
  var night = empty_night()
  night.board(berth(:front, 1), booking("Ann", aach, 30))
  expect night.remove_stop(aach) fails Refusal.stop_in_use
  night.remove_passenger(berth(:front, 1))
  night.remove_stop(aach)
  expect night.timetable.stops.size == 4
}

test "a second tick keeps the time of the first" {
  var night = empty_night()
  here = berth(:front, 1)
  night.board(here, booking("Ann", aach, 30))
  night.tick(here, :knock, at("05:20"))
  night.tick(here, :knock, at("05:50"))
  expect night.passengers[here].service.woken_at == at("05:20")
  night.untick(here, :knock)
  expect night.passengers[here].service.woken_at is none
}

test "the wrong car is the one that turns off before the stop" {
  for (stop, is_wrong) in [(chur, false), (davos, false), (enge, true)] {
    var night = empty_night()
    here = berth(:front, 1)
    night.board(here, booking("Ann", stop, 30))
    expect night.is_in_wrong_car(here, night.passengers[here]) == is_wrong
  }
}

test "someone who was moved and then changes their stop has to be moved back" {
  var night = empty_night()
  here = berth(:front, 1)
  night.board(here, booking("Ann", enge, 30))
  for _ in 0..2 {
    night.tick(here, :move, at("07:00"))
    expect not night.is_in_wrong_car(here, night.passengers[here])
  }

  night.amend(here, here, booking("Ann", davos, 30))
  expect night.is_in_wrong_car(here, night.passengers[here])
  night.tick(here, :move, at("07:10"))
  expect not night.is_in_wrong_car(here, night.passengers[here])
}

test "a saved night reads back, unless a passenger's stop is missing" {
  var night = empty_night()
  night.board(berth(:rear, 12, bunk: :upper), booking("Ann", enge, 30, eats: true))
  night.report_delay(25, at("02:00"))
  saved = json.encode(night)
  expect json.try_decode<Night>(saved) == night
  expect json.try_decode<Night>(saved.replace(`"stop_id":5`, `"stop_id":6`)) is none
}

test "someone who was walked through, and is then given a berth there, is in the right car" {
  var night = empty_night()
  (old_berth, new_berth) = (berth(:front, 1), berth(:rear, 1))
  night.board(old_berth, booking("Ann", enge, 30))
  night.tick(old_berth, :move, at("07:00"))
  night.amend(old_berth, new_berth, booking("Ann", enge, 30))
  expect not night.is_in_wrong_car(new_berth, night.passengers[new_berth])
}
