import ./helpers { at, berth, booking }
import ./round
import ./routes { aach, chur, chur_route, davos, enge }

fn conflicts_at(night: Night, now: Str) -> List<Conflict> { round.plan(night, at(now)).conflicts }

test "a rest that's too long is a conflict on the evening before" {
  var night = chur_route()
  night.board(berth(:front, 1), booking("Ann", aach, 30))
  night.duty.rests_until = at("05:29")
  expect conflicts_at(night, "21:00") == []
  night.duty.rests_until = at("05:30")
  expect conflicts_at(night, "21:00") == [:short_notice(berth(:front, 1), 29)]
}

test "a delay that shrinks can leave someone who's awake short of time, until their stop" {
  var night = chur_route()
  here = berth(:front, 1)
  night.board(here, booking("Ann", aach, 30))
  night.report_delay(60, at("03:00"))
  night.tick(here, :knock, at("06:15"))
  expect conflicts_at(night, "06:16") == []
  night.report_delay(40, at("06:16"))
  expect conflicts_at(night, "06:40") == [:woken_late(here, 15)]
  expect conflicts_at(night, "06:41") == []
}

test "a move or a knock that the divide may cut off is a conflict" {
  var night = chur_route()
  night.board(berth(:front, 1), booking("Ann", enge, 30))
  night.tick(berth(:front, 1), :knock, at("07:00"))
  night.board(berth(:front, 2), booking("Bo", davos, 30))
  expect conflicts_at(night, "07:26") == []
  expect conflicts_at(night, "07:27") == [:after_divide(berth(:front, 1), :move)]

  night.remove_passenger(berth(:front, 1))
  night.board(berth(:rear, 1), booking("Cy", enge, 30))
  expect conflicts_at(night, "07:30") == [:after_divide(berth(:rear, 1), :knock)]
}

test "a knock in the other car is cut off only once it would end after the divide" {
  var night = chur_route()
  night.board(berth(:rear, 1), booking("Ann", enge, 30))
  expect conflicts_at(night, "07:29") == []
  expect conflicts_at(night, "07:30") == [:after_divide(berth(:rear, 1), :knock)]

  // Someone who leaves at the divide is short of notice instead.
  night.amend(berth(:rear, 1), berth(:rear, 1), booking("Ann", chur, 30))
  expect conflicts_at(night, "07:30") == [:short_notice(berth(:rear, 1), -1)]
}

test "someone who was woken late is no conflict once they're seen off" {
  var night = chur_route()
  here = berth(:front, 1)
  night.board(here, booking("Ann", aach, 30))
  night.tick(here, :knock, at("05:50"))
  expect conflicts_at(night, "06:00") == [:woken_late(here, 10)]
  night.see_off(here, at("06:00"))
  expect conflicts_at(night, "06:00") == []
}
