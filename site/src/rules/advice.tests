import ./clock { TimetableMinute }
import ./helpers { Guest, at, booking, night_of }
import ./routes { aach, chur_route }

test "a berth is offered until the car is full" {
  var night = chur_route()
  for _ in 0..36 {
    night.board(free_berth(night, :rear) else panic("none was offered"), booking("Guest", aach, 30))
  }

  expect free_berth(night, :rear) is none
}

type Morning = Int where 0 <= it <= 240

test "the shorter rest that's offered clears every conflict" (
  guests: List<Guest>,
  her_car: Car,
  lie_in: Morning,
) {
  set_time_limit(120s)
  var night = night_of(guests, her_car)
  night.duty.rests_until = at("05:00") + lie_in
  if shorter_rest(night, at("22:00")) is some(minute) {
    night.duty.rests_until = TimetableMinute.of(minute)
  }

  expect round.plan(night, at("22:00")).conflicts.is_empty()
}
