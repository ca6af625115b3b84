// What the attendant could do about a conflict, or about someone in the wrong car.
import ./clock { Minute }
import ./jobs
import ./night { Night }
import ./passenger { Berth, berths_in }
import ./round
import ./timetable { Car }

pub fn in_wrong_car(night: Night) -> List<Berth> {
  claim every berth, passenger in night.passengers {
    result.has(berth) == (night.is_in_wrong_car(berth, passenger) and not passenger.is_seen_off())
  }

  var berths = List<Berth>()
  for berth, passenger in night.passengers {
    if jobs.is_owed(night, berth, passenger, :move) { berths.push(berth) }
  }

  berths
}

// The free berth that disturbs the fewest people, which is in an empty compartment if there's one.
fn free_berth(night: Night, car: Car) -> Berth? {
  claim if result is some(berth) { berth.door.car == car and not night.passengers.has(berth) }

  berths_in(car)
    .filter(berth => not night.passengers.has(berth))
    .min_by(berth => night.passengers.count((other, _) => other.door == berth.door))
}

// A berth in the right car for someone who's in the wrong one.
pub fn berth_to_offer(night: Night, berth: Berth, now: Minute) -> Berth? {
  // They can still walk to it, and it takes them to their stop.
  claim if result is some(offered) {
    night.timetable.divide() is some(divide)
      and now <= divide.arrival + night.delay.minutes
      and not night.passengers.has(offered)
      and night.passengers.get(berth) is some(passenger)
      and night.stop_of(passenger).only_car == offered.door.car
  }

  right_car = try night.stop_of(try night.passengers.get(berth)).only_car
  if right_car == berth.door.car or night.has_divided(now) { return none }
  free_berth(night, right_car)
}

// When she'd have to be up, if it's her rest that's in the way of the round.
pub fn shorter_rest(night: Night, now: Minute) -> Minute? {
  rests_until = try night.duty.rests_until
  var without_rest = night
  without_rest.duty.rests_until = none
  needed_at = try round.plan(without_rest, now).errands().first()?.start()
  if needed_at < rests_until { needed_at } else { none }
}
