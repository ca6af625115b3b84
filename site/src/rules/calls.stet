// The stops at which she has to be at her car's door, to see people off.
import ./clock { Minute }
import ./night { Night }
import ./passenger { Berth, Chore, Door, Passenger }
import ./timetable { Car, Stop }

const minutes_at_door = 3

// She's at the door of `car`, for the passengers in `berths`.
pub data Call { stop: Stop, car: Car, berths: List<Berth>, start: Minute }

pub fn Call.end(self) -> Minute {
  claim result == @start + 3

  @start + minutes_at_door
}

pub fn Call.minutes_from(self, door: Door) -> Int {
  if door.car == @car { 1 } else { 2 }
}

pub fn is_in_a_call(night: Night, passenger: Passenger) -> Bool {
  night.her_car_reaches(night.stop_of(passenger)) and not passenger.is_seen_off()
}

// Each call is over before the next begins.
pub spec fn are_in_turn(calls: [Call]) -> Bool {
  every later in 0..calls.size {
    every at in 0..later { calls[at].start + 3 <= calls[later].start }
  }
}

// Whether these are the same calls, apart from their times.
pub spec fn are_retimed(calls: [Call], before: [Call]) -> Bool {
  calls.size == before.size and every at in 0..calls.size {
    calls[at].stop == before[at].stop
      and calls[at].car == before[at].car
      and calls[at].berths == before[at].berths
  }
}

// When this call can start, if it's wanted at that minute and no job holds it up.
pub spec fn turn_of(calls: [Call], at: Int, wanted: Int) -> Int {
  if at == 0 { wanted } else { max(wanted, calls[at - 1].start + 3) }
}

// The calls that are left, each at its stop's earliest time or as soon after as the others allow.
pub fn calls_left(night: Night, from: Minute) -> List<Call> {
  var calls = List<Call>()
  for stop in stops_with_calls(night).sorted_by(it => (night.earliest(it), it.arrival, it.id)) {
    start = max(night.earliest(stop), calls.last()?.end() else from)
    calls.push(Call { stop, car: night.duty.her_car, berths: leaving_at(night, stop), start })
  }

  calls
}

fn stops_with_calls(night: Night) -> List<Stop> {
  var stops = List<Stop>()
  for _, passenger in night.passengers {
    stop = night.stop_of(passenger)
    if is_in_a_call(night, passenger) and not stops.has(stop) { stops.push(stop) }
  }

  stops
}

fn leaving_at(night: Night, stop: Stop) -> List<Berth> {
  var berths = List<Berth>()
  for berth, passenger in night.passengers {
    if passenger.booking.stop_id == stop.id and not passenger.is_seen_off() { berths.push(berth) }
  }

  berths.sorted_by(berth => berth.place())
}

// Whether the passengers in these berths have been seen off since `before`, and no other record has
// been made or lost.
spec fn are_seen_off(berths: [Berth], before: Night, after: Night, now: Minute) -> Bool {
  every berth: Berth {
    spec was = before.seen_off_at(berth)
    spec is_ticked = berths.has(berth) and before.passengers.has(berth)
    after.seen_off_at(berth) == (if is_ticked { some(was else now) } else { was })
      and after.passengers.get(berth)?.booking == before.passengers.get(berth)?.booking
      and every chore: Chore { after.done_at(berth, chore) == before.done_at(berth, chore) }
  }
}

pub fn Call.tick_off(self, edit night: Night, now: Minute) {
  claim are_seen_off(@berths, old night, night, now)

  for at, berth in @berths {
    invariant are_seen_off(@berths[..at], old night, night, now)

    night.see_off(berth, now)
  }
}
