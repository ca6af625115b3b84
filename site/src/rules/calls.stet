// The stops at which she has to be at her car's door, to see people off.
import ./clock { Minute }
import ./night { Night }
import ./passenger { Berth, Chore, Door, Passenger }
import ./timetable { Car, Stop }

const minutes_at_door = 3

// She's at the door of `car`, for the passengers in `berths`.
pub data Call { stop: Stop, car: Car, berths: List<Berth>, earliest: Minute, start: Minute }

pub fn Call.end(self) -> Minute {
  claim result == @start + 3

  @start + minutes_at_door
}

pub fn Call.minutes_from(self, door: Door) -> Int {
  if door.car == @car { 1 } else { 2 }
}

pub fn is_in_a_call(night: Night, passenger: Passenger) -> Bool {
  night.her_car_reaches(night.stop_of(passenger)) and not passenger.is_seen_off()
}

// Each call is over before the next begins.
pub spec fn are_in_turn(calls: [Call]) -> Bool {
  every later in 0..calls.size {
    every at in 0..later { calls[at].start + 3 <= calls[later].start }
  }
}

// Whether these are the same calls, apart from their times.
pub spec fn are_retimed(calls: [Call], before: [Call]) -> Bool {
  calls.size == before.size and every at in 0..calls.size {
    calls[at].stop == before[at].stop
      and calls[at].car == before[at].car
      and calls[at].berths == before[at].berths
      and calls[at].earliest == before[at].earliest
  }
}

// When this call starts if no job holds it up.
pub spec fn on_time(calls: [Call], at: Int, from: Minute) -> Int {
  max(calls[at].earliest, if at == 0 { from } else { calls[at - 1].start + 3 })
}

// Everyone for a stop that her car reaches has been seen off, or else is in exactly one call.
pub spec fn leave_nobody_out(night: Night, calls: [Call]) -> Bool {
  (every berth, passenger in night.passengers {
    not is_expected_at_door(night, passenger)
      or any at in 0..calls.size { calls[at].berths.has(berth) }
  })
    and (every at in 0..calls.size { is_well_made(night, calls[at]) })
    and every later in 0..calls.size {
      every at in 0..later { calls[at].stop.id != calls[later].stop.id }
    }
}

spec fn is_expected_at_door(night: Night, passenger: Passenger) -> Bool {
  only_car = night.stop_of(passenger).only_car
  (only_car is none or only_car == night.duty.her_car) and passenger.service.seen_off_at is none
}

// A call is at her car's door. It lists someone, nobody twice, and only people for its own stop.
spec fn is_well_made(night: Night, call: Call) -> Bool {
  call.car == night.duty.her_car
    and call.earliest == night.timetable.earliest(call.stop, night.delay)
    and call.berths.size > 0
    and every berth in call.berths {
      call.berths.count(it => it == berth) == 1 and is_still_to_see_off_at(night, berth, call.stop)
    }
}

spec fn is_still_to_see_off_at(night: Night, berth: Berth, stop: Stop) -> Bool {
  passenger = night.passengers.get(berth) else return false
  night.stop_of(passenger) == stop and is_expected_at_door(night, passenger)
}

pub proof fn retiming_leaves_nobody_out(night: Night, calls: [Call], before: [Call]) {
  require are_retimed(calls, before), leave_nobody_out(night, before)
  claim leave_nobody_out(night, calls)
}

// The calls that are left, each at its stop's earliest time or as soon after as the others allow.
pub fn calls_left(night: Night, from: Minute) -> List<Call> {
  claim leave_nobody_out(night, result)
  claim are_in_turn(result)
  claim every at in 0..result.size { result[at].start == on_time(result, at, from) }

  wanted = stops_with_calls(night).map(stop => call_at(night, stop))
  prove leave_nobody_out(night, wanted)
  calls = in_turn(wanted, from)
  proof retiming_leaves_nobody_out(night, calls, wanted)
  calls
}

fn in_turn(wanted: [Call], from: Minute) -> List<Call> {
  claim are_retimed(result, wanted) and are_in_turn(result)
  claim every at in 0..result.size { result[at].start == on_time(result, at, from) }

  var calls = List<Call>()
  for call in wanted { calls.push(call.after(calls, from)) }

  calls
}

// This call, as soon as it can be made after those.
pub fn Call.after(self, calls: [Call], from: Minute) -> Call {
  Call { ..self, start: max(@earliest, calls.last()?.end() else from) }
}

fn stops_with_calls(night: Night) -> List<Stop> {
  claim every _, passenger in night.passengers {
    not is_expected_at_door(night, passenger) or result.has(night.stop_of(passenger))
  }

  claim every stop in result {
    any berth, _ in night.passengers { is_still_to_see_off_at(night, berth, stop) }
  }

  claim every later in 0..result.size {
    every at in 0..later { result[at].id != result[later].id }
  }

  var stops = List<Stop>()
  for berth, passenger in night.passengers {
    invariant every stop in stops { night.timetable.stop(stop.id) == stop }
    invariant every stop in stops {
      any other, _ in night.passengers { is_still_to_see_off_at(night, other, stop) }
    }

    invariant every later in 0..stops.size {
      every at in 0..later { stops[at].id != stops[later].id }
    }

    stop = night.stop_of(passenger)
    if is_in_a_call(night, passenger) and not stops.has(stop) {
      prove is_still_to_see_off_at(night, berth, stop)
      stops.push(stop)
    }
  }

  stops.sorted_by(stop => (night.earliest(stop), stop.arrival, stop.id))
}

fn call_at(night: Night, stop: Stop) -> Call {
  earliest = night.earliest(stop)
  Call {
    stop,
    car: night.duty.her_car,
    berths: still_to_see_off_at(night, stop),
    earliest,
    start: earliest,
  }
}

fn still_to_see_off_at(night: Night, stop: Stop) -> List<Berth> {
  claim every berth: Berth {
    result.has(berth) == is_still_to_see_off_at(night, berth, stop)
  }

  claim every berth in result { result.count(it => it == berth) == 1 }

  var berths = List<Berth>()
  for berth, passenger in night.passengers {
    invariant every other: Berth {
      berths.count(it => it == other)
        == if not _rest.has(other) and is_still_to_see_off_at(night, other, stop) { 1 } else { 0 }
    }

    if night.stop_of(passenger) == stop and is_in_a_call(night, passenger) { berths.push(berth) }
  }

  berths.sorted_by(berth => berth.place())
}

// Whether the passengers in these berths have been seen off since `before`, and no other record has
// been made or lost.
spec fn are_seen_off(berths: [Berth], before: Night, after: Night, now: Minute) -> Bool {
  every berth: Berth {
    spec was = before.seen_off_at(berth)
    spec is_ticked = berths.has(berth) and before.passengers.has(berth)
    after.seen_off_at(berth) == (if is_ticked { some(was else now) } else { was })
      and after.passengers.get(berth)?.booking == before.passengers.get(berth)?.booking
      and every chore: Chore { after.done_at(berth, chore) == before.done_at(berth, chore) }
  }
}

pub fn Call.tick_off(self, edit night: Night, now: Minute) {
  claim are_seen_off(@berths, old night, night, now)

  for at, berth in @berths {
    invariant are_seen_off(@berths[..at], old night, night, now)

    night.see_off(berth, now)
  }
}
