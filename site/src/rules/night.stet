// All that the attendant has entered for one night, and the ways in which she can change it.
import json { Json }
import time
import ./clock { Minute, TimetableMinute }
import ./passenger { Berth, Booking, Chore, Passenger, Service }
import ./timetable { Car, Delay, Lateness, Name, Stop, Timetable, are_left_without, slack_to }
import ./watch { Watch }

pub type Margin = Int where 0 <= it <= 30, "Give 0 to 30 minutes."

// The train, and how the attendant means to work it.
pub data Duty is Json {
  train: Name,
  evening: time.Date,
  front_number: Name = "1",
  rear_number: Name = "2",
  // The car that she stays with if the train divides.
  her_car: Car = :front,
  // Whether a colleague takes over the other car at the divide.
  has_relief: Bool = false,
  // Nothing is planned before her rest is over.
  rests_until: TimetableMinute? = none,
  // Each visit is planned to end this long before it has to, since people are slow to answer.
  margin: Margin = 5,
  // Whether the beds that stay with her are stripped after people leave.
  strips_beds_later: Bool = false,
}

pub fn Duty.number_of(self, car: Car) -> Str {
  if car == :front { @front_number } else { @rear_number }
}

pub type Refusal =
  | berth_taken
  | berth_empty
  | no_such_stop
  | stop_in_use
  | changed_meanwhile
  | would_hand_over
  | would_take_back

// Passengers are kept by their berths, so no two can have the same one.
pub type Night {
  pub duty: Duty,
  pub readonly timetable: Timetable = Timetable.empty(),
  pub readonly passengers: Map<Berth, Passenger> = Map(),
  pub readonly delay: Delay = Delay {},
  // The delay that stood when the train divided, if she has entered another since.
  pub readonly delay_at_divide: Delay? = none,
  pub watch: Watch = Watch {},
}
  // Everyone is going to a stop that's in the timetable.
  claim every _, passenger in @passengers { @timetable.stop(passenger.booking.stop_id) is not none }
  // No other change, even one that's added later, drops a passenger or brings back a job that's
  // done.
  claim every method except [amend, remove_passenger, untick] {
    forgets_nothing(old @passengers, @passengers)
  }
  // Nor does any other see someone off, or put them back aboard.
  claim every method except [amend, remove_passenger, see_off, put_back_aboard] {
    are_seen_off_alike(old @passengers, @passengers)
  }

spec fn are_seen_off_alike(before: Map<Berth, Passenger>, after: Map<Berth, Passenger>) -> Bool {
  every berth, passenger in before {
    after.get(berth) is some(same) and same.is_seen_off() == passenger.is_seen_off()
  }
}

spec fn forgets_nothing(before: Map<Berth, Passenger>, after: Map<Berth, Passenger>) -> Bool {
  every berth, passenger in before {
    after.get(berth) is some(same) and same.booking == passenger.booking and every chore: Chore {
      chore == :move
        or passenger.service.done_at(chore) is none
        or same.service.done_at(chore) is not none
    }
  }
}

pub Night is Json

pub fn Night.new(duty: Duty) -> Night { Night { duty } }

// Another night on the same route, with nobody aboard yet.
pub fn Night.again(self, duty: Duty) -> Night {
  claim result.passengers.size == 0 and result.delay.minutes == 0 and result.timetable == @timetable

  Night { duty, timetable: @timetable, delay_at_divide: none, watch: Watch {} }
}

pub fn Night.stop_of(self, passenger: Passenger) -> Stop {
  claim result.id == passenger.booking.stop_id and @timetable.stops.has(result)

  @timetable.stop(passenger.booking.stop_id) else panic("a passenger's stop isn't in the timetable")
}

pub fn Night.earliest(self, stop: Stop) -> Minute { @timetable.earliest(stop, @delay) }

pub fn Night.her_car_reaches(self, stop: Stop) -> Bool {
  claim result == (stop.only_car is none or stop.only_car == @duty.her_car)

  stop.only_car != @duty.her_car.other()
}

pub fn Night.has_divided(self, now: Minute) -> Bool {
  claim result == (@timetable.divide() is some(divide) and now > divide.arrival + @delay.minutes)

  @timetable.divide() is some(divide) and now > divide.expected(@delay)
}

// Whether this delay would put a train that has divided back before its divide.
pub fn Night.would_undo_divide(self, minutes: Lateness, now: Minute) -> Bool {
  @has_divided(now) and @timetable.divide() is some(divide) and now <= divide.arrival + minutes
}

// The delay that decides which jobs are hers, and which go in her colleague's note.
pub fn Night.sharing_delay(self, now: Minute) -> Delay {
  if @has_divided(now) { @delay_at_divide else @delay } else { @delay }
}

// Whether the car that a passenger is in now will turn off before their stop.
pub fn Night.is_in_wrong_car(self, berth: Berth, passenger: Passenger) -> Bool {
  // Someone who has been moved should be away from their berth's car, and anyone else in it.
  claim result
    == (@stop_of(passenger).only_car is some(car)
      and (car == berth.door.car) == (passenger.service.moved_at is not none))

  sitting_in = if passenger.service.moved_at is none {
    berth.door.car
  } else {
    berth.door.car.other()
  }

  @stop_of(passenger).only_car == sitting_in.other()
}

pub fn Night.report_delay(edit self, minutes: Lateness, now: Minute) {
  claim @delay == Delay { minutes, reported_at: now }

  // A new delay forgets nothing that has been done.
  claim identical(self, Night { ..old self, delay: @delay, delay_at_divide: @delay_at_divide })

  @delay_at_divide = @sharing_delay(now)
  @delay = Delay { minutes, reported_at: now }
  @share_afresh_if_whole(now)
}

// If the train turns out not to have divided after all, who has each job is no longer settled.
pub fn Night.share_afresh_if_whole(edit self, now: Minute) {
  claim identical(self, Night { ..old self, delay_at_divide: @delay_at_divide })
  claim @delay_at_divide == if @has_divided(now) { old @delay_at_divide } else { none }

  if not @has_divided(now) { @delay_at_divide = none }
}

// Minutes are counted from the night's evening. If that's no longer `was`, this counts the delay
// and the ticks from the new one, so that each stays at the moment when she entered it.
pub fn Night.follow_date(edit self, was: time.Date) {
  spec shift = clock.recount(was, old @duty.evening)
  claim @duty == old @duty and @timetable == old @timetable
  claim @delay == Delay { minutes: old @delay.minutes, reported_at: old @delay.reported_at + shift }
  claim @delay_at_divide == (old @delay_at_divide).map(delay => delay.shifted(shift))
  claim every berth: Berth {
    @passengers.get(berth) == (old @passengers).get(berth)
      .map(it => Passenger { ..it, service: it.service.shifted(shift) })
  }

  minutes = clock.recount(was, @duty.evening)
  @delay = @delay.shifted(minutes)
  @delay_at_divide = @delay_at_divide.map(delay => delay.shifted(minutes))
  @watch = @watch.shifted(minutes)
  for _, edit passenger in @passengers { passenger.service = passenger.service.shifted(minutes) }
}

pub fn Night.set_timetable(edit self, take timetable: Timetable) {
  claim identical(self, Night {
    ..old self,
    timetable: if succeeds { old timetable } else { old @timetable },
  })

  if @passengers.any((_, passenger) => timetable.stop(passenger.booking.stop_id) is none) {
    fail Refusal.stop_in_use
  }

  @timetable = timetable
}

// Adds a stop, or replaces the one that has its id.
pub fn Night.put_stop(edit self, stop: Stop) {
  claim identical(self, Night { ..old self, timetable: @timetable })
  claim if succeeds {
    is_permutation(@timetable.stops, (old @timetable).stops.filter(it => it.id != stop.id) + [stop])
  }

  @set_timetable(Timetable(@timetable.stops.filter(other => other.id != stop.id) + [stop]))
}

pub fn Night.remove_stop(edit self, id: Int) {
  claim identical(self, Night { ..old self, timetable: @timetable })
  claim if succeeds { are_left_without(@timetable.stops, old @timetable, id) }
  claim if fails { identical(self, old self) }

  // The train can make up just as much as before, on the way to each stop that's left.
  claim every stop in @timetable.stops {
    slack_to(@timetable.stops, stop) == slack_to((old @timetable).stops, stop)
  }

  @set_timetable(@timetable.without(id))
}

// Whether nothing has changed since `before`, apart from who is in these berths and what has been
// done for them.
pub spec fn Night.differs_only_at(self, before: Night, berths: [Berth]) -> Bool {
  identical(self, Night { ..before, passengers: @passengers }) and every berth: Berth {
    berths.has(berth) or @passengers.get(berth) == before.passengers.get(berth)
  }
}

pub fn Night.board(edit self, berth: Berth, booking: Booking) {
  claim succeeds
    == (not (old @passengers).has(berth) and @timetable.stop(booking.stop_id) is not none)
  claim if fails { identical(self, old self) } else { @differs_only_at(old self, [berth]) }
  claim if succeeds { @passengers.get(berth) == Passenger { booking } }
  claim every other, passenger in old @passengers { @passengers.get(other) == passenger }

  if @passengers.has(berth) { fail Refusal.berth_taken }
  if @timetable.stop(booking.stop_id) is none { fail Refusal.no_such_stop }
  @passengers[berth] = Passenger { booking }
}

// Changes a passenger's booking, and their berth too if `to` isn't `from`.
pub fn Night.amend(edit self, from: Berth, to: Berth, booking: Booking) {
  spec is_free = to == from or not (old @passengers).has(to)
  claim succeeds
    == ((old @passengers).has(from) and is_free and @timetable.stop(booking.stop_id) is not none)
  claim if fails { identical(self, old self) } else { @differs_only_at(old self, [from, to]) }

  // Nobody is left behind in the old berth, to be knocked for a second time.
  claim if succeeds and to != from { not @passengers.has(from) }

  // Whatever has been done for them still has been, wherever they go. But someone who's given a
  // berth in another car is in that car.
  claim if succeeds {
    spec service = (old @passengers)[from].service
    spec moved_at = if to.door.car == from.door.car { service.moved_at } else { none }
    @passengers.get(to) == Passenger { booking, service: Service { ..service, moved_at } }
  }

  var service = @passengers.get(from)?.service else fail Refusal.berth_empty
  if to != from and @passengers.has(to) { fail Refusal.berth_taken }
  if @timetable.stop(booking.stop_id) is none { fail Refusal.no_such_stop }
  if to.door.car != from.door.car { service.moved_at = none }
  if to != from { _ = @passengers.swap_remove(from) }
  @passengers[to] = Passenger { booking, service }
}

pub fn Night.remove_passenger(edit self, berth: Berth) {
  claim not @passengers.has(berth) and @differs_only_at(old self, [berth])

  _ = @passengers.swap_remove(berth)
}

// Whether nothing has changed since `before`, apart from this passenger's record of this chore.
spec fn Night.differs_only_in(self, before: Night, berth: Berth, chore: Chore) -> Bool {
  @differs_only_at(before, [berth])
    and @passengers.get(berth)?.booking == before.passengers.get(berth)?.booking
    and @seen_off_at(berth) == before.seen_off_at(berth)
    and every other: Chore {
      other == chore or @done_at(berth, other) == before.done_at(berth, other)
    }
}

pub spec fn Night.done_at(self, berth: Berth, chore: Chore) -> Minute? {
  (try @passengers.get(berth)).service.done_at(chore)
}

pub spec fn Night.seen_off_at(self, berth: Berth) -> Minute? {
  (try @passengers.get(berth)).service.seen_off_at
}

// Notes that a chore has been done. Noting it again changes nothing.
pub fn Night.tick(edit self, berth: Berth, chore: Chore, now: Minute) {
  claim @differs_only_in(old self, berth, chore)
  claim if chore != :move and (old @passengers).get(berth) is some(before) {
    @passengers[berth].service.done_at(chore) == (before.service.done_at(chore) else now)
  }

  // A move leaves them in the right car, however often it's ticked.
  claim if chore == :move and @passengers.get(berth) is some(after) {
    not @is_in_wrong_car(berth, after)
  }

  claim if chore == :move and (old @passengers).get(berth) is some(before) {
    @is_in_wrong_car(berth, before) or @passengers[berth] == before
  }

  var passenger = @passengers.get(berth) else return
  done_at = passenger.service.done_at(chore)
  if chore != :move {
    passenger.service.set(chore, done_at else now)
  } else if @is_in_wrong_car(berth, passenger) {
    // Someone who's moved a second time, since their stop has changed, is back in their own car.
    passenger.service.set(:move, if done_at is none { now } else { none })
  }

  @passengers[berth] = passenger
}

// Takes back a tick, as when nobody answered the knock after all.
pub fn Night.untick(edit self, berth: Berth, chore: Chore) {
  claim @differs_only_in(old self, berth, chore) and @done_at(berth, chore) is none

  if edit @passengers.get(berth) is some(passenger) { passenger.service.set(chore, none) }
}

// Notes that a passenger has left the train, and records no chore as done. Noting it again changes
// nothing.
pub fn Night.see_off(edit self, berth: Berth, now: Minute) {
  claim @differs_only_at(old self, [berth])
  claim @passengers.get(berth)
    == (old @passengers).get(berth).map(it => seen_off(it, it.service.seen_off_at else now))

  if edit @passengers.get(berth) is some(passenger) {
    passenger.service.seen_off_at = passenger.service.seen_off_at else now
  }
}

pub fn Night.put_back_aboard(edit self, berth: Berth) {
  claim @differs_only_at(old self, [berth])
  claim @passengers.get(berth) == (old @passengers).get(berth).map(it => seen_off(it, none))

  if edit @passengers.get(berth) is some(passenger) { passenger.service.seen_off_at = none }
}

spec fn seen_off(passenger: Passenger, seen_off_at: Minute?) -> Passenger {
  Passenger { ..passenger, service: Service { ..passenger.service, seen_off_at } }
}
