// What each passenger is still owed, and by when, counting back from their stop or going by the
// time that they've asked for.
import ./clock { Minute }
import ./night { Night }
import ./passenger { Berth, Chore, Notice, Passenger }
import ./timetable { Delay }

const minutes_to_eat = 25
const minutes_to_alight = 5

// In a car that's about to leave her, people get this long between the knock and losing their bed.
const minutes_to_get_up = 15

// A chore for the passenger in a berth, which has to be finished by `due`. If that's only a time by
// the clock, their notice and the divide could wait until `needed_by`. Otherwise the two are alike.
pub data Job { berth: Berth, chore: Chore, due: Minute, needed_by: Minute }

pub fn is_owed(night: Night, berth: Berth, passenger: Passenger, chore: Chore) -> Bool {
  if passenger.is_seen_off() and chore != :bedding { return false }
  match chore {
    :knock => passenger.service.woken_at is none
    :tray => passenger.booking.breakfast is not none and passenger.service.fed_at is none
    :bedding => passenger.service.stripped_at is none
    :move => night.is_in_wrong_car(berth, passenger)
  }
}

// How long before a passenger leaves their berth a chore has to be finished. Someone who asks for
// very short notice has less time to eat, and isn't woken sooner for it.
table lead(chore: Chore, notice: Notice) -> Int {
  :knock   | _ => notice
  :tray    | _ => min(notice, minutes_to_eat)
  :bedding | _ => minutes_to_alight
  :move    | _ => 0
}

// Whether the divide takes this passenger, or their berth, out of the attendant's reach.
pub fn is_parted_from_her(night: Night, berth: Berth, passenger: Passenger) -> Bool {
  car = night.stop_of(passenger).only_car else return false
  car != night.duty.her_car or berth.door.car != night.duty.her_car
}

// Whether a colleague will be in this passenger's car after the divide, and until their stop.
pub fn is_relieved(night: Night, berth: Berth, passenger: Passenger) -> Bool {
  car = berth.door.car
  night.duty.has_relief and car != night.duty.her_car and night.stop_of(passenger).only_car == car
}

// Whether a job is left to that colleague, since with this delay it isn't due until the train has
// divided.
pub fn is_handed_over(night: Night, berth: Berth, chore: Chore, delay: Delay) -> Bool {
  claim result
    == (night.duty.has_relief
      and berth.door.car != night.duty.her_car
      and chore != :move
      and night.passengers.get(berth) is some(passenger)
      and night.stop_of(passenger).only_car == berth.door.car
      and night.timetable.divide() is some(divide)
      and deadline(night, berth, passenger, chore, delay) > night.timetable.earliest(divide, delay))

  passenger = night.passengers.get(berth) else return false
  divide = night.timetable.divide() else return false
  chore != :move
    and is_relieved(night, berth, passenger)
    and due(night, berth, passenger, chore, delay) > night.timetable.earliest(divide, delay)
}

// Whether a job of hers is left undone, since the train has divided. A knock or a move never is,
// since someone could miss their stop.
pub fn is_out_of_reach(night: Night, berth: Berth, chore: Chore, now: Minute) -> Bool {
  was_moved = night.passengers.get(berth)?.service.moved_at is not none
  night.has_divided(now)
    and not chore.is_vital()
    and (berth.door.car != night.duty.her_car or (chore == :tray and was_moved))
}

// Whether a job is bedding that's left until its passenger has gone.
pub fn is_left_for_later(night: Night, berth: Berth, chore: Chore) -> Bool {
  passenger = night.passengers.get(berth) else return false
  night.duty.strips_beds_later
    and chore == :bedding
    and night.her_car_reaches(night.stop_of(passenger))
    and (berth.door.car == night.duty.her_car or night.timetable.divide() is none)
}

// The deadline that the rules give a chore, which is no later and no earlier than it needs to be.
pub spec fn deadline(
  night: Night,
  berth: Berth,
  passenger: Passenger,
  chore: Chore,
  delay: Delay,
) -> Int {
  usual = usual_deadline(night, berth, passenger, chore, delay)
  if chore == :knock and passenger.booking.wake_at is some(asked) and asked <= usual {
    asked
  } else {
    usual
  }
}

// A chore's deadline for someone who hasn't asked for a time by the clock.
spec fn usual_deadline(
  night: Night,
  berth: Berth,
  passenger: Passenger,
  chore: Chore,
  delay: Delay,
) -> Int {
  (stop, notice) = (night.stop_of(passenger), passenger.booking.notice)
  ahead = match chore {
    :knock => notice
    :tray => min(notice, 25)
    :bedding => 5
    :move => 0
  }

  by_stop = night.timetable.earliest(stop, delay) - ahead
  car = stop.only_car else return by_stop
  divide = night.timetable.divide() else return by_stop
  divides_at = night.timetable.earliest(divide, delay)
  if night.is_in_wrong_car(berth, passenger) { return min(by_stop, divides_at - ahead) }

  // If nobody will be with them and their berth after the divide, it's all done before then.
  is_looked_after = car == berth.door.car and (car == night.duty.her_car or night.duty.has_relief)
  if is_looked_after {
    by_stop
  } else {
    min(by_stop, divides_at - if chore == :bedding { 0 } else { 15 })
  }
}

// When a chore has to be finished, if the train is running with this delay.
pub fn due(night: Night, berth: Berth, passenger: Passenger, chore: Chore, delay: Delay) -> Minute {
  claim result == deadline(night, berth, passenger, chore, delay)

  // Nobody is left to sleep past the time that they asked for, and asking puts nothing off.
  claim if chore == :knock and passenger.booking.wake_at is some(asked) { result <= asked }
  claim result <= usual_deadline(night, berth, passenger, chore, delay)

  // No other job's deadline has anything to do with it.
  claim if chore != :knock or passenger.booking.wake_at is none {
    result == usual_deadline(night, berth, passenger, chore, delay)
  }

  latest = counted_back(night, berth, passenger, chore, delay)

  // A time that's any later would cost them their notice, or come after their tray or the divide.
  if chore == :knock and passenger.booking.wake_at is some(asked) {
    min(asked, latest)
  } else {
    latest
  }
}

// When a chore has to be finished for the sake of the passenger's stop, or of the divide.
fn counted_back(
  night: Night,
  berth: Berth,
  passenger: Passenger,
  chore: Chore,
  delay: Delay,
) -> Minute {
  claim result == usual_deadline(night, berth, passenger, chore, delay)

  arrival = night.timetable.earliest(night.stop_of(passenger), delay)
  ahead = lead(chore, passenger.booking.notice)
  divide = night.timetable.divide() else return arrival - ahead
  divides_at = night.timetable.earliest(divide, delay)
  if night.is_in_wrong_car(berth, passenger) {
    // They have to dress and pack for the move, just as they would for their stop.
    min(arrival, divides_at) - ahead
  } else if is_parted_from_her(night, berth, passenger)
      and not is_relieved(night, berth, passenger) {
    min(arrival - ahead, divides_at - if chore == :bedding { 0 } else { minutes_to_get_up })
  } else {
    arrival - ahead
  }
}

fn needed_by(night: Night, berth: Berth, passenger: Passenger, chore: Chore) -> Minute {
  // A time that gives way never costs its own passenger their notice, or their knock at the divide.
  spec due_at = deadline(night, berth, passenger, chore, night.delay)
  claim due_at <= result <= usual_deadline(night, berth, passenger, chore, night.delay)
  claim if is_parted_from_her(night, berth, passenger)
      and night.timetable.divide() is some(divide) {
    result == due_at or result <= night.timetable.earliest(divide, night.delay)
  }

  var latest = counted_back(night, berth, passenger, chore, night.delay)
  if is_parted_from_her(night, berth, passenger) and night.timetable.divide() is some(divide) {
    latest = min(latest, night.earliest(divide))
  }

  max(latest, due(night, berth, passenger, chore, night.delay))
}

// A time that's soon enough on a punctual train is the knock's deadline under every delay.
pub proof fn no_delay_moves_a_time(night: Night, berth: Berth, passenger: Passenger, delay: Delay) {
  claim if due(night, berth, passenger, :knock, delay) returns knock {
    if passenger.booking.wake_at is some(asked) {
      knock == asked or asked > usual_deadline(night, berth, passenger, :knock, Delay {})
    }
  }
}

// The minutes by which the delay has put off a passenger's wake-up.
pub fn extra_sleep(night: Night, berth: Berth, passenger: Passenger) -> Int {
  claim 0 <= result <= night.delay.minutes

  due(night, berth, passenger, :knock, night.delay) - due(night, berth, passenger, :knock, Delay {})
}

// How many of these jobs are this chore for this berth.
pub spec fn times_listed(jobs: [Job], berth: Berth, chore: Chore) -> Int {
  jobs.count(job => job.berth == berth and job.chore == chore)
}

// Whether there's a passenger in this berth who is still owed this chore.
pub spec fn is_waiting(night: Night, berth: Berth, chore: Chore) -> Bool {
  night.passengers.get(berth) is some(passenger) and is_owed(night, berth, passenger, chore)
}

// A knock that meets its deadline gives the notice that was asked for.
pub spec fn gives_notice(night: Night, job: Job) -> Bool {
  passenger = night.passengers.get(job.berth) else return false
  arrival = night.timetable.earliest(night.stop_of(passenger), night.delay)
  job.chore != :knock or job.due + passenger.booking.notice <= arrival
}

// Whether this job is owed, and has the deadline that the latest delay gives it.
pub spec fn is_timely(night: Night, job: Job) -> Bool {
  passenger = night.passengers.get(job.berth) else return false
  is_owed(night, job.berth, passenger, job.chore)
    and job.due == deadline(night, job.berth, passenger, job.chore, night.delay)
    and job.due
      <= job.needed_by
      <= usual_deadline(night, job.berth, passenger, job.chore, night.delay)
}

// Whether these are for one passenger, who should have `first` done before `second`.
pub spec fn comes_before(first: Job, second: Job) -> Bool {
  first.berth == second.berth and Int(first.chore) < Int(second.chore)
}

pub spec fn is_no_later(first: Job, second: Job) -> Bool {
  first.due <= second.due and first.needed_by <= second.needed_by
}

pub fn outstanding(night: Night) -> List<Job> {
  // All that's owed is listed once, and nothing else is listed.
  claim every berth: Berth {
    every chore: Chore {
      times_listed(result, berth, chore) == if is_waiting(night, berth, chore) { 1 } else { 0 }
    }
  }

  claim every job in result { is_timely(night, job) }
  claim every job in result { gives_notice(night, job) }

  var jobs = List<Job>()
  for berth, passenger in night.passengers {
    invariant every other: Berth {
      every chore: Chore {
        times_listed(jobs, other, chore)
          == if not _rest.has(other) and is_waiting(night, other, chore) { 1 } else { 0 }
      }
    }

    jobs.append(owed_to(night, berth, passenger))
  }

  jobs
}

fn owed_to(night: Night, berth: Berth, passenger: Passenger) -> List<Job> {
  claim every other: Berth {
    every chore: Chore {
      times_listed(result, other, chore)
        == if other == berth and is_owed(night, berth, passenger, chore) { 1 } else { 0 }
    }
  }

  claim every job in result {
    job.berth == berth
      and is_owed(night, berth, passenger, job.chore)
      and job.due == deadline(night, berth, passenger, job.chore, night.delay)
      and job.due
        <= job.needed_by
        <= usual_deadline(night, berth, passenger, job.chore, night.delay)
  }

  Chore.all.filter(chore => is_owed(night, berth, passenger, chore)).map(chore => Job {
    berth,
    chore,
    due: due(night, berth, passenger, chore, night.delay),
    needed_by: needed_by(night, berth, passenger, chore),
  })
}
