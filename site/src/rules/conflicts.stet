// Finds the promises that the round can't keep, as soon as that can be known.
import ./calls
import ./clock { Minute }
import ./jobs { Job }
import ./night { Night }
import ./note
import ./passenger { Berth, Chore, Passenger }
import ./schedule { Step }
import ./timetable { Delay, Stop }

// How long after their stop is expected someone has to have been seen off.
const minutes_of_grace = 3

pub type Conflict =
  // The knock is still to come, and may leave the passenger only this many minutes.
  | short_notice(berth: Berth, minutes: Int)
  // The knock is over, and they may now have to leave their car only this many minutes after it.
  | woken_late(berth: Berth, minutes: Int)
  // The train may divide before this knock or move.
  | after_divide(berth: Berth, chore: Chore)
  // The knock is in the note, and her colleague may get to it so late that it leaves only this many
  // minutes.
  | late_handover(berth: Berth, minutes: Int)
  // Their stop has come and gone, and she hasn't seen them off.
  | still_aboard(berth: Berth)

pub fn Conflict.berth(self) -> Berth {
  (:short_notice(berth, _)
    | :woken_late(berth, _)
    | :after_divide(berth, _)
    | :late_handover(berth, _)
    | :still_aboard(berth)) = self
  berth
}

pub fn find(night: Night, steps: [Step], handover: [Job], now: Minute) -> List<Conflict> {
  claim every step in steps { knock_is_accounted_for(night, step, result) }
  claim every step in steps { move_is_accounted_for(night, step, result) }
  claim every step in steps { parting_is_accounted_for(night, step, result) }
  claim every berth, passenger in night.passengers {
    waking_is_accounted_for(night, berth, passenger, now, result)
  }

  claim every berth, passenger in night.passengers {
    not is_overdue(night, passenger, now) or result.has(:still_aboard(berth))
  }

  claim if night.has_divided(now) {
    every step in steps { step.start < now or warns_of_other_car(night, step, result) }
  }

  claim if not night.has_divided(now) {
    every at in 0..handover.size { handover_is_accounted_for(night, handover, at, result) }
  }

  claim every conflict in result { is_real(night, steps, handover, now, conflict) }

  var conflicts = still_aboard(night, now)
  for at, step in steps {
    invariant every done in steps[..at] {
      knock_is_accounted_for(night, done, conflicts)
        and move_is_accounted_for(night, done, conflicts)
        and parting_is_accounted_for(night, done, conflicts)
        and (not night.has_divided(now)
          or done.start < now
          or warns_of_other_car(night, done, conflicts))
    }

    invariant every conflict in conflicts { is_real(night, steps, handover, now, conflict) }

    if short_notice(night, step) is some(conflict) { conflicts.push(conflict) }
    if after_divide(night, step) is some(conflict) { conflicts.push(conflict) }
  }

  for berth, passenger in night.passengers {
    invariant every conflict in conflicts { is_real(night, steps, handover, now, conflict) }

    if woken_late(night, berth, passenger, now) is some(conflict) { conflicts.push(conflict) }
  }

  // Until the train has divided, she can still make the note's knocks herself.
  if not night.has_divided(now) { conflicts.append(late_handovers(night, handover)) }
  conflicts
}

// The soonest that a passenger could have to be out of their car, which is at their stop, or at the
// divide if they have to change cars.
spec fn out_by(night: Night, berth: Berth, passenger: Passenger) -> Int {
  arrival = night.timetable.earliest(night.stop_of(passenger), night.delay)
  divide = night.timetable.divide() else return arrival
  if not night.is_in_wrong_car(berth, passenger) { return arrival }
  min(arrival, night.timetable.earliest(divide, night.delay))
}

// A knock gives the notice that was asked for, even if the train makes up all that it can, or else
// there's a conflict that says how much it does give.
pub spec fn knock_is_accounted_for(night: Night, step: Step, conflicts: [Conflict]) -> Bool {
  passenger = night.passengers.get(step.job.berth) else return true
  minutes = out_by(night, step.job.berth, passenger) - step.end()
  step.job.chore != :knock
    or minutes >= passenger.booking.notice
    or conflicts.has(:short_notice(step.job.berth, minutes))
}

// Her colleague can't begin until the train divides, and then knocks for one sleeper at a time.
// However much of the delay is left by then, and however much is made up afterward, this knock is
// soon enough, or else there's a conflict.
pub spec fn handover_is_accounted_for(
  night: Night,
  handover: [Job],
  at: Int,
  conflicts: [Conflict],
) -> Bool {
  job = handover.get(at) else return true
  passenger = night.passengers.get(job.berth) else return true
  divide = night.timetable.divide() else return true
  job.chore != :knock
    or conflicts.any(conflict => conflict is :late_handover(berth, _) and berth == job.berth)
    or every at_divide: Delay {
      if night.timetable.earliest(night.stop_of(passenger), at_divide) returns arrival {
        at_divide.minutes > night.delay.minutes
          or at_divide.reported_at != divide.arrival + at_divide.minutes
          or arrival - (at_divide.reported_at + note.knocked_after(handover, at))
            >= passenger.booking.notice
      }
    }
}

// A move is over before the train could divide, or else it's a conflict.
pub spec fn move_is_accounted_for(night: Night, step: Step, conflicts: [Conflict]) -> Bool {
  divide = night.timetable.divide() else return true
  step.job.chore != :move
    or step.end() <= night.timetable.earliest(divide, night.delay)
    or conflicts.has(:after_divide(step.job.berth, :move))
}

// A knock for someone who goes on past the divide, in the other car or bound for it, is over before
// the train could divide, or else it's a conflict.
pub spec fn parting_is_accounted_for(night: Night, step: Step, conflicts: [Conflict]) -> Bool {
  divide = night.timetable.divide() else return true
  step.job.chore != :knock
    or not leaves_with_other_half(night, step.job.berth)
    or step.end() <= night.timetable.earliest(divide, night.delay)
    or conflicts.has(:after_divide(step.job.berth, :knock))
}

spec fn leaves_with_other_half(night: Night, berth: Berth) -> Bool {
  passenger = night.passengers.get(berth) else return false
  stop = night.stop_of(passenger)
  other = night.duty.her_car.other()
  stop.only_car == other or (stop.only_car is not none and berth.door.car == other)
}

// A knock in the other car comes with a conflict of one kind or the other.
pub spec fn warns_of_other_car(night: Night, step: Step, conflicts: [Conflict]) -> Bool {
  berth = step.job.berth
  passenger = night.passengers.get(berth) else return true
  step.job.chore != :knock
    or berth.door.car == night.duty.her_car
    or conflicts.has(:after_divide(berth, :knock))
    or conflicts.has(:short_notice(berth, out_by(night, berth, passenger) - step.end()))
}

// Someone who has been woken had their notice too, or else it's a conflict until their stop, or
// until she sees them off.
pub spec fn waking_is_accounted_for(
  night: Night,
  berth: Berth,
  passenger: Passenger,
  now: Minute,
  conflicts: [Conflict],
) -> Bool {
  woken_at = passenger.service.woken_at else return true
  stop = night.stop_of(passenger)
  minutes = out_by(night, berth, passenger) - woken_at
  minutes >= passenger.booking.notice
    or now > stop.arrival + night.delay.minutes
    or passenger.service.seen_off_at is not none
    or conflicts.has(:woken_late(berth, minutes))
}

// Whether this passenger's stop is one that her car reaches, and she still hasn't seen them off
// more than 3 minutes after its time plus the delay.
pub spec fn is_overdue(night: Night, passenger: Passenger, now: Minute) -> Bool {
  stop = night.stop_of(passenger)
  (stop.only_car is none or stop.only_car == night.duty.her_car)
    and passenger.service.seen_off_at is none
    and now > stop.arrival + night.delay.minutes + 3
}

// A conflict is no false alarm: it's about a real knock or move, and its minutes are the true ones.
pub spec fn is_real(
  night: Night,
  steps: [Step],
  handover: [Job],
  now: Minute,
  conflict: Conflict,
) -> Bool {
  match conflict {
    :short_notice(berth, minutes) => {
      passenger = night.passengers.get(berth) else return false
      minutes < passenger.booking.notice and any step in steps {
        step.job.berth == berth
          and step.job.chore == :knock
          and step.end() + minutes == out_by(night, berth, passenger)
      }
    }
    :woken_late(berth, minutes) => {
      passenger = night.passengers.get(berth) else return false
      stop = night.stop_of(passenger)
      minutes < passenger.booking.notice
        and passenger.service.woken_at == out_by(night, berth, passenger) - minutes
        and now <= stop.arrival + night.delay.minutes
        and passenger.service.seen_off_at is none
    }
    :still_aboard(berth) =>
      night.passengers.get(berth) is some(passenger) and is_overdue(night, passenger, now)
    :late_handover(_, _) =>
      not night.has_divided(now) and is_late_in_note(night, handover, conflict)
    :after_divide(berth, chore) => {
      divide = night.timetable.divide() else return false
      (chore == :move or (chore == :knock and leaves_with_other_half(night, berth)))
        and any step in steps {
          step.job.berth == berth
            and step.job.chore == chore
            and step.end() > night.timetable.earliest(divide, night.delay)
        }
    }
  }
}

spec fn is_late_in_note(night: Night, handover: [Job], conflict: Conflict) -> Bool {
  :late_handover(berth, minutes) = conflict else return false
  passenger = night.passengers.get(berth) else return false
  divide = night.timetable.divide() else return false
  minutes < passenger.booking.notice and any at in 0..handover.size {
    handover[at].berth == berth
      and handover[at].chore == :knock
      and minutes + note.knocked_after(handover, at)
        == note.time_after_divide(night, night.stop_of(passenger), divide)
  }
}

// The stop that a passenger's notice is measured to. For someone in the wrong car that's the
// divide, unless the slack that she entered could bring their own stop even sooner.
pub fn notice_stop(night: Night, berth: Berth, passenger: Passenger) -> Stop {
  stop = night.stop_of(passenger)
  divide = night.timetable.divide() else return stop
  is_sooner = night.earliest(divide) <= night.earliest(stop)
  if night.is_in_wrong_car(berth, passenger) and is_sooner { divide } else { stop }
}

// The least time that a passenger who's woken at this minute could have before they leave their
// car.
pub fn notice_given(night: Night, berth: Berth, passenger: Passenger, woken_at: Minute) -> Int {
  claim result == out_by(night, berth, passenger) - woken_at

  night.earliest(notice_stop(night, berth, passenger)) - woken_at
}

fn short_notice(night: Night, step: Step) -> Conflict? {
  if step.job.chore != :knock { return none }
  passenger = try night.passengers.get(step.job.berth)
  minutes = notice_given(night, step.job.berth, passenger, step.end())
  if minutes < passenger.booking.notice { :short_notice(step.job.berth, minutes) } else { none }
}

fn after_divide(night: Night, step: Step) -> Conflict? {
  Job { berth, chore, .. } = step.job
  is_at_stake = chore == :move or (chore == :knock and is_cut_off(night, berth))
  is_too_late = step.end() > night.earliest(try night.timetable.divide())
  if is_at_stake and is_too_late { :after_divide(berth, chore) } else { none }
}

fn is_cut_off(night: Night, berth: Berth) -> Bool {
  night.passengers.get(berth) is some(passenger)
    and jobs.is_parted_from_her(night, berth, passenger)
}

// Once their stop has come and gone, there's nothing more that she can do about it.
fn woken_late(night: Night, berth: Berth, passenger: Passenger, now: Minute) -> Conflict? {
  minutes = notice_given(night, berth, passenger, try passenger.service.woken_at)
  is_aboard = now <= night.stop_of(passenger).expected(night.delay) and not passenger.is_seen_off()
  if is_aboard and minutes < passenger.booking.notice { :woken_late(berth, minutes) } else { none }
}

fn still_aboard(night: Night, now: Minute) -> List<Conflict> {
  claim every berth, passenger in night.passengers {
    not is_overdue(night, passenger, now) or result.has(:still_aboard(berth))
  }

  claim every conflict in result {
    conflict is :still_aboard(berth)
      and night.passengers.get(berth) is some(passenger)
      and is_overdue(night, passenger, now)
  }

  var conflicts = List<Conflict>()
  for berth, passenger in night.passengers {
    is_past = now > night.stop_of(passenger).expected(night.delay) + minutes_of_grace
    if is_past and calls.is_in_a_call(night, passenger) { conflicts.push(:still_aboard(berth)) }
  }

  conflicts
}

// Follows her colleague through the knocks, which are at the top of the note.
fn late_handovers(night: Night, handover: [Job]) -> List<Conflict> {
  claim every at in 0..handover.size { handover_is_accounted_for(night, handover, at, result) }
  claim every conflict in result { is_late_in_note(night, handover, conflict) }

  var conflicts = List<Conflict>()
  for at, job in handover {
    invariant every done in 0..at { handover_is_accounted_for(night, handover, done, conflicts) }

    passenger = night.passengers.get(job.berth) else continue
    minutes = note.notice_from_colleague(night, handover, at) else continue
    if minutes < passenger.booking.notice { conflicts.push(:late_handover(job.berth, minutes)) }
  }

  conflicts
}
