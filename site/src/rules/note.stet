// The note for the colleague who takes over the other car: its order, how long its knocks take, and
// which changes it can no longer follow. Which jobs are in it is decided by `jobs.is_handed_over`.
import ./clock { Minute }
import ./jobs { Job }
import ./night { Night, Refusal }
import ./passenger { Berth, Booking, Chore }
import ./schedule { minutes_to_walk }
import ./timetable { Delay, Stop }

pub fn has_knock(night: Night, berth: Berth, now: Minute) -> Bool {
  night.passengers.get(berth) is some(passenger)
    and jobs.is_owed(night, berth, passenger, :knock)
    and jobs.is_handed_over(night, berth, :knock, night.sharing_delay(now))
}

// Her colleague makes every knock before any other job: by deadline, then by compartment, and then
// from the lowest bunk.
pub spec fn puts_knocks_first(note: [Job]) -> Bool {
  opaque
  every later in 0..note.size {
    every at in 0..later {
      (first, second) = (note[at], note[later])
      second.chore != :knock
        or (first.chore == :knock
          and (first.due, first.berth.door.compartment, Int(first.berth.bunk))
            <= (second.due, second.berth.door.compartment, Int(second.berth.bunk)))
    }
  }
}

pub fn in_order(theirs: [Job]) -> List<Job> {
  claim is_permutation(result, theirs)
  claim puts_knocks_first(result)

  theirs.sorted_by(
    job => (job.chore != :knock, job.due, job.berth.door.compartment, Int(job.berth.bunk))
  )
}

// The minutes from the divide until one colleague has made this knock, if they begin at the note's
// first door. A knock takes 1 minute, and a walk 1, or 2 between cars.
pub spec fn knocked_after(note: [Job], at: Int) -> Int {
  claim result >= 1
  decreases at

  if at <= 0 or at >= note.size { return 1 }
  (here, there) = (note[at - 1].berth.door, note[at].berth.door)
  knocked_after(note, at - 1)
    + if here.car != there.car { 3 } else if here != there { 2 } else { 1 }
}

// The least time that there could be between the divide and this stop. It's least if the train is
// as late as ever at the divide, and makes up all that it can from there.
pub fn time_after_divide(night: Night, stop: Stop, divide: Stop) -> Int {
  claim every at_divide: Delay {
    if night.timetable.earliest(stop, at_divide) returns arrival {
      spec minutes = arrival - at_divide.reported_at
      if at_divide.reported_at == divide.arrival + at_divide.minutes {
        (at_divide.minutes > night.delay.minutes or minutes >= result)
          and (at_divide.minutes != night.delay.minutes or minutes == result)
      }
    }
  }

  divides_at = divide.expected(night.delay)
  night.timetable.earliest(stop, Delay { ..night.delay, reported_at: divides_at }) - divides_at
}

// The least notice that her colleague could give by this job of the note, if it's a knock.
pub fn notice_from_colleague(night: Night, note: [Job], at: Int) -> Int? {
  require 0 <= at < note.size

  if note[at].chore != :knock { return none }
  stop = night.stop_of(try night.passengers.get(note[at].berth))
  time_after_divide(night, stop, try night.timetable.divide()) - minutes_to_knock(note, at)
}

fn minutes_to_knock(note: [Job], at: Int) -> Int {
  require 0 <= at < note.size
  claim result == knocked_after(note, at)

  var spent = Chore.knock.minutes
  for done in 0..at {
    spent += minutes_to_walk(note[done].berth.door, note[done + 1].berth.door) + Chore.knock.minutes
  }

  spent
}

// Once the train has divided, her colleague has the note and won't see a change to it. So this
// refuses a change to a passenger that the note can't follow. At most one passenger may have
// changed berth between `before` and `after`.
pub fn check_change(before: Night, after: Night, now: Minute) {
  // Nothing is refused while the train is whole, or if the note keeps the same knocks.
  claim if fails {
    before.has_divided(now) and any berth: Berth {
      has_knock(before, berth, now) != has_knock(after, berth, now)
    }
  }

  // Whatever the change was, it has given the note no knock for anyone who was already aboard.
  claim if succeeds and before.has_divided(now) and after.has_divided(now) {
    every to, passenger in after.passengers {
      before.passengers.get(to) == passenger or keeps_to_the_note(before, after, to, now)
    }
  }

  if not before.has_divided(now) or not after.has_divided(now) { return }
  for to, passenger in after.passengers {
    if before.passengers.get(to) == passenger { continue }
    from = came_from(before, after, to) else continue
    check_passenger(before, from, after, to, now)
  }
}

spec fn keeps_to_the_note(before: Night, after: Night, to: Berth, now: Minute) -> Bool {
  if before.passengers.has(to) { return may_become(before, to, after, to, now) }
  (every from, _ in before.passengers { after.passengers.has(from) })
    or any from, _ in before.passengers {
      not after.passengers.has(from) and may_become(before, from, after, to, now)
    }
}

// A knock doesn't join the note, and leaves it only if more than the time and notice has changed.
spec fn may_become(before: Night, from: Berth, after: Night, to: Berth, now: Minute) -> Bool {
  (was, is_now) = (before.passengers.get(from), after.passengers.get(to))
  is_only_retimed = from == to
    and after.differs_only_at(before, [to])
    and was?.service == is_now?.service
    and was?.booking.stop_id == is_now?.booking.stop_id

  if has_knock(before, from, now) {
    has_knock(after, to, now) or not is_only_retimed
  } else {
    not has_knock(after, to, now)
  }
}

// The berth that the passenger who's now in `to` had before. It's none if they have just boarded.
// Passengers have no ids, so this takes whichever berth has been left empty. That's right only
// because each change, and so each Undo, gives at most one passenger a new berth.
fn came_from(before: Night, after: Night, to: Berth) -> Berth? {
  if before.passengers.has(to) { return to }
  before.passengers.keys().first_where(berth => not after.passengers.has(berth))
}

fn check_passenger(before: Night, from: Berth, after: Night, to: Berth, now: Minute) {
  require before.passengers.has(from), after.passengers.has(to)
  claim if succeeds { may_become(before, from, after, to, now) }
  claim if fails { has_knock(before, from, now) != has_knock(after, to, now) }

  (was_in_note, is_in_note) = (has_knock(before, from, now), has_knock(after, to, now))
  if is_in_note and not was_in_note { fail Refusal.would_hand_over }
  if is_in_note or not was_in_note { return }

  // A tick, a berth or a stop may take a knock out, but the time and the notice may not.
  Booking { wake_at, notice, .. } = before.passengers[from].booking
  var with_old_times = after
  with_old_times.amend(to, to, Booking { ..after.passengers[to].booking, wake_at, notice })
  if has_knock(with_old_times, to, now) { fail Refusal.would_take_back }
}
