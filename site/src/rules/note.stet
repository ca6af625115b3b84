// Once the train has divided, her colleague has the note and won't see a change to it.
import ./clock { Minute }
import ./jobs
import ./night { Night, Refusal }
import ./passenger { Berth, Booking }

pub fn has_knock(night: Night, berth: Berth, now: Minute) -> Bool {
  night.passengers.get(berth) is some(passenger)
    and jobs.is_owed(night, berth, passenger, :knock)
    and jobs.is_handed_over(night, berth, :knock, night.sharing_delay(now))
}

// Refuses a change to a passenger that the note can no longer follow.
pub fn check_change(before: Night, after: Night, now: Minute) {
  // Nothing is refused while the train is whole, or if the note keeps the same knocks.
  claim if fails {
    before.has_divided(now) and any berth: Berth {
      has_knock(before, berth, now) != has_knock(after, berth, now)
    }
  }

  // Whatever the change was, it has given the note no knock for anyone who was already aboard.
  claim if succeeds and before.has_divided(now) and after.has_divided(now) {
    every to, passenger in after.passengers {
      before.passengers.get(to) == passenger or keeps_to_the_note(before, after, to, now)
    }
  }

  if not before.has_divided(now) or not after.has_divided(now) { return }
  for to, passenger in after.passengers {
    if before.passengers.get(to) == passenger { continue }
    from = came_from(before, after, to) else continue
    check_passenger(before, from, after, to, now)
  }
}

spec fn keeps_to_the_note(before: Night, after: Night, to: Berth, now: Minute) -> Bool {
  if before.passengers.has(to) { return may_become(before, to, after, to, now) }
  (every from, _ in before.passengers { after.passengers.has(from) })
    or any from, _ in before.passengers {
      not after.passengers.has(from) and may_become(before, from, after, to, now)
    }
}

// A knock doesn't join the note, and leaves it only if more than the time and notice has changed.
spec fn may_become(before: Night, from: Berth, after: Night, to: Berth, now: Minute) -> Bool {
  (was, is_now) = (before.passengers.get(from), after.passengers.get(to))
  is_only_retimed = from == to
    and after.differs_only_at(before, [to])
    and was?.service == is_now?.service
    and was?.booking.stop_id == is_now?.booking.stop_id

  if has_knock(before, from, now) {
    has_knock(after, to, now) or not is_only_retimed
  } else {
    not has_knock(after, to, now)
  }
}

// The berth that the passenger who's now in `to` had before. It's none if they have just boarded.
fn came_from(before: Night, after: Night, to: Berth) -> Berth? {
  if before.passengers.has(to) { return to }
  before.passengers.keys().first_where(berth => not after.passengers.has(berth))
}

fn check_passenger(before: Night, from: Berth, after: Night, to: Berth, now: Minute) {
  require before.passengers.has(from), after.passengers.has(to)
  claim if succeeds { may_become(before, from, after, to, now) }
  claim if fails { has_knock(before, from, now) != has_knock(after, to, now) }

  (was_in_note, is_in_note) = (has_knock(before, from, now), has_knock(after, to, now))
  if is_in_note and not was_in_note { fail Refusal.would_hand_over }
  if is_in_note or not was_in_note { return }

  // A tick, a berth or a stop may take a knock out, but the time and the notice may not.
  Booking { wake_at, notice, .. } = before.passengers[from].booking
  var with_old_times = after
  with_old_times.amend(to, to, Booking { ..after.passengers[to].booking, wake_at, notice })
  if has_knock(with_old_times, to, now) { fail Refusal.would_take_back }
}
