// Claims that compare the plan before a change with the plan after it. A claim can't change a
// night, so each has a model that returns a changed copy. The page runs nothing in this file.
import ./clock { Minute, TimetableMinute }
import ./jobs { times_listed }
import ./night { Night }
import ./note
import ./passenger { Berth, Booking, Chore }
import ./round { Round, plan, times_hers, times_planned }
import ./timetable { Lateness }

// Whether the same jobs are hers in both rounds, left undone or not, and the same are in the note.
spec fn is_shared_alike(first: Round, second: Round) -> Bool {
  every berth: Berth {
    every chore: Chore {
      times_hers(first, berth, chore) == times_hers(second, berth, chore)
        and times_listed(first.handover, berth, chore)
          == times_listed(second.handover, berth, chore)
    }
  }
}

// A model of her entering a delay.
fn model_of_delay(take night: Night, minutes: Lateness, now: Minute) -> Night {
  night.report_delay(minutes, now)
  night
}

// Her colleague has the note and is on another line, so no job may cross between them.
pub proof fn no_job_crosses_the_divide(
  night: Night,
  minutes: Lateness,
  now: Minute,
  later: Minute,
) {
  require later >= now

  spec delayed = model_of_delay(night, minutes, now)
  claim if plan(night, now) returns before and plan(delayed, later) returns afterward {
    not delayed.has_divided(now) or is_shared_alike(afterward, before)
  }

  // So once the train has divided, only a delay that she's asked about can move one.
  claim if plan(night, now) returns before and plan(delayed, later) returns afterward {
    not night.has_divided(now)
      or night.would_undo_divide(minutes, now)
      or is_shared_alike(afterward, before)
  }

  // Nor does the clock move one, so the note that she gave before the divide is the one that
  // stands.
  claim if plan(delayed, now) returns before and plan(delayed, later) returns afterward {
    is_shared_alike(afterward, before)
  }

  prove delayed.sharing_delay(later) == delayed.sharing_delay(now)
  prove if delayed.has_divided(now) { delayed.sharing_delay(now) == night.sharing_delay(now) }
}

// A model of her setting or clearing Wake at.
fn model_of_wake_time(take night: Night, berth: Berth, wake_at: TimetableMinute?) -> Night {
  night.amend(berth, berth, Booking { ..night.passengers[berth].booking, wake_at })
  night
}

// Setting, changing or clearing one passenger's time gives nobody another knock, and takes none
// away.
pub proof fn no_time_wakes_anyone_twice(
  night: Night,
  berth: Berth,
  wake_at: TimetableMinute?,
  now: Minute,
) {
  require night.passengers.has(berth)

  claim if plan(night, now) returns before
      and model_of_wake_time(night, berth, wake_at) returns changed
      and plan(changed, now) returns afterward {
    every anyone: Berth {
      times_planned(afterward, anyone, :knock) == times_planned(before, anyone, :knock)
    }
  }
}

// A model of passenger_form.save, with the check that desk.stet makes on it. Nothing proves that
// the two agree, so after_divide.tests tries the real one.
fn model_of_entry(
  take night: Night,
  from: Berth,
  to: Berth,
  booking: Booking,
  is_awake: Bool,
  now: Minute,
) -> Night {
  claim if succeeds and (old night).has_divided(now) {
    every berth: Berth {
      not note.has_knock(result, berth, now)
        or note.has_knock(old night, if berth == to { from } else { berth }, now)
    }
  }

  claim if succeeds
      and (old night).has_divided(now)
      and from == to
      and not is_awake
      and booking.stop_id == (old night).passengers[from].booking.stop_id {
    note.has_knock(result, from, now) == note.has_knock(old night, from, now)
  }

  before = copy night
  night.amend(from, to, booking)
  if is_awake { night.tick(to, :knock, now) } else { night.untick(to, :knock) }
  note.check_change(before, night, now)
  night
}

pub proof fn no_entry_moves_a_knock_across_the_divide(
  night: Night,
  from: Berth,
  to: Berth,
  booking: Booking,
  is_awake: Bool,
  now: Minute,
) {
  require night.has_divided(now), night.passengers.has(from)

  // Nobody is left to a colleague who doesn't know of them.
  claim if plan(night, now) returns before
      and model_of_entry(night, from, to, booking, is_awake, now) returns changed
      and plan(changed, now) returns afterward {
    every berth: Berth {
      times_listed(afterward.handover, berth, :knock)
        <= times_listed(before.handover, if berth == to { from } else { berth }, :knock)
    }
  }

  // Nor is she sent after a sleeper who has the same berth and stop as when they left her.
  claim if plan(night, now) returns before
      and model_of_entry(night, from, from, booking, false, now) returns changed
      and plan(changed, now) returns afterward {
    booking.stop_id != night.passengers[from].booking.stop_id
      or times_listed(afterward.handover, from, :knock)
        == times_listed(before.handover, from, :knock)
  }
}
