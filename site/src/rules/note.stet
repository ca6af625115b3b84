// Once the train has divided, her colleague has the note and won't see a change to it.
import ./clock { Minute }
import ./jobs { times_listed }
import ./night { Night }
import ./passenger { Berth, Booking }
import ./round

// The night as a passenger's form would save it.
fn with_entry(
  take night: Night,
  from: Berth,
  to: Berth,
  booking: Booking,
  is_awake: Bool,
  now: Minute,
) -> Night {
  night.amend(from, to, booking)
  if is_awake { night.tick(to, :knock, now) } else { night.untick(to, :knock) }
  night
}

pub proof fn no_entry_moves_a_knock_across_the_divide(
  night: Night,
  from: Berth,
  to: Berth,
  booking: Booking,
  is_awake: Bool,
  now: Minute,
) {
  require night.has_divided(now), night.passengers.has(from)

  // Nobody is left to a colleague who doesn't know of them.
  claim if round.plan(night, now) returns before
      and with_entry(night, from, to, booking, is_awake, now) returns changed
      and round.plan(changed, now) returns afterward {
    every berth: Berth {
      times_listed(afterward.handover, berth, :knock)
        <= times_listed(before.handover, if berth == to { from } else { berth }, :knock)
    }
  }

  // Nor is she sent after a sleeper who has the same berth and stop as when they left her.
  claim if round.plan(night, now) returns before
      and with_entry(night, from, from, booking, false, now) returns changed
      and round.plan(changed, now) returns afterward {
    booking.stop_id != night.passengers[from].booking.stop_id
      or times_listed(afterward.handover, from, :knock)
        == times_listed(before.handover, from, :knock)
  }
}
