// Who's asleep, who's awake and who has gone.
import ./calls
import ./clock { Minute }
import ./jobs
import ./night { Night }
import ./note
import ./passenger { Berth }

pub type Presence = vacant | asleep | awake | gone

// Someone who was never woken is still asleep, even after their stop, unless a colleague has their
// knock. Only people for the other half's stops go by the clock.
pub fn presence(night: Night, berth: Berth, now: Minute) -> Presence {
  // Whoever she may still have to wake is asleep, and nobody else is.
  spec has_left_her =
    night.has_divided(now) and jobs.is_handed_over(night, berth, :knock, night.sharing_delay(now))
  claim (result == :asleep) == (jobs.is_waiting(night, berth, :knock) and not has_left_her)

  passenger = night.passengers.get(berth) else return :vacant
  if passenger.is_seen_off() { return :gone }
  is_with_colleague = night.has_divided(now) and jobs.is_relieved(night, berth, passenger)
  if passenger.service.woken_at is none {
    return if is_with_colleague and note.has_knock(night, berth, now) { :gone } else { :asleep }
  }

  if is_with_colleague { return :gone }
  if calls.is_in_a_call(night, passenger) { return :awake }
  if now > night.stop_of(passenger).expected(night.delay) { :gone } else { :awake }
}

pub fn count(night: Night, wanted: Presence, now: Minute) -> Int {
  night.passengers.count((berth, _) => presence(night, berth, now) == wanted)
}
