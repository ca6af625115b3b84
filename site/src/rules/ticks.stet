// The list of what she has done so far.
import ./clock { Minute }
import ./errands { Deed }
import ./night { Night }
import ./passenger { Berth, Chore }

pub data Done { berth: Berth, name: Text, deed: Deed, at: Minute }

// All that has been ticked off, with the latest first.
pub fn done(night: Night) -> List<Done> {
  var found = List<Done>()
  for berth, passenger in night.passengers {
    for chore in Chore.all {
      at = passenger.service.done_at(chore) else continue
      found.push(Done { berth, name: passenger.booking.name, deed: :chore(chore), at })
    }

    if passenger.service.seen_off_at is some(at) {
      found.push(Done { berth, name: passenger.booking.name, deed: :seeing_off, at })
    }
  }

  found.sorted_by(it => -it.at)
}
