// The list of beds to strip, whose bedding waits until people have left.
import ./clock { Minute }
import ./headcount { presence }
import ./night { Night }
import ./passenger { Berth, Bunk }
import ./round { Round }

// `sleepers` are all who are still asleep behind the bed's door.
pub data Bed { berth: Berth, name: Text, is_ready: Bool, sleepers: List<Text> }

// The ready beds come first.
pub fn beds_to_strip(night: Night, round: Round, now: Minute) -> List<Bed> {
  beds = round.to_strip.map(job => {
    passenger = night.passengers[job.berth]
    sleepers = Bunk.all
      .map(bunk => Berth { door: job.berth.door, bunk })
      .filter(berth => presence(night, berth, now) == :asleep)
      .map(berth => night.passengers[berth].booking.name)

    Bed {
      berth: job.berth,
      name: passenger.booking.name,
      is_ready: passenger.is_seen_off(),
      sleepers,
    }
  })

  beds.sorted_by(bed => (not bed.is_ready, bed.berth.place()))
}
