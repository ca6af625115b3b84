// What she has to make up in the pantry.
import ./night { Night }
import ./passenger { Breakfast }
import ./round { Round }

// The breakfasts that she still has to carry, in no particular order.
pub fn trays_left(night: Night, round: Round) -> List<Breakfast> {
  round.steps
    .filter(step => step.job.chore == :tray)
    .filter_map(step => night.passengers[step.job.berth].booking.breakfast)
}
