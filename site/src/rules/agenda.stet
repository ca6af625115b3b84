// The round as the attendant reads it, with the stops in among the visits.
import ./clock { Minute }
import ./errands { Errand }
import ./jobs
import ./night { Night }
import ./timetable { Stop }
import ./visits { Visit }

pub type Entry = errand(Errand) | stop(Stop)

// The stops that she hasn't yet reached, unless the train has made up time since the last report.
pub fn stops_ahead(night: Night, now: Minute) -> List<Stop> {
  is_whole = not night.has_divided(now)
  night.timetable.stops.filter(
    stop => stop.expected(night.delay) >= now and (is_whole or stop.only_car == night.duty.her_car)
  )
}

// This counts those who have been seen off too.
pub fn count_booked_to(night: Night, stop: Stop) -> Int {
  night.passengers.count((_, passenger) => passenger.booking.stop_id == stop.id)
}

pub fn is_divide(night: Night, stop: Stop) -> Bool { night.timetable.divide()?.id == stop.id }

// A stop is left out if nothing happens there.
pub fn entries(night: Night, errands: [Errand], now: Minute) -> List<Entry> {
  stops = stops_ahead(night, now)
    .filter(stop => count_booked_to(night, stop) > 0 or is_divide(night, stop))
  all = stops.map(stop => Entry.stop(stop)) + errands.map(errand => Entry.errand(errand))
  all.sorted_by(entry => match entry {
    :errand(errand) => errand.start()
    :stop(stop) => night.earliest(stop)
  })
}

// A name that an entry keeps when its time changes.
pub fn Entry.id(self) -> Text {
  match self {
    :stop(stop) => "stop {stop.id}"
    :errand(:call(call)) => "call {call.stop.id}"
    :errand(:visit(visit)) => {
      job = visit.steps[0].job
      "{job.chore.name} {visit.door.car.name} {visit.door.compartment} {job.berth.bunk.name}"
    }
  }
}

// The passengers behind this visit's door who are asleep, and aren't to be woken by it.
pub fn left_asleep(night: Night, visit: Visit) -> List<Text> {
  var names = List<Text>()
  for berth, passenger in night.passengers {
    is_knocked_for = visit.steps.any(step => step.job.berth == berth and step.job.chore == :knock)
    if berth.door == visit.door
        and jobs.is_owed(night, berth, passenger, :knock)
        and not is_knocked_for {
      names.push(passenger.booking.name)
    }
  }

  names
}
