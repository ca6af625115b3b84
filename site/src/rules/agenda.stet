// The round as the attendant reads it, with the stops in among the visits.
import ./calls
import ./clock { Minute }
import ./conflicts
import ./errands { Deed, Errand }
import ./jobs
import ./night { Night }
import ./note
import ./passenger { Berth, Breakfast, Bunk, Chore }
import ./round { Round }
import ./timetable { Stop }
import ./visits { Visit }

pub type Entry = errand(Errand) | stop(Stop)

// The stops that she hasn't yet reached, unless the train has made up time since the last report.
pub fn stops_ahead(night: Night, now: Minute) -> List<Stop> {
  is_whole = not night.has_divided(now)
  night.timetable.stops.filter(
    stop => stop.expected(night.delay) >= now and (is_whole or stop.only_car == night.duty.her_car)
  )
}

pub fn leaving_at(night: Night, stop: Stop) -> Int {
  night.passengers.count((_, passenger) => passenger.booking.stop_id == stop.id)
}

pub fn is_divide(night: Night, stop: Stop) -> Bool { night.timetable.divide()?.id == stop.id }

// A stop is left out if nothing happens there.
pub fn entries(night: Night, errands: [Errand], now: Minute) -> List<Entry> {
  stops =
    stops_ahead(night, now).filter(stop => leaving_at(night, stop) > 0 or is_divide(night, stop))
  all = stops.map(stop => Entry.stop(stop)) + errands.map(errand => Entry.errand(errand))
  all.sorted_by(entry => match entry {
    :errand(errand) => errand.start()
    :stop(stop) => night.earliest(stop)
  })
}

// A name that an entry keeps when its time changes.
pub fn Entry.id(self) -> Text {
  match self {
    :stop(stop) => "stop {stop.id}"
    :errand(:call(call)) => "call {call.stop.id}"
    :errand(:visit(visit)) => {
      job = visit.steps[0].job
      "{job.chore.name} {visit.door.car.name} {visit.door.compartment} {job.berth.bunk.name}"
    }
  }
}

// The passengers behind this visit's door who are asleep, and aren't to be woken by it.
pub fn left_asleep(night: Night, visit: Visit) -> List<Text> {
  var names = List<Text>()
  for berth, passenger in night.passengers {
    is_knocked_for = visit.steps.any(step => step.job.berth == berth and step.job.chore == :knock)
    if berth.door == visit.door
        and jobs.is_owed(night, berth, passenger, :knock)
        and not is_knocked_for {
      names.push(passenger.booking.name)
    }
  }

  names
}

// `sleepers` are all who are still asleep behind the bed's door.
pub data Bed { berth: Berth, name: Text, is_ready: Bool, sleepers: List<Text> }

// The ready beds come first.
pub fn beds_to_strip(night: Night, round: Round, now: Minute) -> List<Bed> {
  beds = round.to_strip.map(job => {
    passenger = night.passengers[job.berth]
    sleepers = Bunk.all
      .map(bunk => Berth { door: job.berth.door, bunk })
      .filter(berth => presence(night, berth, now) == :asleep)
      .map(berth => night.passengers[berth].booking.name)

    Bed {
      berth: job.berth,
      name: passenger.booking.name,
      is_ready: passenger.is_seen_off(),
      sleepers,
    }
  })

  beds.sorted_by(bed => (not bed.is_ready, bed.berth.place()))
}

pub data Done { berth: Berth, name: Text, deed: Deed, at: Minute }

// All that has been ticked off, with the latest first.
pub fn done(night: Night) -> List<Done> {
  var found = List<Done>()
  for berth, passenger in night.passengers {
    for chore in Chore.all {
      at = passenger.service.done_at(chore) else continue
      found.push(Done { berth, name: passenger.booking.name, deed: :chore(chore), at })
    }

    if passenger.service.seen_off_at is some(at) {
      found.push(Done { berth, name: passenger.booking.name, deed: :seeing_off, at })
    }
  }

  found.sorted_by(it => -it.at)
}

// What the delay gives each passenger who's still asleep, leaving out those who gain nothing and
// those who have asked for a time by the clock.
pub fn lie_ins(night: Night, now: Minute) -> List<Int> {
  night.passengers
    .filter((berth, it) => presence(night, berth, now) == :asleep and it.booking.wake_at is none)
    .map((berth, passenger) => jobs.extra_sleep(night, berth, passenger))
    .filter(minutes => minutes > 0)
}

pub type Presence = vacant | asleep | awake | gone

// Someone who was never woken is still asleep, even after their stop, unless a colleague has their
// knock. Only people for the other half's stops go by the clock.
pub fn presence(night: Night, berth: Berth, now: Minute) -> Presence {
  // Whoever she may still have to wake is asleep, and nobody else is.
  spec has_left_her =
    night.has_divided(now) and jobs.is_handed_over(night, berth, :knock, night.sharing_delay(now))
  claim (result == :asleep) == (jobs.is_waiting(night, berth, :knock) and not has_left_her)

  passenger = night.passengers.get(berth) else return :vacant
  if passenger.is_seen_off() { return :gone }
  is_with_colleague = night.has_divided(now) and jobs.is_relieved(night, berth, passenger)
  if passenger.service.woken_at is none {
    return if is_with_colleague and note.has_knock(night, berth, now) { :gone } else { :asleep }
  }

  if is_with_colleague { return :gone }
  if calls.is_in_a_call(night, passenger) { return :awake }
  if now > night.stop_of(passenger).expected(night.delay) { :gone } else { :awake }
}

pub fn headcount(night: Night, wanted: Presence, now: Minute) -> Int {
  night.passengers.count((berth, _) => presence(night, berth, now) == wanted)
}

// The breakfasts that she still has to carry, in no particular order.
pub fn trays_left(night: Night, round: Round) -> List<Breakfast> {
  round.steps
    .filter(step => step.job.chore == :tray)
    .filter_map(step => night.passengers[step.job.berth].booking.breakfast)
}

// When a passenger was woken, or else when she or her colleague will have knocked. It's none
// for someone who was seen off without a knock.
pub fn wake_time(night: Night, round: Round, berth: Berth) -> Minute? {
  if night.passengers.get(berth)?.service.woken_at is some(minute) { return minute }
  for step in round.steps {
    if step.job.berth == berth and step.job.chore == :knock { return step.end() }
  }

  round.handover.first_where(job => job.berth == berth and job.chore == :knock)?.due
}

// The notice that this wake-up is sure to give. Until the train has divided, that allows for how
// late her colleague could get to a knock in the note.
pub fn least_notice(night: Night, round: Round, berth: Berth, now: Minute) -> Int? {
  woken_at = try wake_time(night, round, berth)
  given = conflicts.notice_given(night, berth, night.passengers[berth], woken_at)
  if night.has_divided(now) { return given }
  at = round.handover.find_where(job => job.berth == berth and job.chore == :knock)
    else return given
  min(given, note.notice_from_colleague(night, round.handover, at) else panic("not a knock"))
}
