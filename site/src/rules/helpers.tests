// Short ways to write a night in a test.
import ./clock { Minute, TimetableMinute }
import ./errands { Errand }
import ./night { Night }
import ./passenger { Berth, Booking, Breakfast, Bunk, Compartment, Door, Notice }
import ./round
import ./routes { chur_route }
import ./schedule { Step }
import ./timetable { Car }

pub fn at(text: Str) -> TimetableMinute { clock.parse(text) else panic("not a time") }

pub fn berth(car: Car, compartment: Compartment, bunk: Bunk = :lower) -> Berth {
  Berth { door: Door { car, compartment }, bunk }
}

pub fn booking(
  name: Str,
  stop_id: Int,
  notice: Notice,
  eats: Bool = false,
  wake_at: Str? = none,
) -> Booking {
  breakfast = if eats { Breakfast { meal: :cooked, drink: :tea } } else { none }
  Booking { name, stop_id, notice, breakfast, wake_at: wake_at.map(text => at(text)) }
}

// There are few compartments, so that people often share one.
pub type FewCompartments = Int where 1 <= it <= 3

// The stops of the Chur route.
pub type StopId = Int where 1 <= it <= 5

// From 05:00 to 10:00, which is before the first stop to after the last.
pub type WakeTime = Int where 660 <= it <= 960

pub data Guest {
  car: Car,
  compartment: FewCompartments,
  bunk: Bunk,
  stop: StopId,
  notice: Notice,
  eats: Bool,
  wake_at: WakeTime?,
}

pub fn night_of(guests: [Guest], her_car: Car) -> Night {
  var night = chur_route()
  night.duty.her_car = her_car
  for guest in guests {
    place = berth(guest.car, guest.compartment, bunk: guest.bunk)
    if night.passengers.has(place) { continue }
    booked = booking("Guest", guest.stop, guest.notice, eats: guest.eats)
    night.board(place, Booking { ..booked, wake_at: guest.wake_at })
  }

  night
}

pub fn first_errand(night: Night, now: Minute) -> Errand? {
  round.plan(night, now).errands().first()
}

// A call has no jobs.
pub fn steps_of(errand: Errand) -> List<Step> {
  if errand is :visit(visit) { visit.steps } else { [] }
}
