// Short ways to write a night in a test.
import time
import ./clock { Minute, TimetableMinute }
import ./errands { Errand }
import ./night { Duty, Night }
import ./passenger { Berth, Booking, Breakfast, Bunk, Compartment, Door, Notice }
import ./round
import ./timetable { Car, Stop }

pub const aach = 1
pub const bern = 2
pub const chur = 3
pub const davos = 4
pub const enge = 5

pub fn at(text: Str) -> TimetableMinute { clock.parse(text) else panic("not a time") }

// The train divides at Chur. The front car goes on to Davos, and the rear one to Enge.
pub fn empty_night() -> Night {
  var night = Night(Duty { train: "Test", evening: time.Date { year: 2027, month: 1, day: 8 } })
  stops = [
    Stop { id: aach, name: "Aach", arrival: at("06:00"), recovery: 10 },
    Stop { id: bern, name: "Bern", arrival: at("06:10") },
    Stop { id: chur, name: "Chur", arrival: at("07:30"), recovery: 5 },
    Stop { id: davos, name: "Davos", arrival: at("09:00"), recovery: 7, only_car: :front },
    Stop { id: enge, name: "Enge", arrival: at("09:30"), recovery: 3, only_car: :rear },
  ]

  for stop in stops {
    night.put_stop(stop) catch _ { panic("the timetable was refused") }
  }

  night
}

pub fn berth(car: Car, compartment: Compartment, bunk: Bunk = :lower) -> Berth {
  Berth { door: Door { car, compartment }, bunk }
}

pub fn booking(
  name: Str,
  stop_id: Int,
  notice: Notice,
  eats: Bool = false,
  wake_at: Str? = none,
) -> Booking {
  breakfast = if eats { Breakfast { meal: :cooked, drink: :tea } } else { none }
  Booking { name, stop_id, notice, breakfast, wake_at: wake_at.map(text => at(text)) }
}

// There are few compartments, so that people often share one.
pub type FewCompartments = Int where 1 <= it <= 3
pub type StopId = Int where 1 <= it <= 5

// From 05:00 to 10:00, which is before the first stop to after the last.
pub type WakeTime = Int where 660 <= it <= 960

pub data Guest {
  car: Car,
  compartment: FewCompartments,
  bunk: Bunk,
  stop: StopId,
  notice: Notice,
  eats: Bool,
  wake_at: WakeTime?,
}

pub fn night_of(guests: [Guest], her_car: Car) -> Night {
  var night = empty_night()
  night.duty.her_car = her_car
  for guest in guests {
    place = berth(guest.car, guest.compartment, bunk: guest.bunk)
    if night.passengers.has(place) { continue }
    booked = booking("Guest", guest.stop, guest.notice, eats: guest.eats)
    night.board(place, Booking { ..booked, wake_at: guest.wake_at })
  }

  night
}

pub fn first_errand(night: Night, now: Minute) -> Errand? {
  round.plan(night, now).errands().first()
}
