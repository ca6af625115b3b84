// Where a passenger sleeps, what they've asked for, and what has been done for them.
import json { Json }
import ./clock { Minute, TimetableMinute }
import ./timetable { Car, Name }

pub const compartments_a_car = 12

pub type Compartment = Int where 1 <= it <= compartments_a_car
pub type Bunk is Json = lower | middle | upper

// A compartment's door, which up to three passengers share.
pub data Door is Json { car: Car, compartment: Compartment }
pub data Berth is Json { door: Door, bunk: Bunk }

// Sorts berths by car, compartment and bunk from the lowest.
pub fn Berth.place(self) -> (Int, Int, Int) { (Int(@door.car), @door.compartment, Int(@bunk)) }

// Every berth in a car, from its first compartment to its last.
pub fn berths_in(car: Car) -> List<Berth> {
  claim every berth in result { berth.door.car == car }

  var berths = List<Berth>()
  for compartment in 1..=compartments_a_car {
    for bunk in Bunk.all { berths.push(Berth { door: Door { car, compartment }, bunk }) }
  }

  berths
}

pub table Meal | label: Str {
  continental  | "Continental"
  cooked       | "Cooked"
  vegan        | "Vegan"
  porridge     | "Porridge"
  drink_only   | "Drink only"
}

pub type Drink is Json = coffee | tea | cocoa | juice

pub Meal is Json

pub data Breakfast is Json { meal: Meal, drink: Drink }

// How long before their stop a passenger wants to be woken.
pub type Notice = Int where 10 <= it <= 180, "Give 10 to 180 minutes."

pub data Booking is Json {
  name: Name,
  stop_id: Int,
  notice: Notice,
  breakfast: Breakfast? = none,
  // The time by the clock at which they've asked to be woken.
  wake_at: TimetableMinute? = none,
}

// What the attendant does for a passenger, in the order that she does it, and how long each takes.
pub table Chore | minutes: Int {
  knock         | 1
  tray          | 2
  bedding       | 2
  move          | 4
}

pub Chore is Json

// Missing one of these could cost a passenger their stop.
pub fn Chore.is_vital(self) -> Bool { self is :knock | :move }

// When each chore was done for a passenger, if it has been.
pub data Service is Json {
  woken_at: Minute? = none,
  fed_at: Minute? = none,
  stripped_at: Minute? = none,
  // This is set while they're sitting in the other car, away from their berth.
  moved_at: Minute? = none,
  // When she saw them off the train. That's done at its door, and isn't a chore at their berth.
  seen_off_at: Minute? = none,
}

pub fn Service.done_at(self, chore: Chore) -> Minute? {
  match chore {
    :knock => @woken_at
    :tray => @fed_at
    :bedding => @stripped_at
    :move => @moved_at
  }
}

pub fn Service.set(edit self, chore: Chore, done_at: Minute?) {
  claim @done_at(chore) == done_at
  claim @seen_off_at == old @seen_off_at
  claim every other: Chore {
    other == chore or @done_at(other) == (old self).done_at(other)
  }

  match chore {
    :knock => @woken_at = done_at
    :tray => @fed_at = done_at
    :bedding => @stripped_at = done_at
    :move => @moved_at = done_at
  }
}

pub fn Service.shifted(self, minutes: Int) -> Service {
  claim every chore: Chore {
    result.done_at(chore) == @done_at(chore).map(at => at + minutes)
  }

  claim result.seen_off_at == @seen_off_at.map(at => at + minutes)

  Service {
    woken_at: @woken_at.map(at => at + minutes),
    fed_at: @fed_at.map(at => at + minutes),
    stripped_at: @stripped_at.map(at => at + minutes),
    moved_at: @moved_at.map(at => at + minutes),
    seen_off_at: @seen_off_at.map(at => at + minutes),
  }
}

pub data Passenger is Json { booking: Booking, service: Service = Service {} }

pub fn Passenger.is_seen_off(self) -> Bool { @service.seen_off_at is not none }
