// How the page names things, where more than one view needs to.
import ./rules/errands { Spot }
import ./rules/jobs { Job }
import ./rules/night { Duty, Refusal }
import ./rules/passenger { Berth, Breakfast, Chore, Door, Passenger }
import ./rules/timetable { Car, Problem }

pub fn car(duty: Duty, which: Car) -> Text { "car {duty.number_of(which)}" }

// A door as it's written on a tray, such as "21/4".
pub fn door(duty: Duty, which: Door) -> Text { "{duty.number_of(which.car)}/{which.compartment}" }

pub fn berth(duty: Duty, which: Berth) -> Text { "{door(duty, which.door)} {which.bunk.name}" }

pub fn kind_of(spot: Spot) -> Text {
  if spot is :station(_) { "call" } else { "visit" }
}

pub fn place_of(duty: Duty, spot: Spot) -> Text {
  match spot {
    :compartment(which) => door(duty, which)
    :station(name) => name
  }
}

// Where a job is, if it isn't at the berth. Someone who has been moved leaves only their bedding.
pub fn moved_to(duty: Duty, job: Job, passenger: Passenger) -> Text? {
  if job.chore == :bedding or passenger.service.moved_at is none { return none }
  "now in {car(duty, job.berth.door.car.other())}"
}

pub fn breakfast(order: Breakfast) -> Text {
  if order.meal == :drink_only {
    "Just {order.drink.name}"
  } else {
    "{order.meal.label} with {order.drink.name}"
  }
}

pub table chore(which: Chore) -> Str {
  :knock   => "Wake"
  :tray    => "Tray for"
  :bedding => "Bedding from"
  :move    => "Move"
}

pub table chore_done(which: Chore) -> Str {
  :knock   => "Woken"
  :tray    => "Served breakfast"
  :bedding => "Bedding collected"
  :move    => "Moved"
}

pub table refusal(why: Refusal) -> Str {
  :berth_taken       => "Someone else has that berth."
  :berth_empty       => "This passenger is no longer in that berth."
  :no_such_stop      => "That stop is no longer in the timetable."
  :stop_in_use       => "Passengers are going to this stop. Change their stops first."
  :changed_meanwhile => "This has changed since you opened it, so nothing was saved. Open it again."
  :would_hand_over   => "The train has divided, and this would put a knock of yours in a note that your colleague hasn't seen. Nothing was saved."
  :would_take_back   => "The train has divided, and this would take a knock out of your colleague's note and give it to you. Nothing was saved."
}

pub table timetable_problem(which: Problem) -> Str {
  :whole_train_after_divide => "Every stop of the whole train has to come before those that only one car reaches."
  :nowhere_to_divide        => "The train needs a stop to divide at, which the whole train reaches first."
}

// What a form says when it can't be saved as it is.
pub data Unfinished { advice: Text }
