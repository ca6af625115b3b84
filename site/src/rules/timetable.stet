// The train's stops, and how early it could reach each of them when it's running late.
import json { Json }
import ./clock { Minute, TimetableMinute }

// The attendant's two sleeping cars. If the train divides, each goes with its own half.
pub type Car is Json = front | rear

pub fn Car.other(self) -> Car {
  claim result != self

  if self == :front { :rear } else { :front }
}

pub const max_recovery = 240
pub const max_delay = 720

pub type Name = Text where 1 <= it.size <= 200, "That name is too long."
pub type Recovery = Int where 0 <= it <= max_recovery, "Give 0 to 240 minutes."
pub type Lateness = Int where 0 <= it <= max_delay, "Give 0 to 720 minutes."

pub data Stop is Json {
  key id: Int,
  name: Name,
  arrival: TimetableMinute,
  // The minutes that a late train can make up since the stop before, by running faster or by
  // cutting a wait short.
  recovery: Recovery = 0,
  // After the train has divided, a stop is reached by just one of the cars.
  only_car: Car? = none,
}

// How late the train was when the attendant last heard.
pub data Delay is Json { minutes: Lateness = 0, reported_at: Minute = 0 }

// The latest report puts the train where the timetable has it at this time.
fn Delay.position(self) -> Minute { @reported_at - @minutes }

pub fn Delay.shifted(self, minutes: Int) -> Delay {
  Delay { ..self, reported_at: @reported_at + minutes }
}

pub type Problem = whole_train_after_divide | nowhere_to_divide

// The train stays whole until it divides, and it has a stop to divide at.
fn find_problem(stops: [Stop]) -> Problem? {
  for stop in stops {
    if stop.only_car is none { continue }
    if stops.any(other => other.only_car is none and other.arrival >= stop.arrival) {
      return :whole_train_after_divide
    }

    if stops.all(other => other.only_car is not none) { return :nowhere_to_divide }
  }

  none
}

pub type Timetable { pub readonly stops: List<Stop> = [] } where find_problem(stops) is none

pub Timetable is Json

// The stops may come in any order, and are kept in order of arrival.
pub fn Timetable.new(take stops: List<Stop>) -> Timetable fails Problem {
  claim if succeeds { is_permutation(result.stops, old stops) }

  stops.sort_by(stop => stop.arrival)
  if find_problem(stops) is some(problem) { fail problem }
  Timetable { stops }
}

pub fn Timetable.empty() -> Timetable { Timetable {} }

pub fn Timetable.stop(self, id: Int) -> Stop? {
  claim (result is none) == @stops.all(stop => stop.id != id)
  claim if result is some(stop) { stop.id == id and @stops.has(stop) }

  @stops.first_where(stop => stop.id == id)
}

// A new stop that took an old one's id would replace it, and take over its passengers.
pub fn Timetable.unused_id(self) -> Int {
  claim every stop in @stops { stop.id != result }

  (@stops.map(stop => stop.id).max() else 0) + 1
}

// The train divides at the last stop that both cars reach.
pub fn Timetable.divide(self) -> Stop? {
  claim (result is none) == @stops.all(stop => stop.only_car is none)
  claim if result is some(divide) {
    @stops.has(divide)
      and every stop in @stops { (stop.only_car is none) == (stop.arrival <= divide.arrival) }
  }

  if @stops.all(stop => stop.only_car is none) { return none }
  @stops.filter(stop => stop.only_car is none).max_by(stop => stop.arrival)
}

// The stop that can't take on any more slack.
pub data TooMuchSlack { name: Text }

// The train still runs the leg to a stop that's removed, so that leg's slack goes to the next stop
// on the line, or to each half's first if the train divided there.
pub fn Timetable.without(self, id: Int) -> Timetable fails Problem | TooMuchSlack {
  claim if succeeds { are_left_without(result.stops, self, id) }
  claim if succeeds {
    every stop in result.stops { slack_to(result.stops, stop) == slack_to(@stops, stop) }
  }

  gone = @stop(id) else return self
  var stops = @stops
  _ = stops.remove(@stops.find(gone) else panic("a stop isn't in its own timetable"))
  proof whole_train_comes_first(self)
  proof order_changes_nothing(stops + [gone], @stops)
  spec left = stops
  prove every goal: Stop {
    slack_to(left, goal) + slack_on(gone, goal) == slack_to(@stops, goal)
  }

  if not pass_slack_on(edit stops, gone, gone.only_car) and gone.only_car is none {
    _ = pass_slack_on(edit stops, gone, :front)
    _ = pass_slack_on(edit stops, gone, :rear)
  }

  prove every stop in stops { slack_to(stops, stop) == slack_to(@stops, stop) }
  spec unsorted = stops
  shorter = Timetable(stops)
  proof order_changes_nothing(shorter.stops, unsorted)
  shorter
}

proof fn whole_train_comes_first(timetable: Timetable) {
  claim every first in timetable.stops {
    every second in timetable.stops {
      if first.only_car is none and second.only_car is not none { first.arrival < second.arrival }
    }
  }
}

proof fn order_changes_nothing(stops: [Stop], reordered: [Stop]) {
  require is_permutation(stops, reordered)
  claim is_permutation(stops.map(without_slack), reordered.map(without_slack))
  claim every goal: Stop { slack_to(stops, goal) == slack_to(reordered, goal) }
}

// Whether `stops` are all but that one of `before`, and are unchanged apart from their slack.
pub spec fn are_left_without(stops: [Stop], before: Timetable, id: Int) -> Bool {
  gone = before.stop(id) else return stops == before.stops
  is_permutation(stops.map(without_slack) + [without_slack(gone)], before.stops.map(without_slack))
}

spec fn without_slack(stop: Stop) -> Stop { Stop { ..stop, recovery: 0 } }

// Gives the slack of `gone` to the next stop on a line, which is one car's or else the whole
// train's. Returns false if that line has no more stops.
fn pass_slack_on(edit stops: List<Stop>, gone: Stop, line: Car?) -> Bool {
  claim stops.map(without_slack) == (old stops).map(without_slack)
  claim stops.size == (old stops).size and every at in 0..stops.size {
    stops[at].arrival == (old stops)[at].arrival and stops[at].only_car == (old stops)[at].only_car
  }

  claim if succeeds {
    result == any stop in old stops { stop.only_car == line and stop.arrival >= gone.arrival }
  }

  claim if succeeds and not result { stops == old stops }
  claim if succeeds {
    every goal: Stop {
      spec is_on_the_way = (line is none or line == goal.only_car) and any stop in old stops {
        stop.only_car == line and gone.arrival <= stop.arrival <= goal.arrival
      }

      slack_to(stops, goal)
        == slack_to(old stops, goal) + if is_on_the_way { gone.recovery } else { 0 }
    }
  }

  next = stops
      .filter(stop => stop.only_car == line and stop.arrival >= gone.arrival)
      .min_by(stop => stop.arrival)
    else return false
  at = stops.find(next) else panic("a stop isn't in its own timetable")
  stops[at].recovery = Recovery.of(next.recovery + gone.recovery)
    else fail TooMuchSlack { name: next.name }
  true
}

// All the slack that a train passes through on its way to `goal`.
pub spec fn slack_to(stops: [Stop], goal: Stop) -> Int { stops.sum(leg => slack_on(leg, goal)) }

spec fn slack_on(leg: Stop, goal: Stop) -> Int {
  is_elsewhere = leg.arrival > goal.arrival or (leg.only_car is some(car) and goal.only_car != car)
  if is_elsewhere { 0 } else { leg.recovery }
}

// The minutes that can still be made up on the leg that ends at `leg`, by a train that's bound for
// `stop`. A leg that's nearly over can't give back more minutes than it has left.
fn allowance(leg: Stop, stop: Stop, delay: Delay) -> Int {
  is_on_the_way =
    leg.arrival <= stop.arrival and (leg.only_car is none or leg.only_car == stop.only_car)

  if is_on_the_way { min(leg.recovery, max(0, leg.arrival - delay.position())) } else { 0 }
}

// When the train reaches `stop` if it makes up every minute that it can. It's never early.
pub fn Timetable.earliest(self, stop: Stop, delay: Delay) -> Minute {
  claim stop.arrival <= result <= stop.arrival + delay.minutes

  // With no time to make up, the whole delay is there to be slept through.
  claim if @stops.all(leg => leg.recovery == 0) { result == stop.arrival + delay.minutes }

  // Otherwise, all is slept through that the legs on the way can't take back.
  claim result
    == stop.arrival + max(0, delay.minutes - @stops.sum(leg => best_gain(leg, stop, delay)))

  recoverable = @stops.sum(leg => allowance(leg, stop, delay))
  stop.arrival + max(0, delay.minutes - recoverable)
}

// When the train reaches this stop if it stays as late as it is.
pub fn Stop.expected(self, delay: Delay) -> Minute { @arrival + delay.minutes }

// Whether a train could make up `gain` minutes on the leg that ends at `leg`, after the delay was
// reported and before it reaches `stop`. A negative gain is more time lost.
spec fn is_possible_gain(gain: Int, leg: Stop, stop: Stop, delay: Delay) -> Bool {
  is_elsewhere = leg.arrival > stop.arrival or (leg.only_car is some(car) and stop.only_car != car)
  minutes_left = leg.arrival + delay.minutes - delay.reported_at
  gain <= 0 or (not is_elsewhere and gain <= leg.recovery and gain <= minutes_left)
}

// The most that a train could make up on this leg.
spec fn best_gain(leg: Stop, stop: Stop, delay: Delay) -> Int {
  claim is_possible_gain(result, leg, stop, delay)
  claim not is_possible_gain(result + 1, leg, stop, delay)

  if not is_possible_gain(1, leg, stop, delay) { return 0 }
  min(leg.recovery, leg.arrival + delay.minutes - delay.reported_at)
}

// However the rest of the night goes, the train doesn't pull in before the time that wake-ups are
// counted back from. `gains` has what it really makes up on each leg, by the id of the leg's stop.
pub proof fn is_never_caught_out(
  timetable: Timetable,
  stop: Stop,
  delay: Delay,
  gains: Map<Int, Int>,
) {
  require every leg in timetable.stops {
    is_possible_gain(gains.get(leg.id) else 0, leg, stop, delay)
  }

  spec gained = timetable.stops.sum(leg => gains.get(leg.id) else 0)
  claim stop.arrival + max(0, delay.minutes - gained) >= timetable.earliest(stop, delay)
}
