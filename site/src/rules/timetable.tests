import ./helpers { at }

fn stop(id: Int, arrival: Str, recovery: Recovery, only_car: Car? = none) -> Stop {
  Stop { id, name: "Stop {id}", arrival: at(arrival), recovery, only_car }
}

fn dividing() -> Timetable {
  Timetable([
    stop(5, "08:30", 3, only_car: :rear),
    stop(1, "23:30", 20),
    stop(2, "06:00", 10),
    stop(3, "07:00", 5),
    stop(4, "08:00", 7, only_car: :front),
  ])
}

fn earliest_times(minutes: Lateness, reported_at: Str) -> List<Text> {
  timetable = dividing()
  delay = Delay { minutes, reported_at: at(reported_at) }
  timetable.stops.map(it => clock.show(timetable.earliest(it, delay)))
}

test "a punctual train is never expected early" {
  expect earliest_times(0, "22:00") == ["23:30", "06:00", "07:00", "08:00", "08:30"]
}

test "recovery adds up along the way, and each half has only its own" {
  expect earliest_times(60, "22:00") == ["00:10", "06:30", "07:25", "08:18", "08:52"]
}

test "recovery that's behind the train no longer counts" {
  expect earliest_times(60, "03:00") == ["00:30", "06:50", "07:45", "08:38", "09:12"]
}

test "a small delay may vanish altogether" {
  expect earliest_times(12, "03:00")[1..] == ["06:02", "07:00", "08:00", "08:30"]
}

test "four minutes from a stop, only four can be made up before it" {
  expect earliest_times(60, "06:56")[1..3] == ["06:56", "07:51"]
}

test "the train divides at the last stop that both cars reach" {
  expect dividing().divide()?.id == 3
  expect Timetable([stop(1, "06:00", 0)]).divide() is none
}

test "a train that has divided doesn't join up again" {
  branch = stop(2, "07:00", 0, only_car: :rear)
  expect Timetable([branch]) fails :nowhere_to_divide
  expect Timetable([stop(1, "07:00", 0), branch]) fails :whole_train_after_divide
  expect Timetable([
    stop(1, "06:00", 0),
    branch,
    stop(3, "08:00", 0),
  ]) fails :whole_train_after_divide
}

type FewMinutes = Int where 0 <= it <= 20

// A leg takes `running` minutes at full speed, and the timetable gives it `slack` more.
data Leg { running: FewMinutes, slack: FewMinutes }

// The model is a train on a track, which is moved on a minute at a time. While it's late and the
// leg has slack left, it skips a minute of the timetable for nothing.
test "the earliest time is when a train that hurries really arrives" (
  legs: List<Leg>,
  late: Lateness,
  since_start: FewMinutes,
) {
  var stops = List<Stop>(), arrival = 0
  for id, leg in legs[..min(legs.size, 8)] {
    arrival += 1 + leg.running + leg.slack
    stops.push(Stop { id, name: "Stop", arrival, recovery: leg.slack })
  }

  timetable = Timetable(stops)
  delay = Delay { minutes: late, reported_at: since_start + late }
  var position: Int = since_start, now = delay.reported_at
  for next in stops.filter(it => it.arrival >= since_start) {
    var slack: Int = next.recovery
    while position < next.arrival {
      if now > position and slack > 0 { slack -= 1 } else { now += 1 }
      position += 1
    }

    expect timetable.earliest(next, delay) == now
  }
}
