import ./helpers { at, berth, booking }
import ./routes { aach, chur, chur_route, davos, enge, night_with_stops }
import ./timetable { Recovery }

test "a berth takes one passenger, who needs a stop that's in the timetable" {
  var night = chur_route()
  night.board(berth(:front, 1), booking("Ann", aach, 30))
  night.board(berth(:front, 2), booking("Bo", aach, 30))
  expect night.board(berth(:front, 1), booking("Cy", aach, 30)) fails :berth_taken
  expect night.board(berth(:front, 3), booking("Cy", 99, 30)) fails :no_such_stop
  expect night.amend(berth(:front, 2), berth(:front, 1), booking("Bo", aach, 30)) fails :berth_taken
}

test "a stop stays in the timetable while someone is going there" {
  var night = chur_route()
  night.board(berth(:front, 1), booking("Ann", aach, 30))
  expect night.remove_stop(aach) fails Refusal.stop_in_use
  night.remove_passenger(berth(:front, 1))
  night.remove_stop(aach)
  expect night.timetable.stops.size == 4
}

type Hour = Int where 0 <= it <= 2

// There are few hours, so that stops often tie.
data Call { hour: Hour, recovery: Recovery, only_car: Car? }

fn night_calling_at(calls: [Call]) -> Night {
  var night = night_with_stops([])
  night.put_stop(Stop { id: -1, name: "First", arrival: at("22:00") })
  for id, call in calls[..min(calls.size, 8)] {
    arrival = at(if call.only_car is none { "03:00" } else { "09:00" }) + 60 * call.hour
    night.put_stop(Stop {
      id,
      name: "Stop",
      arrival,
      recovery: call.recovery,
      only_car: call.only_car,
    })
  }

  night
}

// The model is each car's own list of stops, down which its slack is added up.
fn slack_of_car(night: Night, car: Car, until: Minute) -> Int {
  night.timetable.stops
    .filter(stop => stop.only_car != car.other() and stop.arrival <= until)
    .sum(stop => stop.recovery)
}

test "removing a stop leaves each car all its slack, unless the next stop can't hold it" (
  calls: List<Call>,
) {
  before = night_calling_at(calls)
  for gone in before.timetable.stops[1..] {
    var night = copy before
    night.remove_stop(gone.id) catch _ {
      expect night == before
      expect Car.all.any(car => {
        next = before.timetable.stops.first_where(
          it => it != gone and it.only_car != car.other() and it.arrival >= gone.arrival
        )
        gone.only_car != car.other() and next is some(it) and it.recovery + gone.recovery > 240
      })

      continue
    }

    expect night.timetable.stops.size == before.timetable.stops.size - 1
    for stop in night.timetable.stops {
      car = stop.only_car else :front
      expect slack_of_car(night, car, stop.arrival) == slack_of_car(before, car, stop.arrival)
    }
  }
}

test "a second tick keeps the time of the first" {
  var night = chur_route()
  here = berth(:front, 1)
  night.board(here, booking("Ann", aach, 30))
  night.tick(here, :knock, at("05:20"))
  night.tick(here, :knock, at("05:50"))
  expect night.passengers[here].service.woken_at == at("05:20")
  night.untick(here, :knock)
  expect night.passengers[here].service.woken_at is none
}

test "the wrong car is the one that turns off before the stop" {
  for (stop, is_wrong) in [(chur, false), (davos, false), (enge, true)] {
    var night = chur_route()
    here = berth(:front, 1)
    night.board(here, booking("Ann", stop, 30))
    expect night.is_in_wrong_car(here, night.passengers[here]) == is_wrong
  }
}

test "someone who was moved and then changes their stop has to be moved back" {
  var night = chur_route()
  here = berth(:front, 1)
  night.board(here, booking("Ann", enge, 30))
  for _ in 0..2 {
    night.tick(here, :move, at("07:00"))
    expect not night.is_in_wrong_car(here, night.passengers[here])
  }

  night.amend(here, here, booking("Ann", davos, 30))
  expect night.is_in_wrong_car(here, night.passengers[here])
  night.tick(here, :move, at("07:10"))
  expect not night.is_in_wrong_car(here, night.passengers[here])
}

test "a saved night reads back, unless a passenger's stop is missing" {
  var night = chur_route()
  night.board(berth(:rear, 12, bunk: :upper), booking("Ann", enge, 30, eats: true))
  night.report_delay(25, at("02:00"))
  saved = json.encode(night)
  expect json.try_decode<Night>(saved) == night
  expect json.try_decode<Night>(saved.replace(`"stop_id":5`, `"stop_id":6`)) is none
}

test "someone who was walked through, and is then given a berth there, is in the right car" {
  var night = chur_route()
  (old_berth, new_berth) = (berth(:front, 1), berth(:rear, 1))
  night.board(old_berth, booking("Ann", enge, 30))
  night.tick(old_berth, :move, at("07:00"))
  night.amend(old_berth, new_berth, booking("Ann", enge, 30))
  expect not night.is_in_wrong_car(new_berth, night.passengers[new_berth])
}

// The page wrote this before it kept the delay that stood at the divide.
const older_night = `{"duty":{"train":"Test","evening":"2027-01-08","front_number":"1","rear_number":"2","her_car":"front","has_relief":true,"margin":5},"timetable":{"stops":[{"id":1,"name":"Basel","arrival":820,"recovery":0},{"id":2,"name":"Olten","arrival":855,"recovery":8,"only_car":"rear"}]},"passengers":[[{"door":{"car":"rear","compartment":3},"bunk":"lower"},{"booking":{"name":"Walter","stop_id":2,"notice":30},"service":{}}]],"delay":{"minutes":10,"reported_at":815}}`

test "an older saved night opens, and its jobs are settled under the delay that it has" {
  var night = json.decode<Night>(older_night)
  expect json.encode(night)
    == older_night
      .replace(`"margin":5`, `"margin":5,"strips_beds_later":false`)
      .replace(`815}}`, `815},"watch":{"since":0,"sightings":[]}}`)
  expect night.passengers.all((_, passenger) => not passenger.is_seen_off())
  expect night.passengers.all((_, passenger) => passenger.booking.wake_at is none)
  night.report_delay(4, at("07:55"))
  expect night.sharing_delay(at("07:55")) == Delay { minutes: 10, reported_at: at("07:35") }
}

test "the jobs are shared afresh until the very minute that the train is due at the divide" {
  for (minutes, shared_under) in [(19, 0), (20, 20)] {
    var night = chur_route()
    night.report_delay(minutes, at("07:50"))
    expect night.sharing_delay(at("08:00")).minutes == shared_under
  }
}

test "a delay that shrinks, so that the divide is suddenly behind her, moves no job" {
  var night = chur_route()
  night.report_delay(30, at("07:00"))
  night.report_delay(5, at("07:45"))
  expect night.sharing_delay(at("07:45")).minutes == 30
}

test "a new night forgets the last one's divide" {
  var night = chur_route()
  night.report_delay(5, at("08:00"))
  expect night.again(night.duty) == chur_route()
}

test "seeing off keeps its first time through a delay, a new berth, a new date and a reload" {
  var night = chur_route()
  (here, there) = (berth(:front, 1), berth(:rear, 2))
  night.board(here, booking("Ann", aach, 30))
  night.see_off(here, at("06:01"))
  night.see_off(here, at("06:09"))
  night.report_delay(40, at("06:10"))
  night.amend(here, there, booking("Ann", chur, 30))
  was = night.duty.evening
  night.duty.evening = time.Date { year: 2027, month: 1, day: 7 }
  night.follow_date(was)
  expect json.decode<Night>(json.encode(night)).passengers[there].service
    == Service { seen_off_at: at("06:01") + 24 * 60 }
}
