import ./helpers { FewCompartments, StopId, at, berth, booking }
import ./night { Margin }
import ./passenger { Bunk }
import ./round
import ./routes {
  aach, ann_for_aach, ann_ready_to_leave, basel, basel_route, bern, chur_route, mainz, zurich,
}
import ./schedule { Step }

// Each job and call with its start, such as "05:04 knock Ann" or "05:40 Aach Ann Cy".
fn timeline(night: Night, now: Str) -> List<Text> {
  planned = round.plan(night, at(now))
  work = planned.steps.map(
    step => (step.start, "{step.job.chore.name} {night.passengers[step.job.berth].booking.name}")
  )

  calls = planned.calls.map(call => {
    names = call.berths.map(place => night.passengers[place].booking.name)
    (call.start, "{call.stop.name} {names.join(" ")}")
  })

  (work + calls).sorted().map(((start, what)) => "{clock.show(start)} {what}")
}

test "a call has everyone for its stop who isn't seen off, and the other half's stops have none" {
  var night = basel_route()
  night.board(berth(:rear, 5), booking("Cy", aach, 30))
  night.board(berth(:front, 2), booking("Zoe", zurich, 30))
  night.board(berth(:rear, 3), booking("Walter", bern, 30))
  night.board(berth(:front, 1), booking("Ann", aach, 30))
  expect calls_left(night, 0).map(call => (call.start, call.berths))
    == [(at("05:40"), [berth(:front, 1), berth(:rear, 5)]), (at("08:45"), [berth(:front, 2)])]

  night.duty.her_car = :rear
  night.see_off(berth(:front, 1), at("05:41"))
  expect calls_left(night, at("05:44")).map(call => (call.start, call.berths))
    == [(at("05:44"), [berth(:rear, 5)]), (at("08:15"), [berth(:rear, 3)])]
}

test "a call waits for her rest, and for the call before it" {
  var night = ann_ready_to_leave()
  night.put_stop(Stop { id: 9, name: "Aach Süd", arrival: at("05:41") })
  night.board(berth(:front, 2), booking("Bo", 9, 30))
  night.tick(berth(:front, 2), :knock, at("05:05"))
  night.tick(berth(:front, 2), :bedding, at("05:30"))
  expect timeline(night, "05:30") == ["05:40 Aach Ann", "05:43 Aach Süd Bo"]
  night.duty.rests_until = at("06:00")
  expect timeline(night, "05:30") == ["06:00 Aach Ann", "06:03 Aach Süd Bo"]
}

test "a knock that would overlap a call, or the walk from it, is brought forward" {
  (car, notice, expected) = each(
    (Car.front, 110, "05:40 Aach Ann, 05:44 knock Ben"),
    (Car.front, 111, "05:38 knock Ben, 05:40 Aach Ann"),
    (Car.rear, 110, "05:37 knock Ben, 05:40 Aach Ann"),
  )

  var night = ann_for_aach()
  night.board(berth(car, 3), booking("Ben", basel, notice))
  expect timeline(night, "03:00")[2..4].join(", ") == expected
  expect round.plan(night, at("03:00")).conflicts == []
}

test "what there's no longer time for follows the call" {
  var night = ann_ready_to_leave()
  night.board(berth(:front, 3), booking("Ben", basel, 111))
  expect timeline(night, "05:39")[..2] == ["05:40 Aach Ann", "05:44 knock Ben"]
  expect round.plan(night, at("05:39")).conflicts == []

  night.remove_passenger(berth(:front, 3))
  night.untick(berth(:front, 1), :bedding)
  expect timeline(night, "05:39") == ["05:40 Aach Ann", "05:44 bedding Ann"]
}

test "a knock that would miss its deadline goes first, but no tray or bedding goes with it" {
  var night = ann_ready_to_leave()
  night.board(berth(:front, 3), booking("Ben", basel, 118))
  expect timeline(night, "05:39")[..2] == ["05:39 knock Ben", "05:41 Aach Ann"]
  expect round.plan(night, at("05:39")).conflicts == []
  expect timeline(ann_for_aach(eats: true), "05:42")
    == ["05:42 knock Ann", "05:44 Aach Ann", "05:48 tray Ann", "05:50 bedding Ann"]
}

test "a call waits only until the other knocks can follow it in time" {
  var night = ann_ready_to_leave()
  night.board(berth(:front, 3), booking("Ben", basel, 118))
  night.board(berth(:front, 4), booking("Di", basel, 114))
  expect timeline(night, "05:39")[..3] == ["05:39 knock Ben", "05:41 Aach Ann", "05:45 knock Di"]
}

test "a knock that still fits before a call isn't held back by bedding that doesn't" {
  var night = ann_for_aach()
  night.tick(berth(:front, 1), :knock, at("05:05"))
  night.board(berth(:front, 3), booking("Ben", basel, 111))
  expect timeline(night, "05:38")[..3] == ["05:38 knock Ben", "05:40 Aach Ann", "05:44 bedding Ann"]
}

test "the minutes of one call aren't a gap before the next" {
  var night = ann_for_aach()
  night.board(berth(:front, 2), booking("Bo", mainz, 30))
  night.board(berth(:front, 3), booking("Ben", basel, 112))
  for compartment in 1..=2 { night.tick(berth(:front, compartment), :knock, at("03:00")) }
  expect timeline(night, "05:40")[..3] == ["05:40 Mainz Bo", "05:43 Aach Ann", "05:47 knock Ben"]
}

test "a call doesn't wait for a knock if going by deadline lets them all follow it" {
  var night = ann_ready_to_leave()
  night.board(berth(:rear, 1), booking("Al", basel, 125))
  night.board(berth(:rear, 1, bunk: :upper), booking("Bo", basel, 113))
  night.board(berth(:rear, 2, bunk: :upper), booking("Cy", basel, 111))
  night.board(berth(:rear, 2), booking("Di", basel, 107))
  expect timeline(night, "05:38")[..4]
    == ["05:38 knock Al", "05:41 Aach Ann", "05:46 knock Bo", "05:48 knock Cy"]
}

type FewMinutes = Int where 0 <= it <= 30

// Someone for a later stop wants to be woken this long after 05:55, so that their knock, and any
// move, is due around the calls at 06:00, 06:10 and 06:35.
data Rider {
  car: Car,
  compartment: FewCompartments,
  bunk: Bunk,
  stop: StopId,
  wakes: FewMinutes,
  eats: Bool,
  is_awake: Bool,
}

fn busy_night(riders: [Rider], her_car: Car, margin: Margin) -> Night {
  var night = chur_route()
  (night.duty.her_car, night.duty.margin) = (her_car, margin)
  for stop in copy night.timetable.stops[2..] {
    night.put_stop(Stop {
      ..stop,
      arrival: at(if stop.only_car is none { "06:35" } else { "06:40" }),
    })
  }

  for rider in riders {
    place = berth(rider.car, rider.compartment, bunk: rider.bunk)
    if night.passengers.has(place) { continue }
    night.board(place, booking("Guest", rider.stop, 40 - rider.wakes, eats: rider.eats))
    if rider.stop == 1 or (rider.stop != 3 and rider.is_awake) { night.tick(place, :knock, 0) }
  }

  night
}

fn walk(night: Night, step: Step) -> Int {
  if step.job.berth.door.car == night.duty.her_car { 1 } else { 2 }
}

test "a call waits for each knock or move that would be late, and never for a tray or bedding" (
  riders: List<Rider>,
  her_car: Car,
  margin: Margin,
) {
  set_time_limit(120s)
  night = busy_night(riders, her_car, margin)
  var bare = copy night
  for place, _ in night.passengers {
    for chore in [Chore.tray, :bedding] { bare.tick(place, chore, 0) }
  }

  for now in at("05:45")..at("06:40") {
    (planned, without) = (round.plan(night, now), round.plan(bare, now))
    for index, call in planned.calls {
      expect call.start <= without.calls[index].start
      expect planned.steps.all(
        step => step.start < call.start or step.job.chore is :tray | :bedding or not step.is_late()
      )

      // Had the last job that it waits for followed it instead, that or another would be late.
      on_time = max(night.earliest(call.stop), planned.calls[..index].last()?.end() else now)
      if call.start == on_time { continue }
      vital = planned.steps.filter(step => step.job.chore is :knock | :move)
      last = vital.count(step => step.start < call.start) - 1
      sooner = max(on_time, vital[..last].last().map(it => it.end() + walk(night, it)) else now)
      var minute = sooner + 3 + walk(night, vital[last]), is_any_late = false
      for at_step in last..vital.size {
        job = vital[at_step].job
        if at_step > last {
          minute += schedule.minutes_to_walk(vital[at_step - 1].job.berth.door, job.berth.door)
        }

        minute += job.chore.minutes
        is_any_late = is_any_late or minute > job.due
      }

      expect is_any_late
    }
  }
}
