import ./helpers { at, berth, booking }
import ./round
import ./route { aach, ann_for_aach, ann_ready_to_leave, basel, basel_route, bern, zurich }

// Each job and call with its start, such as "05:04 knock Ann" or "05:40 Aach Ann Cy".
fn timeline(night: Night, now: Str) -> List<Text> {
  planned = round.plan(night, at(now))
  work = planned.steps.map(
    step => (step.start, "{step.job.chore.name} {night.passengers[step.job.berth].booking.name}")
  )

  calls = planned.calls.map(call => {
    names = call.berths.map(place => night.passengers[place].booking.name)
    (call.start, "{call.stop.name} {names.join(" ")}")
  })

  (work + calls).sorted().map(((start, what)) => "{clock.show(start)} {what}")
}

test "a call has everyone for its stop who isn't seen off, and the other half's stops have none" {
  var night = basel_route()
  night.board(berth(:rear, 5), booking("Cy", aach, 30))
  night.board(berth(:front, 2), booking("Zoe", zurich, 30))
  night.board(berth(:rear, 3), booking("Walter", bern, 30))
  night.board(berth(:front, 1), booking("Ann", aach, 30))
  expect calls_left(night, 0).map(call => (call.start, call.berths))
    == [(at("05:40"), [berth(:front, 1), berth(:rear, 5)]), (at("08:45"), [berth(:front, 2)])]

  night.duty.her_car = :rear
  night.see_off(berth(:front, 1), at("05:41"))
  expect calls_left(night, at("05:44")).map(call => (call.start, call.berths))
    == [(at("05:44"), [berth(:rear, 5)]), (at("08:15"), [berth(:rear, 3)])]
}

test "a call waits for her rest, and for the call before it" {
  var night = ann_ready_to_leave()
  night.put_stop(Stop { id: 9, name: "Aach Süd", arrival: at("05:41") })
  night.board(berth(:front, 2), booking("Bo", 9, 30))
  night.tick(berth(:front, 2), :knock, at("05:05"))
  night.tick(berth(:front, 2), :bedding, at("05:30"))
  expect timeline(night, "05:30") == ["05:40 Aach Ann", "05:43 Aach Süd Bo"]
  night.duty.rests_until = at("06:00")
  expect timeline(night, "05:30") == ["06:00 Aach Ann", "06:03 Aach Süd Bo"]
}

test "a knock that would overlap a call, or the walk from it, is brought forward" {
  (car, notice, expected) = each(
    (Car.front, 110, "05:40 Aach Ann, 05:44 knock Ben"),
    (Car.front, 111, "05:38 knock Ben, 05:40 Aach Ann"),
    (Car.rear, 110, "05:37 knock Ben, 05:40 Aach Ann"),
  )

  var night = ann_for_aach()
  night.board(berth(car, 3), booking("Ben", basel, notice))
  expect timeline(night, "03:00")[2..4].join(", ") == expected
  expect round.plan(night, at("03:00")).conflicts == []
}

test "what there's no longer time for follows the call" {
  var night = ann_ready_to_leave()
  night.board(berth(:front, 3), booking("Ben", basel, 111))
  expect timeline(night, "05:39")[..2] == ["05:40 Aach Ann", "05:44 knock Ben"]
  expect round.plan(night, at("05:39")).conflicts == []

  night.remove_passenger(berth(:front, 3))
  night.untick(berth(:front, 1), :bedding)
  expect timeline(night, "05:39") == ["05:40 Aach Ann", "05:44 bedding Ann"]
}

test "a knock that would miss its deadline goes first, but no tray or bedding goes with it" {
  var night = ann_ready_to_leave()
  night.board(berth(:front, 3), booking("Ben", basel, 118))
  expect timeline(night, "05:39")[..2] == ["05:39 knock Ben", "05:41 Aach Ann"]
  expect round.plan(night, at("05:39")).conflicts == []
  expect timeline(ann_for_aach(eats: true), "05:42")
    == ["05:42 knock Ann", "05:44 Aach Ann", "05:48 tray Ann", "05:50 bedding Ann"]
}

test "a call waits only until the other knocks can follow it in time" {
  var night = ann_ready_to_leave()
  night.board(berth(:front, 3), booking("Ben", basel, 118))
  night.board(berth(:front, 4), booking("Di", basel, 114))
  expect timeline(night, "05:39")[..3] == ["05:39 knock Ben", "05:41 Aach Ann", "05:45 knock Di"]
}
