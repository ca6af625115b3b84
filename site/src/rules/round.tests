import ./helpers { at, berth, booking }
import ./routes { aach, bern, chur, chur_route, enge }
import ./visits

// Each visit as its start and its jobs, such as "05:24 knock Ann, knock Bo".
fn round(night: Night, now: Str) -> List<Text> {
  visits.gather(plan(night, at(now)).steps).map(visit => {
    work = visit.steps.map(
      step => "{step.job.chore.name} {night.passengers[step.job.berth].booking.name}"
    )
    "{clock.show(visit.start)} {work.join(", ")}"
  })
}

expect plan(chur_route(), 0)
  == Round { steps: [], calls: [], handover: [], left_undone: [], to_strip: [], conflicts: [] }

test "people who share a compartment share its visits" {
  var night = chur_route()
  night.board(berth(:front, 1), booking("Ann", aach, 30, eats: true))
  night.board(berth(:front, 1, bunk: :upper), booking("Bo", bern, 30))
  expect round(night, "01:00")
    == ["05:21 knock Ann, knock Bo, tray Ann", "05:46 bedding Ann, bedding Bo"]
}

test "sharing a visit costs at most a quarter of an hour's sleep" {
  for (notice, first_visit) in [(45, "05:03 knock Ann, knock Bo"), (44, "05:04 knock Ann")] {
    var night = chur_route()
    night.board(berth(:front, 1), booking("Ann", aach, 50))
    night.board(berth(:front, 1, bunk: :upper), booking("Bo", bern, notice))
    expect round(night, "01:00")[0] == first_visit
  }
}

test "bedding isn't collected by the knock that wakes its owner" {
  var night = chur_route()
  night.board(berth(:front, 1), booking("Ann", aach, 15))
  expect round(night, "01:00") == ["05:39 knock Ann", "05:48 bedding Ann"]
}

test "someone in the wrong car is woken, and then moved before the divide" {
  var night = chur_route()
  night.board(berth(:front, 1), booking("Ann", enge, 30))
  expect round(night, "01:00") == ["06:54 knock Ann", "07:14 bedding Ann, move Ann"]
}

test "when time is short, knocks go ahead of trays, but a later sleeper is left alone" {
  var night = chur_route()
  night.board(berth(:front, 1), booking("Ann", aach, 30, eats: true))
  night.board(berth(:front, 2), booking("Bo", aach, 30))
  night.board(berth(:front, 3), booking("Cy", chur, 30))
  expect round(night, "05:25")[..2] == ["05:25 knock Ann, tray Ann", "05:29 knock Bo"]
  expect round(night, "05:27")[..3] == ["05:27 knock Ann", "05:29 knock Bo", "05:31 tray Ann"]
  expect round(night, "05:27").has("06:54 knock Cy")
}

test "a move goes ahead of its passenger's tray and bedding only when it would be late" {
  var night = chur_route()
  night.board(berth(:front, 1), booking("Ann", enge, 30, eats: true))
  expect round(night, "07:21") == ["07:21 knock Ann, tray Ann", "07:24 bedding Ann, move Ann"]
  expect round(night, "07:22")
    == ["07:22 knock Ann", "07:23 move Ann", "07:27 tray Ann", "07:29 bedding Ann"]
}

test "a job that's overdue stays in the round, where bedding follows the call" {
  var night = chur_route()
  night.board(berth(:front, 1), booking("Ann", aach, 30))
  expect round(night, "11:00") == ["11:00 knock Ann", "11:06 bedding Ann"]
}

test "nothing is planned during her rest" {
  var night = chur_route()
  night.board(berth(:front, 1), booking("Ann", aach, 30))
  night.duty.rests_until = at("05:40")
  expect round(night, "22:00") == ["05:40 knock Ann", "05:48 bedding Ann"]
}
