import ./helpers { at, berth, booking }
import ./routes { aach, chur_route, davos, enge }

fn deadlines(night: Night) -> List<Text> {
  outstanding(night).map(job => "{job.chore.name} {clock.show(job.due)}")
}

test "each job is counted back from the stop" {
  var night = chur_route()
  night.board(berth(:front, 1), booking("Ann", aach, 40, eats: true))
  expect deadlines(night) == ["knock 05:20", "tray 05:35", "bedding 05:55"]
}

test "a delay gives only the sleep that the train can't take back" {
  var night = chur_route()
  here = berth(:front, 1)
  night.board(here, booking("Ann", davos, 30))
  night.report_delay(60, at("03:00"))
  expect deadlines(night) == ["knock 09:08", "bedding 09:33"]
  expect extra_sleep(night, here, night.passengers[here]) == 38
}

test "breakfast doesn't cut short the sleep of someone who wants little notice" {
  var night = chur_route()
  night.board(berth(:front, 1), booking("Ann", aach, 15, eats: true))
  expect deadlines(night) == ["knock 05:45", "tray 05:45", "bedding 05:55"]
}

test "someone in the wrong car is served as if the divide were their stop" {
  var night = chur_route()
  night.board(berth(:front, 1), booking("Ann", enge, 30, eats: true))
  expect deadlines(night) == ["knock 07:00", "tray 07:05", "bedding 07:25", "move 07:30"]
}

test "the car that she doesn't stay with is finished before the divide" {
  var night = chur_route()
  night.board(berth(:rear, 1), booking("Ann", enge, 30, eats: true))
  expect deadlines(night) == ["knock 07:15", "tray 07:15", "bedding 07:30"]
  night.duty.her_car = :rear
  expect deadlines(night) == ["knock 09:00", "tray 09:05", "bedding 09:25"]
}

test "what has been served isn't owed again after a new delay" {
  var night = chur_route()
  here = berth(:front, 1)
  night.board(here, booking("Ann", aach, 40, eats: true))
  night.tick(here, :knock, at("05:15"))
  night.tick(here, :tray, at("05:30"))
  night.report_delay(120, at("05:31"))
  expect deadlines(night) == ["bedding 07:45"]
}

test "bedding that's left in the other car after a move is still due before the divide" {
  var night = chur_route()
  here = berth(:rear, 1)
  night.board(here, booking("Ann", davos, 30))
  night.tick(here, :knock, at("06:00"))
  night.tick(here, :move, at("06:30"))
  expect deadlines(night) == ["bedding 07:30"]
}

test "a time by the clock is the knock's deadline under any delay, and moves no other job" {
  var night = chur_route()
  night.board(berth(:front, 1), booking("Ann", davos, 30, eats: true, wake_at: "06:30"))
  expect deadlines(night) == ["knock 06:30", "tray 08:35", "bedding 08:55"]
  night.report_delay(60, at("03:00"))
  expect deadlines(night) == ["knock 06:30", "tray 09:13", "bedding 09:33"]
}

test "a time can be any in the night, which runs from 18:00 to 17:59" {
  (asked, knock) =
    each(("18:00", "18:00"), ("23:50", "23:50"), ("00:00", "00:00"), ("17:59", "08:30"))
  var night = chur_route()
  night.board(berth(:front, 1), booking("Ann", davos, 30, wake_at: asked))
  expect deadlines(night)[0] == "knock {knock}"
}

test "a time that would cut the notice short holds only once the train is late enough" {
  (delay, knock) = each((0, "08:30"), (36, "08:44"), (37, "08:45"), (90, "08:45"))
  var night = chur_route()
  night.board(berth(:front, 1), booking("Ann", davos, 30, wake_at: "08:45"))
  night.report_delay(delay, at("03:00"))
  expect deadlines(night)[0] == "knock {knock}"
}

test "a time after the divide holds only if someone will be there to knock, and there's no move" {
  (stop, has_relief, knock) =
    each((enge, true, "08:00"), (enge, false, "07:15"), (davos, true, "07:00"))
  var night = chur_route()
  night.duty.has_relief = has_relief
  night.board(berth(:rear, 1), booking("Ann", stop, 30, wake_at: "08:00"))
  expect deadlines(night)[0] == "knock {knock}"
}

test "with a time and little notice, the tray is still due at the start of the notice" {
  var night = chur_route()
  night.board(berth(:front, 1), booking("Ann", aach, 15, eats: true, wake_at: "05:00"))
  expect deadlines(night) == ["knock 05:00", "tray 05:45", "bedding 05:55"]
}
