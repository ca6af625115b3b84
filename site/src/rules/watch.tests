import ./helpers { Guest, at, berth, booking, first_errand, night_of, steps_of }
import ./night { Margin }
import ./routes { chur, chur_route, davos }
import ./timetable { Car }

fn overtaken_at(night: Night, next: Errand, now: Minute) -> Overtaken? {
  overtaken(night, round.plan(night, now).left_undone, next, now)
}

type Hold = Int where 0 <= it <= 20

// The model is someone who watches the page from each tick until the next. Ten minutes after the
// divide at 07:30, they put what was left undone out of their mind.
test "a visit is doubted just when it has a job that wasn't next all the while" (
  guests: List<Guest>,
  her_car: Car,
  has_relief: Bool,
  margin: Margin,
  holds: List<Hold>,
) {
  set_time_limit(120s)
  var night = night_of(guests, her_car), now = at("22:00")
  night.duty.has_relief = has_relief
  night.duty.margin = margin
  for hold in holds[..min(holds.size, 8)] {
    start = (first_errand(night, now) else break).start()
    var watched = copy night
    if start + hold > at("07:40") {
      for job in round.plan(night, start + hold).left_undone {
        watched.tick(job.berth, job.chore, now)
      }
    }

    minutes = [now] + List.filled_by(hold + 1, late => start + late)
    seen = minutes.filter_map(minute => first_errand(watched, minute))
    now = start + hold
    next = first_errand(night, now) else break
    was_next = seen.all(shown => match next {
      :visit(visit) => visit.steps.all(step => steps_of(shown).any(other => other.job == step.job))
      :call(call) => shown is :call(other) and other.stop == call.stop
    })

    expect (overtaken_at(night, next, now) is none) == was_next
    next.tick_off(edit night, now)
  }
}

// Bo's knock goes first at 07:30, but there's time for Ann's bedding once the other car has gone.
test "a visit is doubted if the divide has given it back its place" {
  var night = chur_route()
  for (place, name) in [(berth(:front, 1), "Ann"), (berth(:rear, 1), "Cy")] {
    night.board(place, booking(name, chur, 30))
    night.tick(place, :knock, at("06:55"))
    night.see_off(place, at("06:55"))
  }

  night.board(berth(:front, 2), booking("Bo", davos, 85))
  expect first_errand(night, at("07:30"))?.door() == berth(:front, 2).door
  next = first_errand(night, at("07:31")) else panic("no visit is left")
  expect next.door() == berth(:front, 1).door
  expect overtaken_at(night, next, at("07:31"))?.errand.spot == :compartment(berth(:front, 2).door)
}

// Bo's knock is first until 07:30 and again from 07:35, but in between she's sent for the bedding.
test "a knock is doubted if another visit was next just after the divide" {
  var night = chur_route()
  for place in [berth(:front, 1), berth(:rear, 1)] {
    night.board(place, booking("Guest", chur, 30))
    night.tick(place, :knock, at("07:30"))
    night.see_off(place, at("07:30"))
  }

  night.board(berth(:front, 2), booking("Bo", davos, 83))
  expect first_errand(night, at("07:30"))?.door() == berth(:front, 2).door
  expect first_errand(night, at("07:31"))?.door() == berth(:front, 1).door
  next = first_errand(night, at("07:35")) else panic("no visit is left")
  expect next.door() == berth(:front, 2).door
  expect overtaken_at(night, next, at("07:35"))?.errand.spot == :compartment(berth(:front, 1).door)
}
