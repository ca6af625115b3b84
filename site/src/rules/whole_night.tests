// Plays whole nights, with an attendant who does just what the round says.
import json
import ./clock { Minute }
import ./errands { Errand }
import ./helpers { Guest, WakeTime, at, booking, first_errand, night_of, steps_of }
import ./jobs { Job }
import ./night { Margin, Night }
import ./passenger { Berth, Booking, Chore, berths_in }
import ./round
import ./routes { aach, chur, chur_route, davos, enge }
import ./timetable { Car, Stop }

type Late = Int where 0 <= it <= 200

data Done { berth: Berth, chore: Chore, at: Minute }

// The jobs that were left undone, as if she did them all now.
fn catch_up(left_undone: [Job], now: Minute) -> List<Done> {
  left_undone.map(job => Done { berth: job.berth, chore: job.chore, at: now })
}

// Those whom this errand sees off before they've had their breakfast.
fn leave_unfed(night: Night, errand: Errand) -> List<Berth> {
  :call(call) = errand else return []
  call.berths.filter(place => {
    guest = night.passengers[place]
    guest.booking.breakfast is not none and guest.service.fed_at is none
  })
}

// She hears the next of the delays after each errand. With none, no conflict may come up, nothing
// may be left undone and nobody may leave unfed. Returns what she did, and who left unfed.
fn work_through(edit night: Night, delays: [Late]) -> (List<Done>, List<Berth>) {
  var unfed = List<Berth>(), seen_off = List<Berth>()
  var done = List<Done>(), now = at("22:00"), heard = 0
  loop {
    planned = round.plan(night, now)
    expect planned.conflicts.is_empty() or not delays.is_empty()
    expect planned.left_undone.is_empty() or not delays.is_empty()
    errand = planned.errands().first() else {
      for place, guest in night.passengers {
        is_hers = night.stop_of(guest).only_car != night.duty.her_car.other()
        expect seen_off.count(it => it == place) == if is_hers { 1 } else { 0 }
      }

      return (done + catch_up(planned.left_undone, now), unfed)
    }

    if errand is :call(call) {
      seen_off.extend(call.berths)
      unfed.append(leave_unfed(night, errand))
      expect (call.start == night.earliest(call.stop) and unfed.is_empty()) or not delays.is_empty()
    }

    now = errand.end()
    errand.tick_off(edit night, now)
    for step in steps_of(errand) {
      done.push(Done { berth: step.job.berth, chore: step.job.chore, at: now })
    }

    if delays.get(heard) is some(minutes) { night.report_delay(minutes, now) }
    heard += 1
  }
}

fn times(done: [Done], place: Berth, chore: Chore) -> List<Minute> {
  done.filter(it => it.berth == place and it.chore == chore).map(it => it.at)
}

// A plain model of the train, which makes up what it can on each leg in turn.
fn fastest_arrival(night: Night, stop_id: Int, late: Int) -> Minute {
  goal = night.timetable.stop(stop_id) else panic("no such stop")
  var behind = late
  for stop in night.timetable.stops {
    if stop.only_car is none or stop.id == stop_id { behind = max(0, behind - stop.recovery) }
    if stop.id == stop_id { break }
  }

  goal.arrival + behind
}

test "following the round serves everyone in order and in time" (
  guests: List<Guest>,
  her_car: Car,
  late: Late,
) {
  set_time_limit(120s)
  var night = night_of(guests, her_car)
  night.report_delay(late, at("22:00"))
  (done, _) = work_through(edit night, [])
  divides_at = fastest_arrival(night, chur, late)
  for place, guest in night.passengers {
    arrival = fastest_arrival(night, guest.booking.stop_id, late)
    [knock] = times(done, place, :knock) else panic("not exactly one knock")
    [bedding] = times(done, place, :bedding) else panic("not exactly one collection")
    expect knock + guest.booking.notice <= arrival
    expect knock <= (guest.booking.wake_at else knock)
    expect knock < bedding < arrival
    expect times(done, place, :tray).all(tray => knock <= tray < bedding)

    goes_with = night.stop_of(guest).only_car else continue
    expect times(done, place, :move).size == if goes_with == place.door.car { 0 } else { 1 }
    expect times(done, place, :move).all(move => bedding <= move <= divides_at)
    expect bedding <= divides_at or (goes_with == her_car and place.door.car == her_car)
  }
}

test "however the delay jumps about, each is woken and seen off once, and fed once or leaves first" (
  guests: List<Guest>,
  delays: List<Late>,
) {
  set_time_limit(120s)
  var night = night_of(guests, :front)
  (done, unfed) = work_through(edit night, delays)
  for place, guest in night.passengers {
    expect times(done, place, :knock).size == 1
    expect times(done, place, :tray).size + unfed.count(it => it == place)
      == if guest.booking.breakfast is none { 0 } else { 1 }
  }
}

// After an errand, one passenger asks for a new time or for none, and she may hear a new delay.
data Request { who: u8, wake_at: WakeTime?, delay: Late? }

test "however their times are set, changed and cleared, each is woken once" (
  guests: List<Guest>,
  her_car: Car,
  requests: List<Request>,
) {
  set_time_limit(120s)
  var night = night_of(guests, her_car), now = at("22:00"), knocked = List<Berth>(), visited = 0
  places = night.passengers.keys()
  while first_errand(night, now) is some(errand) {
    now = errand.end()
    errand.tick_off(edit night, now)
    knocked.append(steps_of(errand).filter(it => it.job.chore == :knock).map(it => it.job.berth))
    if requests.get(visited) is some(request) {
      place = places[Int(request.who) % places.size]
      booked = Booking { ..night.passengers[place].booking, wake_at: request.wake_at }
      night.amend(place, place, booked)
      if request.delay is some(minutes) { night.report_delay(minutes, now) }
    }

    visited += 1
  }

  expect knocked.size == places.size and places.all(place => knocked.has(place))
}

test "a full train that empties at one stop can still be woken in time" {
  set_time_limit(120s)
  var night = chur_route()
  for place in berths_in(:front) + berths_in(:rear) {
    night.board(place, booking("Guest", aach, 30, eats: true))
  }

  expect work_through(edit night, []).0.size == 72 * 3
}

type FewMinutes = Int where 0 <= it <= 40
type Event = wait(FewMinutes) | hear(FewMinutes) | visit | reload

fn chores(listed: [Job]) -> List<(Berth, Chore)> { listed.map(job => (job.berth, job.chore)) }

// The model is a sheet of paper, which she rewrites until the train divides and then gives away.
test "her colleague has just the jobs that were in the note when the train divided" (
  guests: List<Guest>,
  her_car: Car,
  events: List<Event>,
) {
  set_time_limit(120s)
  var night = night_of(guests, her_car)
  night.duty.has_relief = true

  // With these stops soon after the divide, a few minutes decide who has a job.
  for (id, arrival) in [(davos, "08:00"), (enge, "08:05")] {
    stop = night.timetable.stop(id) else panic("no such stop")
    night.put_stop(Stop { ..stop, arrival: at(arrival), recovery: 20 })
  }

  var now = at("07:25"), late = 0, paper = List<(Berth, Chore)>()
  for event in [Event.reload] + events {
    match event {
      :wait(minutes) => now += minutes
      :hear(minutes) => {
        night.report_delay(minutes, now)
        late = minutes
      }
      :visit => if first_errand(night, now) is some(errand) { errand.tick_off(edit night, now) }
      :reload => night = json.decode<Night>(json.encode(night))
    }

    owed = jobs.outstanding(night)
    if now <= at("07:30") + late {
      divides_at = night.earliest(night.timetable.stop(chur) else panic("no such stop"))
      paper = chores(owed.filter(job => {
        goes_with = night.stop_of(night.passengers[job.berth]).only_car
        job.berth.door.car != her_car and goes_with == job.berth.door.car and job.due > divides_at
      }))
    }

    planned = round.plan(night, now)
    expect planned.handover.size == paper.size
    expect paper.all(chore => chores(planned.handover).has(chore))
    hers = planned.steps.map(step => step.job) + planned.left_undone
    expect hers.size + paper.size == owed.size
    expect chores(hers).all(chore => not paper.has(chore))
  }
}

// The train is as late as ever at the divide, and then hurries. Her colleague begins at once, and
// goes from door to door.
test "someone in the note gets their notice, or else she's warned before the divide" (
  guests: List<Guest>,
  her_car: Car,
  late: FewMinutes,
  slack: FewMinutes,
) {
  set_time_limit(120s)
  var night = night_of(guests, her_car)
  night.duty.has_relief = true
  for (id, arrival) in [(davos, "08:00"), (enge, "08:20")] {
    stop = night.timetable.stop(id) else panic("no such stop")
    night.put_stop(Stop { ..stop, arrival: at(arrival), recovery: slack })
  }

  night.report_delay(late, at("22:00"))
  planned = round.plan(night, at("22:00"))
  knocks = planned.handover
    .filter(it => it.chore == :knock)
    .sorted_by(it => (it.due, it.berth.door.compartment, Int(it.berth.bunk)))
  var now = at("07:30") + late, door = knocks.first()?.berth.door
  for job in knocks {
    if door != job.berth.door { now += 1 }
    door = job.berth.door
    now += 1

    guest = night.passengers[job.berth]
    arrival = night.stop_of(guest).arrival
    gain = min(slack, arrival - at("07:30"))
    minutes = arrival + max(0, late - gain) - now
    expect planned.conflicts.filter(it => it.berth() == job.berth)
      == if minutes < guest.booking.notice { [:late_handover(job.berth, minutes)] } else { [] }
  }

  expect planned.handover[..knocks.size] == knocks
}

type Hold = Int where 0 <= it <= 90

// Before a visit she's held up, and then may hear a new delay.
data Setback { held_up: Hold, delay: Late? }

test "however far behind she falls, she serves each in order, and no short notice is hidden" (
  guests: List<Guest>,
  her_car: Car,
  margin: Margin,
  rest: Late,
  setbacks: List<Setback>,
) {
  set_time_limit(120s)
  var night = night_of(guests, her_car)
  night.duty.margin = margin
  night.duty.rests_until = at("05:00") + rest
  var done = List<Done>(), now = at("05:00"), visited = 0, put_aside = List<Job>()
  var unfed = List<Berth>()
  loop {
    if setbacks.get(visited) is some(setback) {
      now += setback.held_up
      if setback.delay is some(minutes) { night.report_delay(minutes, now) }
    }

    planned = round.plan(night, now)
    put_aside.extend(planned.left_undone)
    errand = planned.errands().first() else {
      done.append(catch_up(planned.left_undone, now))
      break
    }

    for step in steps_of(errand) {
      Job { berth, chore, .. } = step.job
      expect (chore == :knock) == times(done, berth, :knock).is_empty()

      // A tray that was left undone comes back if a delay shows that the train hadn't divided.
      has_come_back = chores(put_aside).has((berth, :tray))
      expect chore != :tray or has_come_back or times(done, berth, :bedding).is_empty()
      done.push(Done { berth, chore, at: step.end() })

      booked = night.passengers[berth].booking
      stop = night.stop_of(night.passengers[berth])
      changes_cars = stop.only_car == berth.door.car.other()
      gets_out_at = night.timetable.stop(if changes_cars { chur } else { stop.id })
      minutes = night.earliest(gets_out_at else panic("no such stop")) - step.end()
      if chore == :knock {
        expect planned.conflicts.has(:short_notice(berth, minutes)) == (minutes < booked.notice)
      }
    }

    now = errand.end()
    unfed.append(leave_unfed(night, errand))
    errand.tick_off(edit night, now)
    visited += 1
  }

  for place, guest in night.passengers {
    expect times(done, place, :bedding).size == 1
    expect times(done, place, :tray).size + unfed.count(it => it == place)
      == if guest.booking.breakfast is none { 0 } else { 1 }
    expect not night.is_in_wrong_car(place, guest)
  }
}
