// There isn't time both for the times that people have asked for and for what matters more.
import ./clock
import ./helpers { FewCompartments, StopId, at, berth, booking }
import ./jobs { Job }
import ./night { Margin, Night }
import ./passenger { Berth, Booking, Bunk, Chore, Passenger }
import ./round
import ./routes { aach, ann_for_aach, basel_route, bern, chur, chur_route, zurich }
import ./timetable { Car, Stop }

// Each knock and move with its start, such as "05:04 knock Ann" or "05:07 knock Zoe late".
fn knocks_and_moves(night: Night, now: Str) -> List<Text> {
  round.plan(night, at(now)).steps.filter(step => step.job.chore.is_vital()).map(step => {
    name = night.passengers[step.job.berth].booking.name
    "{clock.show(step.start)} {step.job.chore.name} {name}{if step.is_late() { " late" } else { "" }}"
  })
}

fn with_six_for_zurich(take night: Night, first_compartment: Int, wake_at: Str) -> Night {
  for compartment in first_compartment..first_compartment + 6 {
    night.board(berth(:front, compartment), booking("Zoe", zurich, 30, wake_at: wake_at))
  }

  night
}

fn six_knocks(from: Str, mark: Str) -> List<Text> {
  List.filled_by(6, turn => "{clock.show(at(from) + 2 * turn)} knock Zoe{mark}")
}

test "a knock that's needed for someone's notice goes ahead of times by the clock" {
  var night = with_six_for_zurich(ann_for_aach(), 2, "05:00")
  expect knocks_and_moves(night, "22:00") == six_knocks("04:44", "") + ["05:04 knock Ann"]
  night.duty.rests_until = at("05:05")
  expect knocks_and_moves(night, "22:00") == ["05:05 knock Ann"] + six_knocks("05:07", " late")
  expect round.plan(night, at("22:00")).conflicts == []
}

test "a move goes ahead of times by the clock" {
  var night = with_six_for_zurich(basel_route(), 4, "07:25")
  night.board(berth(:front, 1), booking("Walter", bern, 30))
  for chore in [Chore.knock, :bedding] { night.tick(berth(:front, 1), chore, at("07:00")) }
  expect knocks_and_moves(night, "07:28") == ["07:28 move Walter"] + six_knocks("07:33", " late")
  expect round.plan(night, at("07:28")).conflicts == []
}

test "a knock with a time goes first once its own passenger's notice is at stake" {
  var night = with_six_for_zurich(basel_route(), 2, "05:00")
  night.board(berth(:front, 9), booking("Ann", aach, 30, wake_at: "05:02"))
  expect knocks_and_moves(night, "05:05")[0] == "05:05 knock Ann late"
  expect round.plan(night, at("05:05")).conflicts == []
}

// Walter's notice could wait until 07:55, but his car leaves her at 07:40.
test "a knock with a time goes first once the divide is at stake" {
  var night = with_six_for_zurich(basel_route(), 2, "07:25")
  night.duty.has_relief = true
  night.board(berth(:rear, 3), booking("Walter", bern, 20, wake_at: "07:30"))
  expect knocks_and_moves(night, "07:32")[0] == "07:32 knock Walter late"
  expect round.plan(night, at("07:32")).conflicts == []
}

type FewMinutes = Int where 0 <= it <= 30

// `asks` is a time after 05:40, among the calls at 06:00 and 06:10 and the divide at 06:20.
data Sleeper {
  car: Car,
  compartment: FewCompartments,
  bunk: Bunk,
  stop: StopId,
  extra_notice: FewMinutes,
  asks: FewMinutes?,
  eats: Bool,
}

fn crowded_night(sleepers: [Sleeper], has_relief: Bool, margin: Margin) -> Night {
  var night = chur_route()
  (night.duty.has_relief, night.duty.margin) = (has_relief, margin)
  night.put_stop(Stop { id: chur, name: "Chur", arrival: at("06:20") })
  for sleeper in sleepers {
    place = berth(sleeper.car, sleeper.compartment, bunk: sleeper.bunk)
    if night.passengers.has(place) { continue }
    booked = booking("Guest", sleeper.stop, 10 + sleeper.extra_notice, eats: sleeper.eats)
    night.board(place, Booking { ..booked, wake_at: sleeper.asks.map(it => at("05:40") + it) })
  }

  night
}

// The last minute at which she could wake this passenger, if they hadn't asked for a time.
fn could_sleep_until(night: Night, place: Berth) -> Int {
  guest = night.passengers[place]
  timeless = Passenger { ..guest, booking: Booking { ..guest.booking, wake_at: none } }
  due = jobs.due(night, place, timeless, :knock, night.delay)
  if jobs.is_parted_from_her(night, place, guest) { min(due, at("06:20")) } else { due }
}

test "nobody is short of notice or misses the divide behind a time that could have waited" (
  sleepers: List<Sleeper>,
  has_relief: Bool,
  margin: Margin,
) {
  set_time_limit(120s)
  night = crowded_night(sleepers, has_relief, margin)
  for now in at("05:30")..at("06:30") {
    planned = round.plan(night, now)
    for turn, step in planned.steps {
      Job { berth: place, chore, .. } = step.job
      is_conflict = planned.conflicts.any(conflict => match conflict {
        :short_notice(whose, _) => whose == place and chore == :knock
        else => conflict == :after_divide(place, chore)
      })

      if not is_conflict { continue }
      for ahead in planned.steps[..turn] {
        has_time = ahead.job.chore == :knock
          and night.passengers[ahead.job.berth].booking.wake_at is not none
        if has_time and could_sleep_until(night, ahead.job.berth) > ahead.job.due {
          expect could_sleep_until(night, ahead.job.berth) < step.end()
        }
      }
    }
  }
}

// The model goes by deadline, and allows the longest walk between any two jobs.
test "when there's time for everyone, every time is met" (
  sleepers: List<Sleeper>,
  has_relief: Bool,
  margin: Margin,
) {
  set_time_limit(120s)
  night = crowded_night(sleepers, has_relief, margin)
  for now in at("05:00")..at("06:10") {
    vital = round.plan(night, now).steps.filter(step => step.job.chore.is_vital())
    var minute = now, has_time = true
    for step in vital.sorted_by(step => step.job.due) {
      minute += step.job.chore.minutes
      has_time = has_time and minute <= step.job.due
      minute += 2
    }

    if has_time { expect vital.all(step => not step.is_late()) }
  }
}
