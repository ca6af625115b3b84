// Plans the rest of the night. The plan is worked out afresh from what's still owed, and is never
// saved, so a new delay has no old plan to get mixed up with.
import ./clock { Minute }
import ./conflicts { Conflict }
import ./jobs { Job, is_waiting, times_listed }
import ./night { Night }
import ./passenger { Berth, Chore }
import ./schedule { Step }
import ./visits

// The steps that are left, in order and with their times, and the promises that they can't keep.
pub data Round { steps: List<Step>, conflicts: List<Conflict> }

pub fn plan(night: Night, now: Minute) -> Round {
  // All that's owed is planned once, and nothing else is planned.
  claim every berth: Berth {
    every chore: Chore {
      times_listed(result.steps.map(step => step.job), berth, chore)
        == if is_waiting(night, berth, chore) { 1 } else { 0 }
    }
  }

  // Nobody is left asleep, or in a car that turns off before their stop.
  claim every berth, passenger in night.passengers {
    spec planned = result.steps.map(step => step.job)
    spec is_astray = night.stop_of(passenger).only_car is some(car) and car != berth.door.car
    (passenger.service.woken_at is not none or times_listed(planned, berth, :knock) == 1)
      and (not is_astray
        or passenger.service.moved_at is not none
        or times_listed(planned, berth, :move) == 1)
  }

  // Whatever the delay, nobody is woken or given breakfast a second time.
  claim every step in result.steps {
    night.passengers.get(step.job.berth) is some(passenger)
      and (step.job.chore != :knock or passenger.service.woken_at is none)
      and (step.job.chore != :tray or passenger.service.fed_at is none)
  }

  // Everyone gets their notice, and is moved before the divide, or else the conflict is listed.
  claim every step in result.steps {
    conflicts.knock_is_accounted_for(night, step, result.conflicts)
      and conflicts.move_is_accounted_for(night, step, result.conflicts)
  }

  claim every berth, passenger in night.passengers {
    conflicts.waking_is_accounted_for(night, berth, passenger, now, result.conflicts)
  }

  // It can be done by one person, who starts no sooner than now and has her rest.
  claim every step in result.steps {
    step.start >= now and step.start >= (night.duty.rests_until else now)
  }

  claim every at in 1..result.steps.size { result.steps[at].start >= result.steps[at - 1].end() }

  from = max(now, night.duty.rests_until else now)
  steps = arrange(jobs.outstanding(night), night.duty.margin, from)
  Round { conflicts: conflicts.find(night, steps, now), steps }
}

fn arrange(owed: [Job], margin: Int, from: Minute) -> List<Step> {
  claim is_permutation(result.map(step => step.job), owed)
  claim every step in result { step.start >= from }
  claim every at in 1..result.size { result[at].start >= result[at - 1].end() }

  steps = visits.aimed(owed, margin)
  ordered = visits.in_order(steps, rush_needed(steps, from))
  proof permutation_map(ordered, steps, step => step.job)
  schedule.timed(ordered, from)
}

// When she's short of time, knocks and moves go ahead of trays and bedding. This finds the latest
// deadline that needs such a rush, so that later sleepers aren't woken early for nothing.
fn rush_needed(steps: [Step], from: Minute) -> Minute? {
  var rush_until: Minute? = none
  loop {
    trial = schedule.timed(visits.in_order(steps, rush_until), from)
    missed = trial.filter(step => step.job.chore.is_vital() and step.is_late())
    last_missed = missed.map(step => step.job.due).max() else return rush_until
    if rush_until is some(until) and last_missed <= until { return until }
    rush_until = last_missed
  }
}
