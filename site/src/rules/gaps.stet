// Uses the last minutes before a call, when they're too few for the job whose turn it is.
import ./calls { Call, are_in_turn }
import ./clock { Minute }
import ./jobs
import ./schedule { Step, longest_run, over_at }

// Whether steps go by their aims, and each passenger's by their chores, apart from work that's due
// before `limit`. Even then, nothing goes ahead of its passenger's knock, and only a move ahead of
// their tray or bedding.
pub spec fn are_in_order(steps: [Step], limit: Int) -> Bool {
  every later in 0..steps.size {
    every at in 0..later { may_precede(steps[at], steps[later], limit) }
  }
}

spec fn may_precede(first: Step, second: Step, limit: Int) -> Bool {
  (first.aim <= second.aim or first.aim < limit)
    and (not jobs.comes_before(second.job, first.job)
      or (first.job.chore == :move and second.job.chore != :knock and first.job.due < limit))
}

// Brings each step that belongs before a call, and still fits there, ahead of those that don't fit.
pub fn filled(ordered: [Step], calls: [Call], from: Minute) -> List<Step> {
  proved require are_in_turn(calls)
  proved require are_in_order(ordered, from + longest_run(ordered.size, calls))
  claim is_permutation(result, ordered)
  claim are_in_order(result, from + longest_run(ordered.size, calls))

  var steps: List<Step> = ordered
  var trial = trial_of(steps, calls, from)
  for later in 0..ordered.size {
    invariant is_permutation(steps, ordered)
    invariant is_trial_of(trial, steps, from + longest_run(ordered.size, calls))

    at = gap_for(trial, later, calls, from) else continue
    steps = brought_forward(steps, later, at)
    trial = trial_of(steps, calls, from)
  }

  steps
}

spec fn is_trial_of(trial: [Step], steps: [Step], limit: Int) -> Bool {
  trial.size == steps.size and every at in 0..trial.size {
    trial[at].job == steps[at].job
      and trial[at].aim == steps[at].aim
      and (over_at(trial[at]) <= trial[at].aim or trial[at].aim < limit)
  }
}

// A step overruns only in a run of work that began at `from`, so its aim is near.
fn trial_of(steps: [Step], calls: [Call], from: Minute) -> List<Step> {
  proved require are_in_turn(calls)
  claim is_trial_of(result, steps, from + longest_run(steps.size, calls))

  trial = schedule.timed(steps, calls, from)
  prove every at in 0..trial.size {
    if over_at(trial[at]) > trial[at].aim { trial[at].aim < from + longest_run(steps.size, calls) }
  } by {
    schedule.busy_run_is_over(trial, at, calls, from)
  }

  trial
}

fn brought_forward(steps: [Step], later: Int, at: Int) -> List<Step> {
  proved require 0 <= at < later < steps.size
  claim is_permutation(result, steps)
  claim every place in 0..steps.size {
    identical(
      result[place],
      steps[if place == at { later } else if at < place <= later { place - 1 } else { place }],
    )
  }

  steps[..at] + [steps[later]] + steps[at..later] + steps[later + 1..]
}

// The place just before a call at which this step would fit, if it overruns where it is.
fn gap_for(trial: [Step], later: Int, calls: [Call], from: Minute) -> Int? {
  proved require are_in_turn(calls), 0 <= later < trial.size
  claim if result is some(at) {
    0 <= at < later
      and over_at(trial[later]) > trial[later].aim
      and every passed in at..later { trial[passed].job.berth != trial[later].job.berth }
  }

  step = trial[later]
  if step.end() <= step.aim { return none }
  for call in calls {
    if call.start > step.start { break }
    is_aimed_past_it = step.aim - step.job.chore.minutes >= step.soonest_after(call)
    if is_aimed_past_it and not step.is_missed() { continue }
    at = trial[..later].find_where(other => other.start > call.start) else continue
    sooner = schedule.no_sooner_than(schedule.soonest(trial[..at], step, from), step, calls)
    if sooner.back_for(call) > call.start { continue }
    if trial[at..later].all(other => other.job.berth != step.job.berth) { return at }
  }

  none
}
