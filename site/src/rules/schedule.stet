// Gives times to jobs that are already in order, for one attendant who does one thing at a time.
import ./calls { Call, are_in_turn }
import ./clock { Minute }
import ./jobs { Job }
import ./passenger { Door }

// `aim` is when the visit that this job is part of should be over.
pub data Step { job: Job, aim: Minute, start: Minute = 0 }

pub fn Step.end(self) -> Minute {
  claim result == over_at(self)

  @start + @job.chore.minutes
}

pub fn Step.is_late(self) -> Bool {
  claim result == (over_at(self) > @job.due)

  @end() > @job.due
}

// Whether this is a knock or a move that misses its deadline.
pub fn Step.is_missed(self) -> Bool {
  claim result == (@job.chore is :knock | :move and over_at(self) > @job.due)

  @job.chore.is_vital() and @is_late()
}

// Whether it misses more than a time by the clock.
pub fn Step.is_at_stake(self) -> Bool { @is_missed() and @end() > @job.needed_by }

pub fn minutes_to_walk(from: Door, to: Door) -> Int {
  if from == to { 0 } else if from.car == to.car { 1 } else { 2 }
}

// The soonest that `next` can start after this step.
pub fn Step.then(self, next: Step) -> Minute {
  claim result == ready_for(self, next)

  @end() + minutes_to_walk(@job.berth.door, next.job.berth.door)
}

// When she could be at the door for this call, after this step.
pub fn Step.back_for(self, call: Call) -> Minute {
  claim result == over_at(self) + walk_to(@job, call)

  @end() + call.minutes_from(@job.berth.door)
}

// The soonest that this step can start after this call.
pub fn Step.soonest_after(self, call: Call) -> Minute {
  claim result == call.start + 3 + walk_to(@job, call)

  call.end() + call.minutes_from(@job.berth.door)
}

fn Step.overlaps(self, call: Call) -> Bool {
  @back_for(call) > call.start and @start < @soonest_after(call)
}

// A knock takes 1 minute, a tray or bedding 2, and a move 4.
spec fn length_of(job: Job) -> Int {
  if job.chore == :knock { 1 } else if job.chore == :move { 4 } else { 2 }
}

pub spec fn over_at(step: Step) -> Int { step.start + length_of(step.job) }

// The door is a minute from her car's compartments, and 2 from the other's.
pub spec fn walk_to(job: Job, call: Call) -> Int {
  if job.berth.door.car == call.car { 1 } else { 2 }
}

// Whether a job that starts then leaves her this call's 3 minutes, and the walk between them.
pub spec fn is_clear_of(job: Job, start: Int, call: Call) -> Bool {
  start + length_of(job) + walk_to(job, call) <= call.start
    or start >= call.start + 3 + walk_to(job, call)
}

pub spec fn fits(job: Job, start: Int, calls: [Call]) -> Bool {
  every call in calls { is_clear_of(job, start, call) }
}

// Whether the calls keep this job from starting at any minute from `first` to `last`.
spec fn is_blocked(job: Job, first: Int, last: Int, calls: [Call]) -> Bool {
  every start in first..=last { not fits(job, start, calls) }
}

// When she has finished `step` and walked to `next`, which takes a minute, or 2 between cars.
pub spec fn ready_for(step: Step, next: Step) -> Int {
  (here, there) = (step.job.berth.door, next.job.berth.door)
  over_at(step) + if here.car != there.car { 2 } else if here != there { 1 } else { 0 }
}

// Whether she starts each step from `from` until this one as soon as the calls let her.
pub spec fn is_busy_until(steps: [Step], at: Int, calls: [Call], from: Minute) -> Bool {
  every earlier in 0..=at {
    is_prompt(steps[earlier], free_at(steps, earlier, from), calls)
  }
}

pub spec fn is_prompt(step: Step, free: Int, calls: [Call]) -> Bool {
  step.start >= free and is_blocked(step.job, free, step.start - 1, calls)
}

pub spec fn free_at(steps: [Step], at: Int, from: Minute) -> Int {
  if at == 0 { from } else { ready_for(steps[at - 1], steps[at]) }
}

// Whether, as far as the calls allow, this step is left until its aim or the next follows at once.
pub spec fn is_put_off(steps: [Step], at: Int, calls: [Call]) -> Bool {
  is_blocked(steps[at].job, steps[at].start + 1, last_chance(steps, at), calls)
    or (at + 1 < steps.size
      and is_prompt(steps[at + 1], ready_for(steps[at], steps[at + 1]), calls))
}

// The latest that this step could start, for its aim and the next step, if there were no calls.
spec fn last_chance(steps: [Step], at: Int) -> Int {
  step = steps[at]
  by_aim = step.aim - length_of(step.job)
  next = steps.get(at + 1) else return by_aim
  min(by_aim, step.start + next.start - ready_for(step, next))
}

// The longest that this many jobs could take, if each were a move with a walk between the cars. A
// call adds its 3 minutes, two walks, and a wait that's too short for a move.
pub spec fn longest_run(count: Int, calls: [Call]) -> Int { 6 * count + 10 * calls.size }

// How many of the minutes before this one are among the 10 around a call.
spec fn lost_before(minute: Int, calls: [Call]) -> Int {
  claim 0 <= result <= 10 * calls.size

  calls.sum(call => max(0, min(10, minute - (call.start - 5))))
}

proof fn blocked_time_is_lost(job: Job, first: Int, last: Int, calls: [Call]) {
  require first <= last + 1, is_blocked(job, first, last, calls)
  claim lost_before(last + 1, calls) - lost_before(first, calls) >= last + 1 - first
  decreases last + 1 - first

  if first <= last { blocked_time_is_lost(job, first, last - 1, calls) }
}

pub proof fn busy_run_is_over(steps: [Step], at: Int, calls: [Call], from: Minute) {
  require 0 <= at < steps.size, is_busy_until(steps, at, calls, from)
  claim over_at(steps[at]) <= from + 6 * (at + 1) + lost_before(steps[at].start, calls)

  blocked_time_is_lost(steps[at].job, free_at(steps, at, from), steps[at].start - 1, calls)
  if at > 0 { busy_run_is_over(steps, at - 1, calls, from) }
}

// A step is brought forward only by the time that the steps and the calls after it take.
pub proof fn is_near_its_aim(steps: [Step], at: Int, calls: [Call], aim: Minute) {
  require 0 <= at < steps.size
  require every later in 1..steps.size {
    steps[later].start >= ready_for(steps[later - 1], steps[later])
  }

  require every later in at..steps.size {
    is_put_off(steps, later, calls) and steps[later].aim >= aim
  }

  claim over_at(steps[at])
    >= aim - longest_run(steps.size - at - 1, calls) + lost_before(steps[at].start + 1, calls)
  decreases steps.size - at

  if at + 1 < steps.size {
    (step, next) = (steps[at], steps[at + 1])
    is_near_its_aim(steps, at + 1, calls, aim)
    if is_prompt(next, ready_for(step, next), calls) {
      blocked_time_is_lost(next.job, ready_for(step, next), next.start - 1, calls)
    }
  }
}

// Starts each step as late as its aim, the calls and the steps after it allow, but none before
// `from`. A step that there's no longer time for before a call follows it.
pub fn timed(ordered: [Step], calls: [Call], from: Minute) -> List<Step> {
  proved require are_in_turn(calls)
  claim result.map(step => step.job) == ordered.map(step => step.job)
  claim result.size == ordered.size
  claim every at in 0..result.size {
    result[at].job == ordered[at].job and result[at].aim == ordered[at].aim
  }

  // She's never needed before she's free, or in two places at once.
  claim every step in result { step.start >= from and fits(step.job, step.start, calls) }
  claim every at in 1..result.size { result[at].start >= ready_for(result[at - 1], result[at]) }

  // Nobody is disturbed sooner than this order needs.
  claim every at in 0..result.size { is_put_off(result, at, calls) }

  // A step overruns only if she hasn't had an idle minute since `from`.
  claim every at in 0..result.size {
    if over_at(result[at]) > result[at].aim { is_busy_until(result, at, calls, from) }
  }

  latest = as_late_as_possible(ordered, calls)
  var steps = latest
  for at in 0..steps.size {
    invariant every done in 0..at {
      steps[done].job == latest[done].job
        and steps[done].aim == latest[done].aim
        and fits(steps[done].job, steps[done].start, calls)
        and if free_at(steps, done, from) <= latest[done].start {
          steps[done].start == latest[done].start
        } else {
          is_prompt(steps[done], free_at(steps, done, from), calls)
        }
    }

    // A step is only pushed later if the one before it was.
    invariant every done in 0..at {
      if steps[done].start > latest[done].start {
        every earlier in 0..=done { steps[earlier].start > latest[earlier].start }
      }
    }

    steps[at] =
      no_sooner_than(max(latest[at].start, soonest(steps[..at], steps[at], from)), steps[at], calls)
  }

  steps
}

// The soonest that `next` can start after these steps, if no call is in the way.
pub fn soonest(steps: [Step], next: Step, from: Minute) -> Minute {
  steps.last()?.then(next) else from
}

// Starts a step at the first minute from `start` that the calls leave free for it.
pub fn no_sooner_than(start: Minute, step: Step, calls: [Call]) -> Step {
  proved require are_in_turn(calls)
  claim result.job == step.job and result.aim == step.aim
  claim fits(step.job, result.start, calls) and is_prompt(result, start, calls)

  var moved = Step { ..step, start }
  for call in calls {
    if moved.overlaps(call) { moved.start = moved.soonest_after(call) }
  }

  moved
}

// Starts a step at the last minute until `start` that the calls leave free for it.
fn no_later_than(start: Minute, step: Step, calls: [Call]) -> Step {
  proved require are_in_turn(calls)
  claim result.job == step.job and result.aim == step.aim and result.start <= start
  claim fits(step.job, result.start, calls) and is_blocked(step.job, result.start + 1, start, calls)

  var moved = Step { ..step, start }
  for call in reverse calls {
    if moved.overlaps(call) { moved.start -= moved.back_for(call) - call.start }
  }

  moved
}

fn as_late_as_possible(ordered: [Step], calls: [Call]) -> List<Step> {
  proved require are_in_turn(calls)
  claim result.size == ordered.size
  claim every at in 0..result.size {
    result[at].job == ordered[at].job
      and over_at(result[at]) <= result[at].aim
      and result[at].aim == ordered[at].aim
      and fits(result[at].job, result[at].start, calls)
      and is_blocked(result[at].job, result[at].start + 1, last_chance(result, at), calls)
  }

  claim every at in 1..result.size { result[at].start >= ready_for(result[at - 1], result[at]) }

  var steps: List<Step> = ordered
  for at in reverse 0..steps.size {
    var step = copy steps[at]
    step.start = step.aim - step.job.chore.minutes
    if at + 1 < steps.size {
      step.start -= max(0, step.then(steps[at + 1]) - steps[at + 1].start)
    }

    steps[at] = no_later_than(step.start, step, calls)
  }

  steps
}
