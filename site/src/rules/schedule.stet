// Gives times to jobs that are already in order, for one attendant who does one thing at a time.
import ./clock { Minute }
import ./jobs { Job }
import ./passenger { Door }

// `aim` is when the visit that this job is part of should be over.
pub data Step { job: Job, aim: Minute, start: Minute = 0 }

pub fn Step.end(self) -> Minute {
  claim result == over_at(self)

  @start + @job.chore.minutes
}

pub fn Step.is_late(self) -> Bool {
  claim result == (over_at(self) > @job.due)

  @end() > @job.due
}

pub fn minutes_to_walk(from: Door, to: Door) -> Int {
  if from == to { 0 } else if from.car == to.car { 1 } else { 2 }
}

// The soonest that `next` can start after this step.
pub fn Step.then(self, next: Step) -> Minute {
  claim result == ready_for(self, next)

  @end() + minutes_to_walk(@job.berth.door, next.job.berth.door)
}

// A knock takes 1 minute, a tray or bedding 2, and a move 4.
pub spec fn over_at(step: Step) -> Int {
  step.start + if step.job.chore == :knock { 1 } else if step.job.chore == :move { 4 } else { 2 }
}

// When she has finished `step` and walked to `next`, which takes a minute, or 2 between cars.
pub spec fn ready_for(step: Step, next: Step) -> Int {
  (here, there) = (step.job.berth.door, next.job.berth.door)
  over_at(step) + if here.car != there.car { 2 } else if here != there { 1 } else { 0 }
}

// Whether she works without an idle minute from `from` until this step.
pub spec fn is_busy_until(steps: [Step], at: Int, from: Minute) -> Bool {
  every earlier in 0..=at { steps[earlier].start == free_at(steps, earlier, from) }
}

spec fn free_at(steps: [Step], at: Int, from: Minute) -> Int {
  if at == 0 { from } else { ready_for(steps[at - 1], steps[at]) }
}

// Whether this step is left until its aim, or else until the next one has to start.
pub spec fn is_put_off(steps: [Step], at: Int) -> Bool {
  over_at(steps[at]) >= steps[at].aim
    or (at + 1 < steps.size and ready_for(steps[at], steps[at + 1]) == steps[at + 1].start)
}

// The longest that this many jobs could take, if each were a move with a walk between the cars.
pub spec fn longest_run(count: Int) -> Int { 6 * count }

pub proof fn busy_run_is_over(steps: [Step], at: Int, from: Minute) {
  require 0 <= at < steps.size, is_busy_until(steps, at, from)
  claim over_at(steps[at]) <= from + longest_run(at + 1)

  if at > 0 { busy_run_is_over(steps, at - 1, from) }
}

// A step is brought forward only by the time that the steps after it take.
pub proof fn is_near_its_aim(steps: [Step], at: Int, aim: Minute) {
  require 0 <= at < steps.size
  require every later in at..steps.size { is_put_off(steps, later) and steps[later].aim >= aim }
  claim over_at(steps[at]) >= aim - longest_run(steps.size - at - 1)
  decreases steps.size - at

  if at + 1 < steps.size { is_near_its_aim(steps, at + 1, aim) }
}

// Starts each step as late as its aim and those after it allow, but none before `from`.
pub fn timed(ordered: [Step], from: Minute) -> List<Step> {
  claim result.map(step => step.job) == ordered.map(step => step.job)
  claim result.size == ordered.size
  claim every at in 0..result.size {
    result[at].job == ordered[at].job and result[at].aim == ordered[at].aim
  }

  // She's never needed before she's free, or in two places at once.
  claim every step in result { step.start >= from }
  claim every at in 1..result.size { result[at].start >= ready_for(result[at - 1], result[at]) }

  // Nobody is disturbed sooner than this order needs.
  claim every at in 0..result.size { is_put_off(result, at) }

  // A step overruns only if she hasn't had an idle minute since `from`.
  claim every at in 0..result.size {
    if over_at(result[at]) > result[at].aim { is_busy_until(result, at, from) }
  }

  latest = as_late_as_possible(ordered)
  var steps = latest
  for at in 0..steps.size {
    invariant every done in 0..at {
      steps[done].job == latest[done].job
        and steps[done].aim == latest[done].aim
        and steps[done].start == max(latest[done].start, free_at(steps, done, from))
    }

    // A step is only pushed later if the one before it was.
    invariant every done in 0..at {
      if steps[done].start > latest[done].start {
        every earlier in 0..=done { steps[earlier].start > latest[earlier].start }
      }
    }

    steps[at].start = max(latest[at].start, soonest(steps, at, from))
  }

  steps
}

fn soonest(steps: [Step], at: Size, from: Minute) -> Minute {
  if at == 0 { from } else { steps[at - 1].then(steps[at]) }
}

fn as_late_as_possible(ordered: [Step]) -> List<Step> {
  claim result.size == ordered.size
  claim every at in 0..result.size {
    result[at].job == ordered[at].job
      and over_at(result[at]) <= result[at].aim
      and is_put_off(result, at)
  }

  claim every at in 1..result.size { result[at].start >= ready_for(result[at - 1], result[at]) }

  var steps: List<Step> = ordered
  for at in reverse 0..steps.size {
    steps[at].start = steps[at].aim - steps[at].job.chore.minutes
    if at + 1 < steps.size {
      steps[at].start -= max(0, steps[at].then(steps[at + 1]) - steps[at + 1].start)
    }
  }

  steps
}
