// Has calls wait for the knocks and moves that would otherwise miss their deadlines.
import ./calls { Call, are_in_turn, are_retimed, on_time }
import ./clock { Minute }
import ./schedule { Step, fits, free_at, is_prompt, over_at, walk_to }

// She makes `steps` without a break. The last call that waits for them starts at `until`.
pub data Wait { steps: List<Step>, calls: List<Call>, until: Minute }

// Whether she makes these steps, from the top of the queue, as soon as the calls let her.
spec fn are_hurried(steps: [Step], queue: [Step], calls: [Call], from: Minute) -> Bool {
  steps.size <= queue.size and every at in 0..steps.size {
    steps[at].job == queue[at].job
      and steps[at].aim == queue[at].aim
      and steps[at].start >= from
      and fits(steps[at].job, steps[at].start, calls)
      and is_prompt(steps[at], free_at(steps, at, from), calls)
  }
}

spec fn are_before(steps: [Step], count: Int, call: Call) -> Bool {
  every at in 0..count {
    over_at(steps[at]) + walk_to(steps[at].job, call) <= call.start
  }
}

// Whether this call starts just as she's back from that step.
pub spec fn follows_at_once(call: Call, step: Step) -> Bool {
  call.start == over_at(step) + walk_to(step.job, call)
}

// Whether each call is on time or waits for one of the first `count` steps, and the last that waits
// starts at `until`, after all of them.
spec fn wait_until(calls: [Call], steps: [Step], count: Int, from: Minute, until: Minute) -> Bool {
  0 <= count <= steps.size
    and until >= from
    and (every at in 0..calls.size {
      calls[at].start == on_time(calls, at, from)
        or (on_time(calls, at, from) < calls[at].start <= until
          and any made in 0..count { follows_at_once(calls[at], steps[made]) })
    })
    and (every at in 0..count { steps[at].start < until })
    and if count == 0 {
      until == from
    } else {
      any at in 0..calls.size {
        on_time(calls, at, from) < until
          and calls[at].start == until
          and follows_at_once(calls[at], steps[count - 1])
      }
    }
}

pub spec fn Wait.is_for(self, queue: [Step], from: Minute) -> Bool {
  are_hurried(@steps, queue, @calls, from) and wait_until(@calls, @steps, @steps.size, from, @until)
}

// Follows her through the knocks and moves in `queue`, as fast as she can go. A call waits only
// until the rest of them could follow it in time.
pub fn wait_for(queue: [Step], calls: [Call], from: Minute) -> Wait {
  claim are_retimed(result.calls, calls) and are_in_turn(result.calls)
  claim result.is_for(queue, from)

  var steps = List<Step>(), retimed = List<Call>(), waited_for = 0, until = from
  for turn, wanted in calls {
    invariant are_retimed(retimed, calls[..turn]) and are_in_turn(retimed)
    invariant are_hurried(steps, queue, retimed, from)
    invariant wait_until(retimed, steps, waited_for, from, until)
    invariant if turn == 0 {
      steps.size == 0
    } else {
      are_before(steps, steps.size, retimed[turn - 1]) and until <= retimed[turn - 1].start
    }

    var call = wanted.after(retimed, from)
    spec soonest = call.start
    spec waited_before = waited_for
    spec until_before = until
    while steps.size < queue.size {
      invariant identical(call, Call { ..wanted, start: call.start }) and call.start >= soonest
      invariant are_hurried(steps, queue, retimed, from)
      invariant are_before(steps, steps.size, call)
      invariant wait_until(retimed, steps, waited_before, from, until_before)
      invariant if call.start == soonest {
        waited_for == waited_before and until == until_before
      } else {
        waited_for == steps.size
          and waited_for > 0
          and until == call.start
          and follows_at_once(call, steps[waited_for - 1])
      }

      next = queue[steps.size]
      step = schedule.no_sooner_than(schedule.soonest(steps, next, from), next, retimed)
      if step.back_for(call) > call.start {
        if can_follow(queue[steps.size..], call) { break }
        call.start = step.back_for(call)
        (waited_for, until) = (steps.size + 1, call.start)
      }

      steps.push(step)
    }

    retimed.push(call)
  }

  Wait { steps: steps[..waited_for], calls: retimed, until }
}

// Later calls are left out of this, since they can wait too.
fn can_follow(queue: [Step], call: Call) -> Bool {
  not schedule.timed(queue, [call], call.start).any(step => step.is_late())
}

// The queue that puts less at stake, or else misses fewer deadlines, or else keeps the calls
// waiting less.
pub fn better_of(first: [Step], second: [Step], calls: [Call], from: Minute) -> List<Step> {
  claim result == first or result == second

  if cost_of(second, calls, from) < cost_of(first, calls, from) { second } else { first }
}

fn cost_of(queue: [Step], calls: [Call], from: Minute) -> (Int, Int, Int) {
  trial = schedule.timed(queue, [], from)
  (at_stake, missed) =
    (trial.count(step => step.is_at_stake()), trial.count(step => step.is_late()))
  (at_stake, missed, wait_for(queue, calls, from).calls.sum(call => call.start))
}
