// Has calls wait for the knocks and moves that would otherwise miss their deadlines.
import ./calls { Call, are_in_turn, are_retimed, turn_of }
import ./clock { Minute }
import ./schedule { Step }

// She makes `steps` without a break. The last call that waits for them starts at `until`.
pub data Wait { steps: List<Step>, calls: List<Call>, until: Minute }

// Follows her through the knocks and moves in `queue`, as fast as she can go. A call waits only
// until the rest of them could follow it in time.
pub fn wait_for(queue: [Step], calls: [Call], from: Minute) -> Wait {
  var steps = List<Step>(), retimed = List<Call>(), waited_for = 0, until = from
  for wanted in calls {
    var call = Call { ..wanted, start: max(wanted.start, retimed.last()?.end() else from) }
    while steps.size < queue.size {
      next = queue[steps.size]
      step = schedule.no_sooner_than(schedule.soonest(steps, next, from), next, retimed)
      if step.back_for(call) > call.start {
        if can_follow(queue[steps.size..], call) { break }
        call.start = step.back_for(call)
        (waited_for, until) = (steps.size + 1, call.start)
      }

      steps.push(step)
    }

    retimed.push(call)
  }

  Wait { steps: steps[..waited_for], calls: retimed, until }
}

// Later calls are left out of this, since they can wait too.
fn can_follow(queue: [Step], call: Call) -> Bool {
  not schedule.timed(queue, [call], call.start).any(step => step.is_late())
}

// The queue that misses fewer deadlines, or else keeps the calls waiting less.
pub fn better_of(first: [Step], second: [Step], calls: [Call], from: Minute) -> List<Step> {
  claim result == first or result == second

  if cost_of(second, calls, from) < cost_of(first, calls, from) { second } else { first }
}

fn cost_of(queue: [Step], calls: [Call], from: Minute) -> (Int, Int) {
  missed = schedule.timed(queue, [], from).count(step => step.is_late())
  (missed, wait_for(queue, calls, from).calls.sum(call => call.start))
}
