// When time is short, knocks that are due only by the clock give way to someone's notice or a move.
import ./clock { Minute }
import ./jobs { Job }
import ./schedule { Step }

// The last of these steps to be needed, among those that are at stake behind a knock whose time by
// the clock could have waited for them.
pub fn held_up(steps: [Step]) -> Job? {
  var found = List<Job>(), could_wait_until: Minute? = none
  for step in steps {
    Job { due, needed_by, .. } = step.job
    if step.is_at_stake() and could_wait_until is some(until) and until > needed_by {
      found.push(step.job)
    }

    if needed_by > due {
      could_wait_until = max(needed_by, could_wait_until else needed_by)
    }
  }

  found.max_by(job => job.needed_by)
}

// Whether nobody is moved before they're woken.
pub spec fn keeps_chores_in_turn(steps: [Step]) -> Bool {
  every later in 0..steps.size {
    every at in 0..later { not jobs.comes_before(steps[later].job, steps[at].job) }
  }
}

// Puts whatever is held up first, with all that's needed as soon, and leaves the rest in its order.
pub fn giving_way(queue: [Step], from: Minute) -> List<Step> {
  proved require every first in queue {
    every second in queue {
      not jobs.comes_before(first.job, second.job) or first.job.needed_by <= second.job.needed_by
    }
  }

  proved require keeps_chores_in_turn(queue)
  claim is_permutation(result, queue) and keeps_chores_in_turn(result)

  // Each pass settles at least one more step.
  var steps: List<Step> = queue
  for _ in 0..queue.size {
    job = held_up(schedule.timed(steps, [], from)) else break

    // All that's needed as soon as this job goes first, by when it's needed, since any of it could
    // be at stake behind the job. The rest ties a minute later, so it keeps the order that it had.
    steps = steps.sorted_by(step => min(step.job.needed_by, job.needed_by + 1))
  }

  steps
}
