// What has to be true of her round, whatever order ordering.stet puts it in. Only proofs use this.
import ./calls { Call, on_time }
import ./clock { Minute }
import ./gaps
import ./jobs { Job }
import ./night { Margin }
import ./schedule { Step, is_busy_until, is_put_off, longest_run, over_at, ready_for }
import ./visits
import ./waiting

pub spec fn are_due_in_order(owed: [Job]) -> Bool {
  every first in owed {
    every second in owed {
      not jobs.comes_before(first, second) or jobs.is_no_later(first, second)
    }
  }
}

// Whether one person can make these steps and calls, and is late only if she's never idle.
pub spec fn is_workable(steps: [Step], calls: [Call], from: Minute) -> Bool {
  (every step in steps {
    step.start >= from and schedule.fits(step.job, step.start, calls)
  })
    and (every at in 1..steps.size { steps[at].start >= ready_for(steps[at - 1], steps[at]) })
    and every at in 0..steps.size {
      over_at(steps[at]) <= steps[at].job.due or is_busy_until(steps, at, calls, from)
    }
}

// Nobody is disturbed sooner than they need to be. Each job is aimed at its deadline, less her
// margin and up to 15 minutes to share a visit. It ends sooner only if the next job or a call has
// to follow, and then by no more than the round's work could take. But those that a call waits
// for are made without a break.
pub spec fn lets_them_sleep(steps: [Step], calls: [Call], margin: Int, from: Minute) -> Bool {
  opaque
  every at in 0..steps.size {
    visits.is_aimed_well(steps[at], margin)
      and ((is_put_off(steps, at, calls)
          and over_at(steps[at]) >= steps[at].aim - longest_run(steps.size, calls))
        or (is_kept_waiting_past(steps[at].start, calls, from)
          and is_busy_until(steps, at, calls, from)))
  }
}

// Whether a job holds up a call that then starts after this minute.
spec fn is_kept_waiting_past(minute: Int, calls: [Call], from: Minute) -> Bool {
  any at in 0..calls.size {
    calls[at].start > on_time(calls, at, from) and calls[at].start > minute
  }
}

pub spec fn is_at_leisure(steps: [Step], calls: [Call], margin: Int) -> Bool {
  every at in 0..steps.size {
    visits.is_aimed_well(steps[at], margin)
      and is_put_off(steps, at, calls)
      and over_at(steps[at]) >= steps[at].aim - longest_run(steps.size, calls)
  }
}

// A call starts at its stop's earliest time, or as soon after as she's free. If a job holds it up,
// no tray or bedding is planned before it at all.
pub spec fn start_when_free(calls: [Call], steps: [Step], from: Minute) -> Bool {
  opaque
  every at in 0..calls.size {
    calls[at].start == on_time(calls, at, from)
      or (calls[at].start > on_time(calls, at, from)
        and (any step in steps { waiting.follows_at_once(calls[at], step) })
        and every step in steps {
          step.start >= calls[at].start or step.job.chore is :knock | :move
        })
  }
}

// A passenger is woken, fed, asked for their bedding and moved, in that order. The one exception is
// a move that's due before she could be through with her work, or that a call waits for, which may
// go ahead of the tray and the bedding.
pub spec fn serves_in_order(steps: [Step], calls: [Call], from: Minute) -> Bool {
  opaque
  every later in 0..steps.size {
    every at in 0..later {
      (first, second) = (steps[at].job, steps[later].job)
      first.berth != second.berth or match (first.chore, second.chore) {
        (:knock, _)
          | (:tray, :tray | :bedding | :move)
          | (:bedding, :bedding | :move)
          | (:move, :move) => true
        (:move, :tray | :bedding) => first.due < from + longest_run(steps.size, calls)
          or is_kept_waiting_past(
            min(steps[at].start, first.due - longest_run(steps.size, calls)),
            calls,
            from,
          )
        else => false
      }
    }
  }
}

// Whether these are knocks and moves, in which nobody is moved before they're woken.
pub spec fn is_a_queue(steps: [Step], margin: Int) -> Bool {
  every later in 0..steps.size {
    steps[later].job.chore is :knock | :move
      and visits.is_aimed_well(steps[later], margin)
      and every at in 0..later { not jobs.comes_before(steps[later].job, steps[at].job) }
  }
}

// What holds of the steps after a wait holds of the whole round.
pub proof fn wait_is_workable(
  wait: waiting.Wait,
  queue: [Step],
  rest: [Step],
  all: [Step],
  from: Minute,
) {
  require all == wait.steps + rest,
    wait.is_for(queue, from),
    is_workable(rest, wait.calls, wait.until)
  claim is_workable(all, wait.calls, from)

  spec made = wait.steps.size
  prove every at in made..all.size {
    if schedule.is_prompt(
      rest[at - made],
      schedule.free_at(rest, at - made, wait.until),
      wait.calls,
    ) {
      schedule.is_prompt(all[at], schedule.free_at(all, at, from), wait.calls)
    }
  }
}

// After a wait, the whole round still lets people sleep, serves them in order and starts each call
// when it should.
pub proof fn wait_keeps_the_rules(
  wait: waiting.Wait,
  queue: [Step],
  rest: [Step],
  all: [Step],
  margin: Margin,
  from: Minute,
) {
  require all == wait.steps + rest, wait.is_for(queue, from), is_a_queue(queue, margin)
  require is_at_leisure(rest, wait.calls, margin)
  require gaps.are_in_order(rest, wait.until + longest_run(rest.size, wait.calls))
  require every step in rest {
    step.start >= wait.until
      and (step.job.chore != :knock
        or any at in wait.steps.size..queue.size { queue[at].job == step.job })
  }

  claim lets_them_sleep(all, wait.calls, margin, from)
  claim serves_in_order(all, wait.calls, from)
  claim start_when_free(wait.calls, all, from)
}
