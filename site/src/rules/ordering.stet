// Puts her jobs in order, and fits them around her calls.
//
// With time to spare, visits go by their deadlines. When time is short, trays and bedding give way
// first, and then the calls and the times by the clock:
//
// 1. `arrange` tries the round with every call on time. `rush_needed` tells it which knocks and
//    moves have to go ahead of the trays and bedding, and `gaps.filled` uses up the last minutes
//    before each call.
// 2. That's the round, unless a knock or a move is still late behind a call, or someone's notice or
//    move is at stake behind a time by the clock. Then `queue_up` orders just the knocks and moves.
//    It tries three orders, `urgency.giving_way` puts what's at stake ahead of the times in each,
//    and `waiting.better_of` picks one.
// 3. `waiting.wait_for` has the calls wait for as much of that queue as they have to.
// 4. `arrange` fits the rest around the calls' new times, and what it rushes keeps the queue's
//    order.
import ./calls { Call, are_in_turn, are_retimed, on_time }
import ./clock { Minute }
import ./gaps
import ./good_order {
  are_due_in_order, is_a_queue, is_at_leisure, is_workable, lets_them_sleep, serves_in_order,
  start_when_free, wait_is_workable, wait_keeps_the_rules,
}
import ./jobs { Job }
import ./night { Margin }
import ./schedule { Step, is_busy_until, longest_run, over_at, ready_for }
import ./urgency
import ./visits
import ./waiting

// Fits the work around the calls, which wait if a knock or a move would otherwise be late.
pub fn arrange_with_calls(
  owed: [Job],
  calls: [Call],
  margin: Margin,
  from: Minute,
) -> (List<Step>, List<Call>) {
  proved require are_in_turn(calls), are_due_in_order(owed)
  proved require every at in 0..calls.size { calls[at].start == on_time(calls, at, from) }
  claim is_permutation(result.0.map(step => step.job), owed)
  claim every step in result.0 { owed.has(step.job) }
  claim are_retimed(result.1, calls) and are_in_turn(result.1)
  claim is_workable(result.0, result.1, from)
  claim start_when_free(result.1, result.0, from)
  claim lets_them_sleep(result.0, result.1, margin, from)
  claim serves_in_order(result.0, result.1, from)

  steps = arrange(owed, calls, margin, from)
  if not needs_a_queue(steps, calls) { return (steps, calls) }

  // The knocks and moves are planned by themselves, so that no tray or bedding has a say in how
  // long a call waits.
  queue = queue_up(owed.filter(job => job.chore.is_vital()), calls, margin, from)
  wait = waiting.wait_for(queue, calls, from)
  rest =
    queue[wait.steps.size..].map(step => step.job) + owed.filter(job => not job.chore.is_vital())
  prove every job in rest { owed.has(job) }
  prove wait.steps.map(step => step.job) + queue[wait.steps.size..].map(step => step.job)
    == queue.map(step => step.job)
  afterward = arrange(rest, wait.calls, margin, wait.until, queue: queue)
  spec all = wait.steps + afterward
  proof wait_is_workable(wait, queue, afterward, all, from)
  proof wait_keeps_the_rules(wait, queue, afterward, all, margin, from)
  (wait.steps + afterward, wait.calls)
}

// Puts knocks and moves in order. If anything has to wait, no one order is always the best, so this
// tries three. Going around the calls uses the gaps before them, going door by door saves walks,
// and going by deadline leaves no urgent job until too late. On a tie, the earlier of those wins.
fn queue_up(vital: [Job], calls: [Call], margin: Margin, from: Minute) -> List<Step> {
  proved require are_in_turn(calls), are_due_in_order(vital)
  proved require every job in vital { job.chore is :knock | :move }
  claim is_permutation(result.map(step => step.job), vital) and is_a_queue(result, margin)

  around_calls = arrange(vital, calls, margin, from)
  if not needs_a_queue(around_calls, calls) { return around_calls }
  by_door = arrange(vital, [], margin, from)
  by_deadline = by_door.sorted_by(step => (step.job.due, Int(step.job.chore)))
  prove every step in by_deadline { vital.has(step.job) }
  first = urgency.giving_way(around_calls, from)
  second = urgency.giving_way(by_door, from)
  third = urgency.giving_way(by_deadline, from)
  waiting.better_of(waiting.better_of(first, second, calls, from), third, calls, from)
}

// Whether a call or a time by the clock may have to wait for a knock or a move.
fn needs_a_queue(steps: [Step], calls: [Call]) -> Bool {
  if urgency.held_up(steps) is not none { return true }
  first = calls.first() else return false
  steps.any(step => step.is_missed() and step.start > first.start)
}

// Fits the work around calls whose times are settled. Jobs that are rushed go in their order in
// `queue`, or else by deadline.
fn arrange(
  owed: [Job],
  calls: [Call],
  margin: Margin,
  from: Minute,
  queue: [Step] = [],
) -> List<Step> {
  proved require are_in_turn(calls)
  proved require are_due_in_order(owed)

  claim is_permutation(result.map(step => step.job), owed)
  claim every step in result { owed.has(step.job) and step.start >= from }
  claim every at in 1..result.size { result[at].start >= ready_for(result[at - 1], result[at]) }
  claim every step in result { schedule.fits(step.job, step.start, calls) }
  claim is_at_leisure(result, calls, margin)
  claim gaps.are_in_order(result, from + longest_run(result.size, calls))
  claim every at in 0..result.size {
    over_at(result[at]) <= result[at].job.due or is_busy_until(result, at, calls, from)
  }

  steps = visits.aimed(owed, margin)
  rush_until = rush_needed(steps, calls, from, queue)

  // Only a rush takes a job out of its turn, and a knock is rushed whenever its move is.
  ordered = gaps.filled(visits.in_order(steps, rush_until, queue), calls, from)
  proof permutation_map(ordered, steps, step => step.job)
  arranged = schedule.timed(ordered, calls, from)

  // No job that follows one that's far off has an earlier aim, so none can drag it far forward.
  prove every at in 0..arranged.size {
    if arranged[at].aim >= from + longest_run(arranged.size, calls) {
      over_at(arranged[at]) >= arranged[at].aim - longest_run(arranged.size, calls)
    }
  } by {
    schedule.is_near_its_aim(arranged, at, calls, arranged[at].aim)
  }

  arranged
}

// When she's short of time, knocks and moves go ahead of trays and bedding. This finds the latest
// deadline that needs such a rush, so that later sleepers aren't woken early for nothing.
fn rush_needed(steps: [Step], calls: [Call], from: Minute, queue: [Step]) -> Minute? {
  proved require are_in_turn(calls)
  proved require every step in steps { step.aim <= step.job.due }
  claim if result is some(until) { until < from + longest_run(steps.size, calls) }

  var rush_until: Minute? = none
  loop {
    decreases (
      if rush_until is none { 1 } else { 0 },
      from + longest_run(steps.size, calls) - (rush_until else from),
    )

    ordered = visits.in_order(steps, rush_until, queue)
    prove every step in ordered { step.aim <= step.job.due }
    trial = schedule.timed(ordered, calls, from)

    // A job is late only in a run of work that began at `from`, so a rush can't reach beyond that.
    prove every at in 0..trial.size {
      if over_at(trial[at]) > trial[at].job.due {
        trial[at].job.due < from + longest_run(steps.size, calls)
      }
    } by {
      if over_at(trial[at]) > trial[at].job.due {
        schedule.busy_run_is_over(trial, at, calls, from)
      }
    }

    missed = trial.filter(step => step.is_missed())
    last_missed = missed.map(step => step.job.due).max() else return rush_until
    prove last_missed < from + longest_run(steps.size, calls)
    if rush_until is some(until) and last_missed <= until { return until }
    rush_until = last_missed
  }
}
