// Combines the jobs at one door into visits, and puts the visits in order.
import ./clock { Minute }
import ./jobs { Job }
import ./night { Night }
import ./passenger { Berth, Chore, Door }
import ./schedule { Step }

// A job is brought forward by at most this many minutes to share a visit.
pub const sharing_window = 15

// The deadlines of the visits to this door, each of which is that of the visit's first job.
fn visits_due(door: Door, jobs: [Job]) -> List<Minute> {
  claim every opened in result {
    any job in jobs { job.berth.door == door and job.due == opened }
  }

  claim every job in jobs {
    job.berth.door != door or any opened in result { opened <= job.due <= opened + 15 }
  }

  at_door = jobs.filter(job => job.berth.door == door).sorted_by(job => job.due)
  var deadlines = List<Minute>()
  for at, job in at_door {
    invariant every opened in deadlines {
      any done in 0..at { at_door[done].due == opened }
    }

    invariant every done in 0..at {
      any opened in deadlines { opened <= at_door[done].due <= opened + 15 }
    }

    is_shared = deadlines.last() is some(opened)
      and job.due <= opened + sharing_window
      and not is_still_in_bed(job, opened, at_door)

    if not is_shared { deadlines.push(job.due) }
  }

  deadlines
}

// A job is part of the last visit to its door that isn't too late for it.
fn visit_due(job: Job, jobs: [Job]) -> Minute {
  visits_due(job.berth.door, jobs).filter(opened => opened <= job.due).max()
    else panic("a job has no visit")
}

// Nobody is asked for their bedding, or to move, in the visit that wakes or feeds them.
fn is_still_in_bed(job: Job, opened: Minute, at_door: [Job]) -> Bool {
  job.chore is :bedding | :move
    and at_door.any(
      other => other.berth == job.berth and other.chore is :knock | :tray and other.due >= opened
    )
}

pub spec fn is_aimed_well(step: Step, margin: Int) -> Bool {
  step.job.due - 15 <= step.aim + margin <= step.job.due
}

// Whether sharing visits leaves the jobs at each door in the order of their deadlines.
pub spec fn keep_their_order(steps: [Step]) -> Bool {
  every first in steps {
    every second in steps {
      first.job.berth.door != second.job.berth.door
        or first.job.due > second.job.due
        or first.aim <= second.aim
    }
  }
}

// Makes a step of each job, which is aimed `margin` minutes ahead of its visit's deadline.
pub fn aimed(jobs: [Job], margin: Int) -> List<Step> {
  claim result.map(step => step.job) == jobs

  // A job is brought forward only to share a visit, and by a quarter of an hour at most.
  claim every step in result { is_aimed_well(step, margin) }
  claim every step in result {
    any job in jobs {
      job.berth.door == step.job.berth.door and job.due == step.aim + margin
    }
  }

  claim keep_their_order(result)

  jobs.map(job => Step { job, aim: visit_due(job, jobs) - margin })
}

// Visits go by their deadlines, and then along the train. The vital jobs that are due by
// `rush_until` go ahead of everything else, in their order in `queue` or else by deadline.
pub fn in_order(steps: [Step], rush_until: Minute?, queue: [Step]) -> List<Step> {
  claim is_permutation(result, steps)
  claim every later in 0..result.size {
    every at in 0..later {
      result[at].aim <= result[later].aim or is_rushed(result[at].job, rush_until)
    }
  }

  claim every later in 0..result.size {
    every at in 0..later { may_go_before(result[at], result[later], rush_until) }
  }

  steps.sorted_by(step => rank(step, rush_until, queue))
}

pub spec fn is_rushed(job: Job, rush_until: Minute?) -> Bool {
  job.chore is :knock | :move and rush_until is some(until) and job.due <= until
}

// A chore goes ahead of one that should come before it at the same berth, and is due no later, only
// if it alone is rushed.
pub spec fn may_go_before(first: Step, second: Step, rush_until: Minute?) -> Bool {
  is_out_of_turn = first.job.berth == second.job.berth
    and Int(second.job.chore) < Int(first.job.chore)
    and second.job.due <= first.job.due
    and second.aim <= first.aim

  not is_out_of_turn or (is_rushed(first.job, rush_until) and not is_rushed(second.job, rush_until))
}

// A knock's place is never behind that of its passenger's move, whatever the queue.
fn place_in(queue: [Step], job: Job) -> Int {
  queue.find_where(step => step.job.berth == job.berth and Int(step.job.chore) >= Int(job.chore))
    else queue.size
}

fn rank(step: Step, rush_until: Minute?, queue: [Step]) -> (Bool, Int, Minute, Int, Int, Int, Int) {
  Job { berth, chore, due, .. } = step.job
  goes_first = chore.is_vital() and rush_until is some(until) and due <= until
  deadline = if goes_first { due } else { step.aim }
  (
    not goes_first,
    if goes_first { place_in(queue, step.job) } else { 0 },
    deadline,
    Int(berth.door.car),
    berth.door.compartment,
    Int(chore),
    Int(berth.bunk),
  )
}

// One stop at a compartment's door, for at least one job.
pub data Visit { door: Door, start: Minute, end: Minute, steps: List<Step> }

// Whether these steps' knocks, trays and bedding have been noted since `before`, and no other
// record has been made or lost.
spec fn are_ticked(steps: [Step], before: Night, after: Night, now: Minute) -> Bool {
  every berth: Berth {
    after.passengers.get(berth)?.booking == before.passengers.get(berth)?.booking
      and after.seen_off_at(berth) == before.seen_off_at(berth)
      and every chore: Chore {
        spec was = before.done_at(berth, chore)
        if not steps.any(step => step.job.berth == berth and step.job.chore == chore) {
          after.done_at(berth, chore) == was
        } else if chore != :move and before.passengers.has(berth) {
          after.done_at(berth, chore) == (was else now)
        }
      }
  }
}

pub fn Visit.tick_off(self, edit night: Night, now: Minute) {
  claim are_ticked(@steps, old night, night, now)

  for at, step in @steps {
    invariant are_ticked(@steps[..at], old night, night, now)

    night.tick(step.job.berth, step.job.chore, now)
  }
}

// Gathers the steps that follow one another at the same door, with the same aim.
pub fn gather(steps: [Step]) -> List<Visit> {
  claim result.flat_map(visit => visit.steps) == steps

  // A visit sends her to the door that all its jobs are behind, when the first of them starts.
  claim every visit in result {
    visit.steps.first()?.start == visit.start
      and visit.steps.last()?.end() == visit.end
      and every step in visit.steps { step.job.berth.door == visit.door }
  }

  var visits = List<Visit>()
  for step in steps {
    door = step.job.berth.door
    is_same_visit = visits.last() is some(last)
      and last.door == door
      and last.end == step.start
      and last.steps.all(other => other.aim == step.aim)

    var visit = Visit { door, start: step.start, end: step.start, steps: [] }
    if is_same_visit and visits.pop() is some(last) { visit = last }
    visit.steps.push(step)
    visit.end = step.end()
    visits.push(visit)
  }

  visits
}
