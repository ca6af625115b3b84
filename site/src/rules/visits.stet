// Combines the jobs at one door into visits, and puts the visits in order.
import ./clock { Minute }
import ./jobs { Job }
import ./night { Night }
import ./passenger { Berth, Chore, Door }
import ./schedule { Step }

// A job is brought forward by at most this many minutes to share a visit.
pub const sharing_window = 15

// The deadline of the visit that this job is part of, which is that of the visit's first job.
fn visit_due(job: Job, jobs: [Job]) -> Minute {
  at_door = jobs
    .filter(other => other.berth.door == job.berth.door and other.due <= job.due)
    .sorted_by(other => other.due)

  var opened = at_door.first()?.due else job.due
  for next in at_door {
    if next.due > opened + sharing_window or is_still_in_bed(next, opened, at_door) {
      opened = next.due
    }
  }

  opened
}

// Nobody is asked for their bedding, or to move, in the visit that wakes or feeds them.
fn is_still_in_bed(job: Job, opened: Minute, at_door: [Job]) -> Bool {
  job.chore is :bedding | :move
    and at_door.any(
      other => other.berth == job.berth and other.chore is :knock | :tray and other.due >= opened
    )
}

// Makes a step of each job, which is aimed `margin` minutes ahead of its visit's deadline.
pub fn aimed(jobs: [Job], margin: Int) -> List<Step> {
  claim result.map(step => step.job) == jobs

  jobs.map(job => Step { job, aim: visit_due(job, jobs) - margin })
}

// Visits go by their deadlines, and then along the train. The vital jobs that are due by
// `rush_until` go ahead of everything else.
pub fn in_order(steps: [Step], rush_until: Minute?) -> List<Step> {
  claim is_permutation(result, steps)

  steps.sorted_by(step => rank(step, rush_until))
}

fn rank(step: Step, rush_until: Minute?) -> (Bool, Minute, Int, Int, Int, Int) {
  Job { berth, chore, due } = step.job
  is_rushed = chore.is_vital() and rush_until is some(until) and due <= until
  deadline = if is_rushed { due } else { step.aim }
  (
    not is_rushed,
    deadline,
    Int(berth.door.car),
    berth.door.compartment,
    Int(chore),
    Int(berth.bunk),
  )
}

// One call at a door, for at least one job.
pub data Visit { door: Door, start: Minute, end: Minute, steps: List<Step> }

// Whether these steps' knocks, trays and bedding have been noted since `before`, and no other
// record has been made or lost.
spec fn are_ticked(steps: [Step], before: Night, after: Night, now: Minute) -> Bool {
  every berth: Berth {
    after.passengers.get(berth)?.booking == before.passengers.get(berth)?.booking
      and every chore: Chore {
        spec was = before.done_at(berth, chore)
        if not steps.any(step => step.job.berth == berth and step.job.chore == chore) {
          after.done_at(berth, chore) == was
        } else if chore != :move and before.passengers.has(berth) {
          after.done_at(berth, chore) == (was else now)
        }
      }
  }
}

pub fn Visit.tick_off(self, edit night: Night, now: Minute) {
  claim are_ticked(@steps, old night, night, now)

  for at, step in @steps {
    invariant are_ticked(@steps[..at], old night, night, now)

    night.tick(step.job.berth, step.job.chore, now)
  }
}

// Gathers the steps that follow one another at the same door, with the same aim.
pub fn gather(steps: [Step]) -> List<Visit> {
  claim result.flat_map(visit => visit.steps) == steps

  // A visit sends her to the door that all its jobs are behind, when the first of them starts.
  claim every visit in result {
    visit.steps.first()?.start == visit.start
      and visit.steps.last()?.end() == visit.end
      and every step in visit.steps { step.job.berth.door == visit.door }
  }

  var visits = List<Visit>()
  for step in steps {
    door = step.job.berth.door
    is_same_visit = visits.last() is some(last)
      and last.door == door
      and last.end == step.start
      and last.steps.all(other => other.aim == step.aim)

    var visit = Visit { door, start: step.start, end: step.start, steps: [] }
    if is_same_visit and visits.pop() is some(last) { visit = last }
    visit.steps.push(step)
    visit.end = step.end()
    visits.push(visit)
  }

  visits
}
