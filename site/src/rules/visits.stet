// Combines the jobs at one door into visits, and puts the visits in order.
import ./clock { Minute }
import ./jobs { Job }
import ./night { Night }
import ./passenger { Door }
import ./schedule { Step }

// A job is brought forward by at most this many minutes to share a visit.
pub const sharing_window = 15

// The deadline of the visit that this job is part of, which is that of the visit's first job.
fn visit_due(job: Job, jobs: [Job]) -> Minute {
  at_door = jobs
    .filter(other => other.berth.door == job.berth.door and other.due <= job.due)
    .sorted_by(other => other.due)

  var opened = at_door.first()?.due else job.due
  for next in at_door {
    if next.due > opened + sharing_window or is_still_in_bed(next, opened, at_door) {
      opened = next.due
    }
  }

  opened
}

// Nobody is asked for their bedding, or to move, in the visit that wakes or feeds them.
fn is_still_in_bed(job: Job, opened: Minute, at_door: [Job]) -> Bool {
  job.chore is :bedding | :move
    and at_door.any(
      other => other.berth == job.berth and other.chore is :knock | :tray and other.due >= opened
    )
}

// Makes a step of each job, which is aimed `margin` minutes ahead of its visit's deadline.
pub fn aimed(jobs: [Job], margin: Int) -> List<Step> {
  claim result.map(step => step.job) == jobs

  jobs.map(job => Step { job, aim: visit_due(job, jobs) - margin })
}

// Visits go by their deadlines, and then along the train. The vital jobs that are due by
// `rush_until` go ahead of everything else.
pub fn in_order(steps: [Step], rush_until: Minute?) -> List<Step> {
  claim is_permutation(result, steps)

  steps.sorted_by(step => rank(step, rush_until))
}

fn rank(step: Step, rush_until: Minute?) -> (Bool, Minute, Int, Int, Int, Int) {
  Job { berth, chore, due } = step.job
  is_rushed = chore.is_vital() and rush_until is some(until) and due <= until
  deadline = if is_rushed { due } else { step.aim }
  (
    not is_rushed,
    deadline,
    Int(berth.door.car),
    berth.door.compartment,
    Int(chore),
    Int(berth.bunk),
  )
}

// One call at a door, for at least one job.
pub data Visit { door: Door, start: Minute, end: Minute, steps: List<Step> }

pub fn Visit.tick_off(self, edit night: Night, now: Minute) {
  for step in @steps { night.tick(step.job.berth, step.job.chore, now) }
}

// Gathers the steps that follow one another at the same door, with the same aim.
pub fn gather(steps: [Step]) -> List<Visit> {
  claim result.flat_map(visit => visit.steps) == steps

  var visits = List<Visit>()
  for step in steps {
    door = step.job.berth.door
    is_same_visit = visits.last() is some(last)
      and last.door == door
      and last.end == step.start
      and last.steps.all(other => other.aim == step.aim)

    var visit = Visit { door, start: step.start, end: step.start, steps: [] }
    if is_same_visit and visits.pop() is some(last) { visit = last }
    visit.steps.push(step)
    visit.end = step.end()
    visits.push(visit)
  }

  visits
}
