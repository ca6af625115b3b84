import ./helpers { Guest, night_of }
import ./jobs
import ./night { Margin }
import ./timetable { Car }

// The model crosses a door's jobs off a list, one visit at a time. A visit takes all that's due
// within 15 minutes of its first job, but stops short of the bed of anyone that it wakes or feeds.
fn model_deadline(job: Job, owed: [Job]) -> Minute {
  var left = owed.filter(other => other.berth.door == job.berth.door)
  loop {
    first = left.map(other => other.due).min() else panic("the job was lost")
    var cut_off = first + 16
    for late in left.filter(other => other.chore is :bedding | :move) {
      if left.any(early => early.berth == late.berth and early.chore is :knock | :tray) {
        cut_off = min(cut_off, late.due)
      }
    }

    if job.due < cut_off { return first }
    left.retain(other => other.due >= cut_off)
  }
}

test "jobs share visits just as they would on a paper list" (
  guests: List<Guest>,
  her_car: Car,
  margin: Margin,
) {
  owed = jobs.outstanding(night_of(guests, her_car))
  for step in aimed(owed, margin) { expect step.aim == model_deadline(step.job, owed) - margin }
}
