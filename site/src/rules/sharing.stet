// Shares out all that's owed: to her round, her colleague, what's left undone or the beds to strip.
import ./clock { Minute }
import ./jobs { Job, times_listed }
import ./night { Night }
import ./passenger { Berth, Chore }
import ./timetable { Delay }

pub data Shares {
  in_round: List<Job>,
  handed_over: List<Job>,
  left_undone: List<Job>,
  to_strip: List<Job>,
}

// Who has each job is as it stands `now`. What she can reach is as it stood at `reach_at`.
pub fn share_out(night: Night, now: Minute, reach_at: Minute) -> Shares {
  // All that's owed is in just one share, and nothing else is in any.
  claim every berth: Berth {
    every chore: Chore {
      times_listed(result.in_round, berth, chore)
          + times_listed(result.handed_over, berth, chore)
          + times_listed(result.left_undone, berth, chore)
          + times_listed(result.to_strip, berth, chore)
        == if jobs.is_waiting(night, berth, chore) { 1 } else { 0 }
    }
  }

  owed = jobs.outstanding(night)
  (hers, handed_over) = split_with_colleague(night, owed, night.sharing_delay(now))
  (in_round, left_undone, to_strip) = set_aside(night, hers, reach_at)
  proof order_changes_no_count(hers + handed_over, owed)
  proof order_changes_no_count(in_round + left_undone + to_strip, hers)
  Shares { in_round, handed_over, left_undone, to_strip }
}

// Separates her own jobs from her colleague's.
fn split_with_colleague(night: Night, owed: [Job], delay: Delay) -> (List<Job>, List<Job>) {
  claim is_permutation(result.0 + result.1, owed)
  claim every job in result.0 {
    owed.has(job) and not jobs.is_handed_over(night, job.berth, job.chore, delay)
  }

  claim every job in result.1 {
    owed.has(job) and jobs.is_handed_over(night, job.berth, job.chore, delay)
  }

  claim every berth: Berth {
    every chore: Chore {
      times_listed(result.1, berth, chore)
        == if jobs.is_handed_over(night, berth, chore, delay) {
          times_listed(owed, berth, chore)
        } else {
          0
        }
    }
  }

  var hers = List<Job>(), handover = List<Job>()
  for job in owed {
    if jobs.is_handed_over(night, job.berth, job.chore, delay) {
      handover.push(job)
    } else {
      hers.push(job)
    }
  }

  (hers, handover)
}

// Separates the jobs of her round from those that are left undone, and from the beds to strip.
fn set_aside(night: Night, hers: [Job], now: Minute) -> (List<Job>, List<Job>, List<Job>) {
  claim is_permutation(result.0 + result.1 + result.2, hers)
  claim every job in result.0 {
    hers.has(job)
      and not jobs.is_out_of_reach(night, job.berth, job.chore, now)
      and not can_wait(night, job)
  }

  claim every job in result.1 {
    hers.has(job) and jobs.is_out_of_reach(night, job.berth, job.chore, now)
  }

  claim every job in result.2 { hers.has(job) and can_wait(night, job) }

  var in_reach = List<Job>(), left_undone = List<Job>(), to_strip = List<Job>()
  for job in hers {
    if jobs.is_out_of_reach(night, job.berth, job.chore, now) {
      left_undone.push(job)
    } else if jobs.is_left_for_later(night, job.berth, job.chore) {
      to_strip.push(job)
    } else {
      in_reach.push(job)
    }
  }

  (in_reach, left_undone, to_strip)
}

// Whether this job's berth is in her own car, and so is its passenger if the job needs them.
pub spec fn is_at_hand(night: Night, job: Job) -> Bool {
  job.berth.door.car == night.duty.her_car
    and (job.chore == :bedding or night.done_at(job.berth, :move) is none)
}

// Whether she strips beds later, and this is one that stays with her, as does its passenger.
pub spec fn can_wait(night: Night, job: Job) -> Bool {
  passenger = night.passengers.get(job.berth) else return false
  (only_car, her_car) = (night.stop_of(passenger).only_car, night.duty.her_car)
  night.duty.strips_beds_later
    and job.chore == :bedding
    and (only_car is none or only_car == her_car)
    and (job.berth.door.car == her_car or night.timetable.divide() is none)
}

pub proof fn order_changes_no_count(reordered: [Job], listed: [Job]) {
  require is_permutation(reordered, listed)
  claim every berth: Berth {
    every chore: Chore {
      times_listed(reordered, berth, chore) == times_listed(listed, berth, chore)
    }
  }
}
