// Plans the rest of the night. The plan is worked out afresh from what's still owed, and is never
// saved, so a new delay has no old plan to get mixed up with.
import ./calls { Call, are_in_turn, calls_left, leave_nobody_out, retiming_leaves_nobody_out }
import ./clock { Minute }
import ./conflicts { Conflict }
import ./errands { Errand }
import ./good_order { lets_them_sleep, serves_in_order, start_when_free }
import ./jobs { Job, is_waiting, times_listed }
import ./night { Night }
import ./note
import ./ordering
import ./passenger { Berth, Chore }
import ./schedule { Step, is_busy_until, over_at, ready_for }
import ./sharing { Shares, can_wait, is_at_hand }

// How long after the divide she may be ticking off a visit that it has since put out of her reach.
pub const minutes_to_get_back = 10

pub data Round {
  // What's left for her to do, in order and with its times.
  steps: List<Step>,
  // The stops at which she has people to see off, in order and with their times.
  calls: List<Call>,
  // What's left to the colleague who takes over the other car, in the order that they're to do it.
  handover: List<Job>,
  // The trays and bedding of hers that the divide has put out of her reach.
  left_undone: List<Job>,
  // The bedding that waits until people have left, and so isn't held to its deadline.
  to_strip: List<Job>,
  conflicts: List<Conflict>,
}

pub fn Round.errands(self) -> List<Errand> { errands.in_order(@steps, @calls) }

pub spec fn times_planned(round: Round, berth: Berth, chore: Chore) -> Int {
  times_hers(round, berth, chore) + times_listed(round.handover, berth, chore)
}

pub spec fn times_hers(round: Round, berth: Berth, chore: Chore) -> Int {
  times_listed(round.steps.map(step => step.job), berth, chore)
    + times_listed(round.left_undone, berth, chore)
    + times_listed(round.to_strip, berth, chore)
}

pub fn plan(night: Night, now: Minute) -> Round {
  claim terminates

  // All that's owed is in just one of her round, the note, what's left undone and the beds to
  // strip. Nothing else is.
  claim every berth: Berth {
    every chore: Chore {
      times_planned(result, berth, chore) == if is_waiting(night, berth, chore) { 1 } else { 0 }
    }
  }

  // Each sleeper gets one knock, each order one tray and each bed one collection. Whatever the
  // delay, there's no second. Someone who has been seen off is owed only their bedding.
  claim every berth, passenger in night.passengers {
    spec is_aboard = passenger.service.seen_off_at is none
    spec is_asleep = is_aboard and passenger.service.woken_at is none
    spec is_hungry =
      is_aboard and passenger.booking.breakfast is not none and passenger.service.fed_at is none
    times_planned(result, berth, :knock) == (if is_asleep { 1 } else { 0 })
      and times_planned(result, berth, :tray) == (if is_hungry { 1 } else { 0 })
      and times_planned(result, berth, :bedding)
        == (if passenger.service.stripped_at is none { 1 } else { 0 })
  }

  // Nobody is left in a car that turns off before their stop.
  claim every berth, passenger in night.passengers {
    spec sitting_in = if passenger.service.moved_at is none {
      berth.door.car
    } else {
      berth.door.car.other()
    }

    spec is_astray = night.stop_of(passenger).only_car is some(car) and car != sitting_in
    times_planned(result, berth, :move)
      == if is_astray and passenger.service.seen_off_at is none { 1 } else { 0 }
  }

  // She hands over only if there's a colleague, never a move, and with time for the full notice.
  claim every job in result.handover {
    night.duty.has_relief and job.berth.door.car != night.duty.her_car and job.chore != :move
  }

  // The note is only about people who are in the colleague's car, and still are after the divide.
  claim every job in result.handover {
    night.passengers.get(job.berth) is some(passenger)
      and night.stop_of(passenger).only_car == job.berth.door.car
      and passenger.service.moved_at is none
  }

  claim every job in result.handover { jobs.gives_notice(night, job) }

  // Every job has its deadline, hers and the colleague's alike.
  claim every step in result.steps { jobs.is_timely(night, step.job) }
  claim every job in result.handover { jobs.is_timely(night, job) }
  claim every job in result.left_undone { jobs.is_timely(night, job) }

  // The note goes by the sharing delay, which is the latest one until the train has divided.
  claim every berth: Berth {
    every chore: Chore {
      spec delay = if night.has_divided(now) { night.sharing_delay(now) } else { night.delay }
      spec is_in_note =
        is_waiting(night, berth, chore) and jobs.is_handed_over(night, berth, chore, delay)
      times_listed(result.handover, berth, chore) == if is_in_note { 1 } else { 0 }
    }
  }

  // Everyone gets their notice, and is woken and moved before the divide can take them from her, or
  // else the conflict is listed.
  claim every step in result.steps {
    conflicts.knock_is_accounted_for(night, step, result.conflicts)
      and conflicts.move_is_accounted_for(night, step, result.conflicts)
      and conflicts.parting_is_accounted_for(night, step, result.conflicts)
  }

  claim if not night.has_divided(now) {
    every at in 0..result.handover.size {
      conflicts.handover_is_accounted_for(night, result.handover, at, result.conflicts)
    }
  }

  claim note.puts_knocks_first(result.handover)

  claim every berth, passenger in night.passengers {
    conflicts.waking_is_accounted_for(night, berth, passenger, now, result.conflicts)
  }

  // Whatever their stop, she's never sent to wake someone in a car that has gone, with no warning.
  claim if night.has_divided(now) {
    every step in result.steps { conflicts.warns_of_other_car(night, step, result.conflicts) }
  }

  // Nor is she sent there with a tray or for bedding, or to an empty berth with a tray.
  claim if night.has_divided(now) {
    every step in result.steps {
      step.job.chore is :knock | :move or is_at_hand(night, step.job)
    }
  }

  // Nothing else is left undone, and nothing at all while the train is whole.
  claim every job in result.left_undone {
    night.has_divided(now) and job.chore is :tray | :bedding and not is_at_hand(night, job)
  }

  // The beds to strip are all the bedding that she has chosen to let wait, and nothing else.
  claim every job in result.to_strip { can_wait(night, job) }
  claim every step in result.steps { not can_wait(night, step.job) }
  claim every job in result.left_undone + result.handover { not can_wait(night, job) }

  // There are no false alarms.
  claim every conflict in result.conflicts {
    conflicts.is_real(night, result.steps, result.handover, now, conflict)
  }

  // It can be done by one person, who starts no sooner than now, has her rest and has time to walk.
  claim every step in result.steps {
    step.start >= now and step.start >= (night.duty.rests_until else now)
  }

  claim every at in 1..result.steps.size {
    result.steps[at].start >= ready_for(result.steps[at - 1], result.steps[at])
  }

  // No job is planned during a call, or the walk to it or from it, and nor is another call.
  claim every step in result.steps { schedule.fits(step.job, step.start, result.calls) }
  claim are_in_turn(result.calls)

  // Everyone for a stop that her car reaches has been seen off, or else is in exactly one call.
  claim leave_nobody_out(night, result.calls)

  // Once their call is overdue, they're a conflict.
  claim every berth, passenger in night.passengers {
    not conflicts.is_overdue(night, passenger, now) or result.conflicts.has(:still_aboard(berth))
  }

  // Nobody who has been seen off is a conflict of any kind.
  claim every conflict in result.conflicts { night.seen_off_at(conflict.berth()) is none }

  claim start_when_free(result.calls, result.steps, max(now, night.duty.rests_until else now))
  claim lets_them_sleep(
    result.steps,
    result.calls,
    night.duty.margin,
    max(now, night.duty.rests_until else now),
  )

  // However far behind she is, each passenger's jobs come in order, and hers before the
  // colleague's.
  claim serves_in_order(result.steps, result.calls, max(now, night.duty.rests_until else now))
  claim every step in result.steps {
    every job in result.handover { not jobs.comes_before(job, step.job) }
  }

  claim every undone in result.left_undone {
    every job in result.handover { not jobs.comes_before(job, undone) }
  }

  // A job is late only if she won't have had an idle minute since she was free to begin.
  claim every at in 0..result.steps.size {
    over_at(result.steps[at]) <= result.steps[at].job.due
      or is_busy_until(result.steps, at, result.calls, max(now, night.duty.rests_until else now))
  }

  (shares, steps, calls) = lay_out(night, now, now)
  handover = note.in_order(shares.handed_over)
  proof sharing.order_changes_no_count(steps.map(step => step.job), shares.in_round)
  proof sharing.order_changes_no_count(handover, shares.handed_over)
  Round {
    conflicts: conflicts.find(night, steps, handover, now),
    steps,
    calls,
    handover,
    left_undone: shares.left_undone,
    to_strip: shares.to_strip,
  }
}

// Her visits and calls, in the order that they had when the clock showed `earlier`.
pub fn errands_as_of(night: Night, now: Minute, earlier: Minute) -> List<Errand> {
  (_, steps, calls) = lay_out(night, now, earlier)
  errands.in_order(steps, calls)
}

// Shares out the jobs and times hers, as when the clock showed `as_of`. A job that has since been
// left undone is in her round only while she could still be on her way back from it.
fn lay_out(night: Night, now: Minute, as_of: Minute) -> (Shares, List<Step>, List<Call>) {
  shares = sharing.share_out(night, now, max(as_of, now - minutes_to_get_back))
  from = max(as_of, night.duty.rests_until else as_of)
  punctual = calls_left(night, from)
  (steps, calls) = ordering.arrange_with_calls(shares.in_round, punctual, night.duty.margin, from)
  proof retiming_leaves_nobody_out(night, calls, punctual)
  (shares, steps, calls)
}
