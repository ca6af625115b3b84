// When each passenger is woken, the notice that this gives, and the sleep that the delay adds.
import ./clock { Minute }
import ./conflicts
import ./headcount { presence }
import ./jobs
import ./night { Night }
import ./note
import ./passenger { Berth }
import ./round { Round }

// When a passenger was woken, or else when she or her colleague will have knocked. It's none
// for someone who was seen off without a knock.
pub fn wake_time(night: Night, round: Round, berth: Berth) -> Minute? {
  if night.passengers.get(berth)?.service.woken_at is some(minute) { return minute }
  for step in round.steps {
    if step.job.berth == berth and step.job.chore == :knock { return step.end() }
  }

  round.handover.first_where(job => job.berth == berth and job.chore == :knock)?.due
}

// The notice that this wake-up is sure to give. Until the train has divided, that allows for how
// late her colleague could get to a knock in the note.
pub fn least_notice(night: Night, round: Round, berth: Berth, now: Minute) -> Int? {
  woken_at = try wake_time(night, round, berth)
  given = conflicts.notice_given(night, berth, night.passengers[berth], woken_at)
  if night.has_divided(now) { return given }
  at = round.handover.find_where(job => job.berth == berth and job.chore == :knock)
    else return given
  min(given, note.notice_from_colleague(night, round.handover, at) else panic("not a knock"))
}

// What the delay gives each passenger who's still asleep, leaving out those who gain nothing and
// those who have asked for a time by the clock.
pub fn lie_ins(night: Night, now: Minute) -> List<Int> {
  night.passengers
    .filter((berth, it) => presence(night, berth, now) == :asleep and it.booking.wake_at is none)
    .map((berth, passenger) => jobs.extra_sleep(night, berth, passenger))
    .filter(minutes => minutes > 0)
}
