// What has been next since she last ticked off the next errand. The plan never knows that she has
// begun one, so she may be at the door of any of them.
import json { Json }
import ./clock { Minute }
import ./errands { Errand, Spot, Task }
import ./jobs { Job }
import ./night { Night }
import ./round
import ./ticks

// She may set out this long before an errand is due, and two rules follow from that. Done asks
// about an errand that's any further off, which was more likely ticked by mistake than made. And
// the watch remembers one that's this near, since she may have begun it.
pub const longest_head_start = 10

// An errand that was next at `seen_at`, without the times that a change could move. If it wasn't
// due yet, it counts only until it would have been over.
pub data Sighting is Json {
  spot: Spot,
  tasks: List<Task>,
  seen_at: Minute = 0,
  counts_until: Minute? = none,
}

// What was next after `since` can be worked out from the night, which hasn't changed since then.
// What was next before that can't, so it's kept in `sightings`.
pub data Watch is Json { since: Minute = 0, sightings: List<Sighting> = [] }

pub fn Sighting.new(errand: Errand) -> Sighting {
  Sighting { spot: errand.spot(), tasks: errand.tasks() }
}

// Whether this had all that `errand` would tick off.
pub fn Sighting.covers(self, errand: Errand) -> Bool {
  errand.tasks().all(task => @tasks.has(task))
}

// She can't be long in the car that has gone, though a new delay can put the divide far behind her.
fn Sighting.may_be_under_way(self, night: Night, now: Minute) -> Bool {
  a_while_ago = now - round.minutes_to_get_back
  now <= (@counts_until else now) and @tasks.any(task => {
    is_long_gone = @seen_at < a_while_ago
      and task.deed is :chore(chore)
      and jobs.is_out_of_reach(night, task.berth, chore, a_while_ago)
    not task.is_ticked(night) and not is_long_gone
  })
}

pub fn Watch.shifted(self, minutes: Int) -> Watch {
  Watch {
    since: @since + minutes,
    sightings: @sightings.map(it => Sighting {
      ..it,
      seen_at: it.seen_at + minutes,
      counts_until: it.counts_until.map(until => until + minutes),
    }),
  }
}

pub fn Watch.add(edit self, other: Watch) {
  @sightings += other.sightings.filter(it => not @sightings.has(it))
}

fn unchanged_since(night: Night, now: Minute) -> Minute {
  min(max(night.watch.since, ticks.done(night).first()?.at else 0), now)
}

// Goes through what has been next since the night last changed. Each step plans a whole round, so
// they're taken one at a time, and only while they're needed.
type Replay { minute: Minute, last_minute: Minute, divided_at: Minute }

fn Replay.new(night: Night, now: Minute) -> Replay {
  minute = unchanged_since(night, now)

  // A call or the divide can change what's next back and forth, so this looks at each minute until
  // the train is past its last stop and her rest is over, after which the order is settled.
  last_stop = night.timetable.stops.last()?.expected(night.delay) else minute
  settled_at = max(minute, max(last_stop, night.duty.rests_until else minute) + 1)
  divided_at = night.timetable.divide().map(stop => stop.expected(night.delay) + 1) else now
  Replay { minute, last_minute: min(now, settled_at), divided_at }
}

// Returns an errand, and a minute at which it was next.
fn Replay.step(edit self, night: Night, now: Minute) -> (Errand, Minute)? {
  minute = @minute
  if minute > @last_minute { return none }
  errand = try round.errands_as_of(night, now, minute).first()

  // Until an errand is due, only the divide can change it.
  @minute =
    max(minute + 1, min(errand.start(), if minute < @divided_at { @divided_at } else { now }))
  (errand, minute)
}

// Why an errand is no longer the next.
pub type Cause = train_divided | round_changed | time_ran_short

pub data Overtaken { errand: Sighting, cause: Cause }

// The errand that she may have been making, if `next` has taken its place.
pub fn overtaken(night: Night, left_undone: [Job], next: Errand, now: Minute) -> Overtaken? {
  var found = before_last_change(night, next, now) else try since_last_change(night, next, now)
  if left_undone.any(job => found.errand.tasks.has(Task(job))) { found.cause = :train_divided }
  found
}

fn before_last_change(night: Night, next: Errand, now: Minute) -> Overtaken? {
  errand = try night.watch.sightings.first_where(
    it => it.may_be_under_way(night, now) and not it.covers(next)
  )

  Overtaken { errand, cause: :round_changed }
}

fn since_last_change(night: Night, next: Errand, now: Minute) -> Overtaken? {
  var replay = Replay(night, now)
  while replay.step(night, now) is some((earlier, _)) {
    errand = Sighting(earlier)
    if not errand.covers(next) { return Overtaken { errand, cause: :time_ran_short } }
  }

  none
}

// The watch to keep through a change that's made now.
pub fn caught_up(night: Night, now: Minute) -> Watch {
  var sightings = night.watch.sightings.filter(it => it.may_be_under_way(night, now))
  var replay = Replay(night, now)
  while replay.step(night, now) is some((errand, minute)) {
    if errand.start() <= minute {
      sightings.retain(it => it.tasks != errand.tasks())
      sightings.push(Sighting { ..Sighting(errand), seen_at: minute })
    }
  }

  // She may have set out a little early, unless it has only just come up.
  if unchanged_since(night, now) < now
      and round.plan(night, now).errands().first() is some(next)
      and now < next.start() <= now + longest_head_start {
    sightings.push(Sighting { ..Sighting(next), seen_at: now, counts_until: next.end() })
  }

  Watch { since: now, sightings }
}

// Ticks off the next errand, which settles what she was doing.
pub fn finish_next(edit night: Night, errand: Errand, now: Minute) {
  errand.tick_off(edit night, now)
  night.watch = Watch { since: now }
}
