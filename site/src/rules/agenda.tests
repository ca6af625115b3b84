import ./helpers { Guest, at, night_of }
import ./night { Margin }
import ./timetable { Car }

fn first_visit(night: Night, now: Minute) -> Visit? {
  visits.gather(round.plan(night, now).steps).first()
}

type Hold = Int where 0 <= it <= 20

// The model is someone who watches the page from each tick until the next.
test "a visit is doubted just when it has a job that wasn't next all the while" (
  guests: List<Guest>,
  her_car: Car,
  has_relief: Bool,
  margin: Margin,
  holds: List<Hold>,
) {
  set_time_limit(120s)
  var night = night_of(guests, her_car), now = at("22:00")
  night.duty.has_relief = has_relief
  night.duty.margin = margin
  for hold in holds[..min(holds.size, 8)] {
    start = (first_visit(night, now) else break).start
    seen = List
      .filled_by(hold + 1, late => start + late)
      .filter_map(minute => first_visit(night, minute))
    now = start + hold
    next = seen[hold]
    was_next =
      seen.all(shown => next.steps.all(step => shown.steps.any(other => other.job == step.job)))
    expect (overtaken(night, next, now) is none) == was_next
    next.tick_off(edit night, now)
  }
}
