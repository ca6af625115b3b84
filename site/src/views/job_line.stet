// One job of a visit: what to do, for whom, and what she needs to know at the door.
import icons { Icon }
import ../desk
import ../rules/clock
import ../rules/conflicts
import ../rules/jobs { Job }
import ../rules/night { Night }
import ../rules/passenger { Booking, Chore, Passenger }
import ../rules/schedule { Step }
import ../words

pub view JobLine(step: Step) {
  passenger = desk.night.passengers.get(step.job.berth) else return

  <li class="job" data-chore={step.job.chore}>
    <ChoreIcon chore={step.job.chore}/>
    <div>
      <span class="what">
        "{words.chore(step.job.chore)} "
        <b>{passenger.booking.name}</b>
      </span>
      <small>
        "{place(desk.night, step.job, passenger)} · {detail(desk.night, step, passenger)}"
      </small>
    </div>
    if step.is_late() {
      <span class="badge danger">"{clock.show_span(step.end() - step.job.due)} late"</span>
    }
  </li>
}

view ChoreIcon(chore: Chore) {
  <span class="chore-icon">
    match chore {
      :knock => <Icon name={icons.bell_ring}/>
      :tray => <Icon name={icons.coffee}/>
      :bedding => <Icon name={icons.bed_single}/>
      :move => <Icon name={icons.arrow_left_right}/>
    }
  </span>
}

fn place(night: Night, job: Job, passenger: Passenger) -> Text {
  words.moved_to(night.duty, job, passenger) else job.berth.bunk.name
}

fn detail(night: Night, step: Step, passenger: Passenger) -> Text {
  stop = night.stop_of(passenger)
  match step.job.chore {
    :knock if night.is_in_wrong_car(step.job.berth, passenger) => {
      reason = "to change cars for {stop.name}"
      if passenger.booking.wake_at is none { return reason }
      "{reason}, {request(step.job, passenger.booking)}"
    }
    :knock => {
      minutes = conflicts.notice_given(night, step.job.berth, passenger, step.end())
      if minutes <= 0 { return "{stop.name} may already be here" }
      "{clock.show_span(minutes)} before {stop.name}, {request(step.job, passenger.booking)}"
    }
    :tray => passenger.booking.breakfast.map(order => words.breakfast(order)) else ""
    :bedding => "for {stop.name}"
    :move => "to {words.car(night.duty, stop.only_car else step.job.berth.door.car.other())}, for {stop.name}"
  }
}

fn request(knock: Job, booking: Booking) -> Text {
  wake_at = booking.wake_at else return "asked for {booking.notice}"
  asked = "asked for {clock.show(wake_at)}"
  if knock.due < wake_at { "{asked}, but has to be up by {clock.show(knock.due)}" } else { asked }
}
