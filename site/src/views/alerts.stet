// The conflicts, and the people who are in the wrong car. These show on every screen.
import icons { Icon }
import ../desk
import ../rules/advice
import ../rules/clock { Minute, TimetableMinute }
import ../rules/conflicts { Conflict }
import ../rules/night { Night }
import ../rules/passenger { Berth, Booking }
import ../rules/round { Round }
import ../words

pub view Alerts() {
  <div class="alerts">
    if desk.is_unreadable {
      <p class="alert danger">
        "What was saved in this browser can't be read, so this is the practice night."
      </p>
    }
    if not desk.plan.conflicts.is_empty() { <Conflicts/> }
    for berth in advice.in_wrong_car(desk.night) key berth { <WrongCar berth={berth}/> }
  </div>
}

fn end_rest_at(minute: Minute) {
  desk.change_with_safeguards(
    "the shorter rest",
    night => night.duty.rests_until = TimetableMinute.of(minute),
  )
}

view Conflicts() {
  <section class="notice conflicts" aria-label="Conflicts">
    <Icon name={icons.triangle_alert}/>
    <div>
      <h2 role="alert">{desk.plan.conflicts.size.with_noun("conflict", "conflicts")}</h2>
      <ul tabindex="0">
        for i, conflict in desk.plan.conflicts key i {
          <li>{explain(desk.night, desk.plan, conflict)}</li>
        }
      </ul>
    </div>
    if advice.shorter_rest(desk.night, desk.now) is some(minute) {
      <button on.click={end_rest_at(minute)}>"End my rest at {clock.show(minute)}"</button>
    }
  </section>
}

fn explain(night: Night, plan: Round, conflict: Conflict) -> Text {
  berth = conflict.berth()
  passenger = night.passengers[berth]
  who = "{passenger.booking.name} in {words.door(night.duty, berth.door)}"
  stop = conflicts.notice_stop(night, berth, passenger)
  goal = if stop == night.stop_of(passenger) {
    stop.name
  } else {
    "the train divides at {stop.name}"
  }

  asked = "{passenger.booking.notice} min before {goal}"
  divide = night.timetable.divide()?.name else ""
  divides_at = night.timetable.divide().map(it => clock.show(it.expected(night.delay))) else ""
  match conflict {
    :short_notice(_, minutes) => "{who} asked for {asked}, and may get {amount(minutes)}."
    :woken_late(_, minutes) => "{who} is awake, but of the {asked} may have had {amount(minutes)}."
    :late_handover(_, minutes) => {
      queue = if plan.handover.first()?.berth == berth { "" } else { ", with others to wake first" }
      "{who} asked for {asked}, and may get {amount(minutes)} if your colleague can't knock until the train reaches {divide} at {divides_at}{queue}."
    }
    :still_aboard(_) => "{who} may still be aboard after {night.stop_of(passenger).name}."
    :after_divide(_, :move) => "{who} may not be moved before the train divides at {divide}."
    :after_divide(_, _) => "{who} may not be woken before the train divides at {divide}."
  }
}

fn amount(minutes: Int) -> Text {
  if minutes > 0 { "only {minutes}" } else { "none" }
}

fn give_berth(from: Berth, to: Berth, booking: Booking) {
  desk.change_with_safeguards(
    "the new berth for {booking.name}",
    night => night.amend(from, to, booking),
  )
}

view WrongCar(berth: Berth) {
  night = desk.night
  passenger = night.passengers.get(berth) else return
  stop = night.stop_of(passenger)
  right_car = stop.only_car else return
  divide = night.timetable.divide() else return

  <section class="notice wrong-car">
    <Icon name={icons.split}/>
    <p>
      <b>
        "{passenger.booking.name} in {words.door(night.duty, berth.door)} is in the wrong car for {stop.name}. "
      </b>
      if night.has_divided(desk.now) {
        "The train has divided at {divide.name}."
      } else {
        "Move them to {words.car(night.duty, right_car)} before the train divides at {divide.name}, "
        "as early as {clock.show(night.earliest(divide))}."
      }
    </p>
    if advice.berth_to_offer(night, berth, desk.now) is some(free) {
      <button on.click={give_berth(berth, free, passenger.booking)}>
        "Move them to {words.berth(night.duty, free)}"
      </button>
    }
  </section>
}
