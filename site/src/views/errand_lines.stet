// The lines of an errand: a visit's jobs, or the people whom a call sees off.
import icons { Icon }
import ../desk
import ../rules/calls { Call }
import ../rules/clock
import ../rules/errands { Errand }
import ../rules/passenger { Berth }
import ../words
import ./done_button
import ./job_line { JobLine }

pub view ErrandLines(errand: Errand) {
  match errand {
    :visit(visit) => for step in visit.steps key (step.job.berth.bunk, step.job.chore) {
      <JobLine step={step}/>
    }
    :call(call) => {
      <li class="stop-times">
        "{call.stop.name}: earliest {clock.show(call.earliest)}, "
        "expected {clock.show(call.stop.expected(desk.night.delay))}"
      </li>
      for berth in call.berths key berth { <LeaverLine call={call} berth={berth}/> }
    }
  }
}

view LeaverLine(call: Call, berth: Berth) {
  passenger = desk.night.passengers.get(berth) else return

  <li class="leaver">
    <span class="leaver-icon"><Icon name={icons.door_open}/></span>
    <div>
      <span class="who">"See off " <b>{passenger.booking.name}</b></span>
      <small>{words.berth(desk.night.duty, berth)}</small>
    </div>
    <button
      class="icon"
      aria-label="Seen off: {passenger.booking.name}"
      on.click={done_button.see_off(call, berth)}
    >
      <Icon name={icons.user_check}/>
    </button>
  </li>
}
