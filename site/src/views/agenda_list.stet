// The rest of the round, drawn down a line with the stops on it.
import icons { Icon }
import ../desk
import ../rules/agenda
import ../rules/clock
import ../rules/errands { Errand }
import ../rules/night { Night }
import ../rules/timetable { Stop }
import ../words
import ./done_button { DoneButton }
import ./errand_lines { ErrandLines }

pub view AgendaList(errands: [Errand]) {
  <ol class="agenda" aria-label="The rest of the round" tabindex="-1">
    for entry in agenda.entries(desk.night, errands, desk.now) key entry.id() {
      match entry {
        :errand(errand) => <ErrandRow errand={errand}/>
        :stop(stop) => <StopRow stop={stop}/>
      }
    }
  </ol>
}

view ErrandRow(errand: Errand) {
  <li class="visit">
    <time>{clock.show(errand.start())}</time>
    <div class="errand">
      <span class="door-plate">
        if errand.door() is some(door) { {words.door(desk.night.duty, door)} } else { "Call" }
      </span>
      <ul><ErrandLines errand={errand}/></ul>
      <DoneButton errand={errand} class="ghost icon tick"><Icon name={icons.check}/></DoneButton>
    </div>
  </li>
}

view StopRow(stop: Stop) {
  <li class="stop">
    <time>{clock.show(desk.night.earliest(stop))}</time>
    <div class="station">
      <h3>{stop.name}</h3>
      <small>{about_stop(desk.night, stop)}</small>
      if agenda.is_divide(desk.night, stop) {
        <span class="badge warning"><Icon name={icons.split}/>"Train divides"</span>
        if not desk.plan.handover.is_empty() {
          <span class="badge warning">
            <Icon name={icons.clipboard_list}/>"Give your colleague the note"
          </span>
        }
      }
    </div>
  </li>
}

fn about_stop(night: Night, stop: Stop) -> Text {
  leaving = "{agenda.count_booked_to(night, stop)} leaving"
  who = if stop.only_car is some(car) { "{leaving} {words.car(night.duty, car)}" } else { leaving }
  if night.delay.minutes == 0 { who } else { "at the earliest · {who}" }
}
