// The rest of the round, drawn down a line with the stops on it.
import icons { Icon }
import ../desk
import ../rules/agenda
import ../rules/clock
import ../rules/night { Night }
import ../rules/timetable { Stop }
import ../rules/visits { Visit }
import ../words
import ./done_button { DoneButton }
import ./job_line { JobLine }

pub view AgendaList(visits: [Visit]) {
  <ol class="agenda" aria-label="The rest of the round" tabindex="-1">
    for entry in agenda.entries(desk.night, visits, desk.now) key entry.id() {
      match entry {
        :visit(visit) => <VisitRow visit={visit}/>
        :stop(stop) => <StopRow stop={stop}/>
      }
    }
  </ol>
}

view VisitRow(visit: Visit) {
  <li class="visit">
    <time>{clock.show(visit.start)}</time>
    <div class="call">
      <span class="door-plate">{words.door(desk.night.duty, visit.door)}</span>
      <ul>
        for step in visit.steps key (step.job.berth.bunk, step.job.chore) { <JobLine step={step}/> }
      </ul>
      <DoneButton visit={visit} class="ghost icon tick"><Icon name={icons.check}/></DoneButton>
    </div>
  </li>
}

view StopRow(stop: Stop) {
  <li class="stop">
    <time>{clock.show(desk.night.earliest(stop))}</time>
    <div class="station">
      <h3>{stop.name}</h3>
      <small>{about_stop(desk.night, stop)}</small>
      if agenda.is_divide(desk.night, stop) {
        <span class="badge warning"><Icon name={icons.split}/>"Train divides"</span>
        if not desk.plan.handover.is_empty() {
          <span class="badge warning">
            <Icon name={icons.clipboard_list}/>"Give your colleague the note"
          </span>
        }
      }
    </div>
  </li>
}

fn about_stop(night: Night, stop: Stop) -> Text {
  leaving = "{agenda.leaving_at(night, stop)} leaving"
  who = if stop.only_car is some(car) { "{leaving} {words.car(night.duty, car)}" } else { leaving }
  if night.delay.minutes == 0 { who } else { "at the earliest · {who}" }
}
