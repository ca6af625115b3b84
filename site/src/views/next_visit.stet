// The one thing to do next, large enough to read while walking.
import icons { Icon }
import locale
import ../desk
import ../rules/agenda
import ../rules/clock
import ../rules/visits { Visit }
import ../words
import ./done_button { DoneButton }
import ./job_line { JobLine }

pub view NextVisit(visit: Visit) {
  live minutes_away = visit.start - desk.now
  live sleepers = agenda.left_asleep(desk.night, visit)

  <section class="next" class.due={@minutes_away <= 0} aria-label="Next visit">
    <header>
      <div>
        <p class="when" role="status">
          if @minutes_away <= 0 { "Go now" } else { "In {clock.show_span(@minutes_away)}" }
        </p>
        <h2>
          "Car {desk.night.duty.number_of(visit.door.car)}, compartment {visit.door.compartment}"
        </h2>
      </div>
      <time>{clock.show(visit.start)}</time>
    </header>
    <ul>
      for step in visit.steps key (step.job.berth.bunk, step.job.chore) { <JobLine step={step}/> }
    </ul>
    <footer>
      if not @sleepers.is_empty() {
        <p class="hush">
          <Icon name={icons.moon}/>"Go quietly, and let {locale.list(@sleepers)} sleep on."
        </p>
      }
      <DoneButton visit={visit} class="primary done">
        <Icon name={icons.check}/>"Done at {words.door(desk.night.duty, visit.door)}"
      </DoneButton>
    </footer>
  </section>
}
