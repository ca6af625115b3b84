// The next visit or call, large enough to read while walking. The page calls either one a visit.
import icons { Icon }
import locale
import ../desk
import ../rules/agenda
import ../rules/clock
import ../rules/errands { Errand }
import ../words
import ./done_button { DoneButton }
import ./errand_lines { ErrandLines }

pub view NextErrand(errand: Errand) {
  live minutes_away = errand.start() - desk.now
  live sleepers = if errand is :visit(visit) { agenda.left_asleep(desk.night, visit) } else { [] }

  <section class="next" class.due={@minutes_away <= 0} aria-label="Next visit">
    <header>
      <div>
        <p class="when" role="status">
          if @minutes_away <= 0 { "Go now" } else { "In {clock.show_span(@minutes_away)}" }
        </p>
        <h2>
          match errand {
            :visit(
              visit
            ) => "Car {desk.night.duty.number_of(visit.door.car)}, compartment {visit.door.compartment}"
            :call(call) => "Call at {call.stop.name}"
          }
        </h2>
      </div>
      <time>{clock.show(errand.start())}</time>
    </header>
    <ul><ErrandLines errand={errand}/></ul>
    <footer>
      if not @sleepers.is_empty() {
        <p class="hush">
          <Icon name={icons.moon}/>"Go quietly, and let {locale.list(@sleepers)} sleep on."
        </p>
      }
      <DoneButton errand={errand} class="primary done">
        <Icon name={icons.check}/>"Done at {words.place_of(desk.night.duty, errand.spot())}"
      </DoneButton>
    </footer>
  </section>
}
