// The trays and bedding that the divide has put out of her reach. They aren't part of the round.
import ../desk
import ../rules/jobs { Job }
import ../words
import ./tick_button { TickButton }

pub view LeftUndone() {
  if desk.plan.left_undone.is_empty() { return }
  <section class="panel left-undone" aria-label="Left undone">
    <header>
      <div>
        <h2>"Left undone"</h2>
        <p>
          "The train has divided, so these are no longer in your round. Tick any that were done."
        </p>
      </div>
    </header>
    <ul class="list" tabindex="-1">
      for job in desk.plan.left_undone key (job.berth, job.chore) { <UndoneJob job={job}/> }
    </ul>
  </section>
}

view UndoneJob(job: Job) {
  duty = desk.night.duty
  passenger = desk.night.passengers.get(job.berth) else return

  <li>
    <div>
      "{words.chore(job.chore)} {passenger.booking.name}"
      <small>
        {words.moved_to(duty, job, passenger) else words.berth(duty, job.berth)}
        if job.chore == :tray and passenger.booking.breakfast is some(order) {
          " · {words.breakfast(order)}"
        }
      </small>
    </div>
    <TickButton berth={job.berth} chore={job.chore} name={passenger.booking.name}/>
  </li>
}
