// Where she reports the delay, and sees how much of it can be trusted at each stop.
import ../desk
import ../rules/agenda
import ../rules/clock
import ../rules/timetable { Lateness, Stop, max_delay }
import ../rules/wake_ups
import ./feedback

// The question is about this night's divide, as it stands under this delay.
live subject =
  (desk.is_practice, desk.night.duty.evening, desk.night.timetable.divide(), desk.night.delay)

action report(minutes: Lateness) {
  skip if running

  // The delay counts from when she entered it, however long she takes to answer.
  now = desk.now
  if desk.night.would_undo_divide(minutes, now) {
    station = desk.night.timetable.divide()?.name else panic("the train has no divide")
    is_sure = await feedback.confirm_unchanged(
      "Has the train really not left {station}?",
      detail: "A delay of {minutes} min puts it back before the divide, so you could be sent to the other car again.",
      accept: "It hasn't left",
      subject: () => @subject,
      if_changed: "The night changed while you were asked, so the delay wasn't entered.",
    )

    if not is_sure { return }
  }

  desk.change_with_safeguards(
    "the delay of {minutes} min",
    night => night.report_delay(minutes, now),
  )
}

fn nudge(minutes: Int) {
  report((desk.night.delay.minutes + minutes).clamp(0, max_delay))
}

pub view DelayControl() {
  live delay = desk.night.delay

  <section class="panel delay" aria-label="Delay">
    <h2><label for="delay">"How late is the train now?"</label></h2>
    <div class="stepper">
      <button aria-label="5 minutes less" disabled={@delay.minutes == 0} on.click={nudge(-5)}>
        "−5"
      </button>
      <div class="input">
        <input id="delay" inputmode="numeric" value={@delay.minutes} on.change={report(value)}/>
        "min"
      </div>
      <button
        aria-label="5 minutes more"
        disabled={@delay.minutes == max_delay}
        on.click={nudge(5)}
      >
        "+5"
      </button>
    </div>
    <p class="lie-in" role="status">
      {lie_in_news(@delay.minutes, wake_ups.lie_ins(desk.night, desk.now))}
    </p>
    if @delay.minutes > 0 {
      <footer>
        <small>"As of {clock.show(@delay.reported_at)}"</small>
        <button class="ghost small" on.click={report(@delay.minutes)}>"Still as late"</button>
        <button class="ghost small" on.click={report(0)}>"On time"</button>
      </footer>
    }
  </section>
}

fn lie_in_news(delay: Int, lie_ins: [Int]) -> Text {
  if delay == 0 {
    return "On time. If it falls behind, people can sleep longer."
  }

  longest = lie_ins.max() else return "Nobody can safely sleep longer for it."
  "{lie_ins.size.with_noun("sleeper gets", "sleepers get")} up to {clock.show_span(longest)} more in bed."
}

pub view StopsAhead() {
  live stops = agenda.stops_ahead(desk.night, desk.now)

  if @stops.is_empty() or desk.night.delay.minutes == 0 { return }
  <section class="panel outlook">
    <h2>"What the train could make up"</h2>
    <p class="legend">
      <span class="key safe">"Safe to sleep through"</span>
      <span class="key">"May be made up"</span>
    </p>
    <ul>
      for stop in @stops { <StopOutlook stop={stop}/> }
    </ul>
  </section>
}

view StopOutlook(stop: Stop) {
  earliest = desk.night.earliest(stop)
  certain = earliest - stop.arrival

  <li>
    <span class="name">{stop.name}</span>
    <span class="times">
      <s>{clock.show(stop.arrival)}</s>
      <b>{clock.show(earliest)}</b>
      "to {clock.show(stop.expected(desk.night.delay))}"
    </span>
    <span class="bar">
      <span style.width="{certain * 100 / max(1, desk.night.delay.minutes)}%"></span>
    </span>
    <span class="gain">"+{certain}"</span>
  </li>
}
