// The note for the colleague who takes over the other car when the train divides.
import icons { Icon }
import widgets/toasts
import ../desk
import ../rules/clock
import ../rules/jobs { Job }
import ../rules/night { Night }
import ../rules/passenger { Berth }
import ../words

data Line { berth: Berth, who: Text, what: Text }

// There's a line for each passenger, beginning with whoever is needed first.
fn note_lines(night: Night, handover: [Job]) -> List<Line> {
  var by_berth = Map<Berth, List<Job>>()
  for job in handover { by_berth.get_or_insert(job.berth, []).push(job) }
  by_berth.map((berth, theirs) => {
    passenger = night.passengers[berth]
    who = "{words.berth(night.duty, berth)}, {passenger.booking.name}, for {night.stop_of(passenger).name}"
    what = theirs.map(job => {
      task = match job.chore {
        :knock => "Wake"
        :tray => passenger.booking.breakfast.map(order => words.breakfast(order)) else "Tray"
        :bedding => "Bedding"
        :move => "Move"
      }

      "{task} by {clock.show(job.due)}."
    })

    Line { berth, who, what: what.join(" ") }
  })
}

action copy_note(lines: List<Line>) {
  skip if running

  if await Clipboard.write(lines.map(line => "{line.who}: {line.what}").join("\n")) {
    toasts.show("The note is copied.", kind: :success)
  } else {
    toasts.show("This browser wouldn't copy the note.", kind: :error)
  }
}

pub view HandoverNote() {
  live lines = note_lines(desk.night, desk.plan.handover)

  if @lines.is_empty() { return }
  <section class="panel handover">
    <header>
      <h2>"Note for {words.car(desk.night.duty, desk.night.duty.her_car.other())}"</h2>
      <button class="small end" aria-label="Copy the note" on.click={copy_note(@lines)}>
        <Icon name={icons.clipboard_copy}/>"Copy"
      </button>
      <p>
        if desk.night.has_divided(desk.now) {
          "The train has divided. These times follow your half's delay, and theirs may differ."
        } else {
          "Give this to your colleague just before the train divides, since the times follow the delay."
        }
      </p>
    </header>
    <ul class="list">
      for line in @lines key line.berth { <li><div>{line.who}<small>{line.what}</small></div></li> }
    </ul>
  </section>
}
