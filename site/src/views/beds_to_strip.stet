// The bedding that waits until people have left. It isn't part of the round.
import locale
import ../desk
import ../rules/bedding { Bed }
import ../words
import ./tick_button { TickButton }

pub view BedsToStrip() {
  live beds = bedding.beds_to_strip(desk.night, desk.plan, desk.now)

  if @beds.is_empty() { return }
  <section class="panel beds" aria-label="Beds to strip">
    <header>
      <div>
        <h2>"Beds to strip"</h2>
        <p>"These can wait until you've seen their passengers off, and have a moment."</p>
      </div>
    </header>
    <ul class="list" tabindex="-1">
      for bed in @beds key bed.berth { <BedLine bed={bed}/> }
    </ul>
  </section>
}

view BedLine(bed: Bed) {
  <li>
    <div>
      "{words.berth(desk.night.duty, bed.berth)}, {bed.name}"
      if not bed.sleepers.is_empty() {
        verb = if bed.sleepers.size == 1 { "is" } else { "are" }
        <small>"{locale.list(bed.sleepers)} {verb} asleep there."</small>
      }
    </div>
    if bed.is_ready { <span class="badge success">"Ready"</span> }
    <TickButton berth={bed.berth} chore={:bedding} name={bed.name}/>
  </li>
}
