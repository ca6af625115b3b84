// The bedding that waits until people have left. It isn't part of the round.
import icons { Icon }
import locale
import ../desk
import ../rules/agenda { Bed }
import ../words

fn tick(bed: Bed) {
  now = desk.now
  desk.change_with_safeguards(
    "the bedding for {bed.name}",
    night => night.tick(bed.berth, :bedding, now),
  )
}

pub view BedsToStrip() {
  live beds = agenda.beds_to_strip(desk.night, desk.plan, desk.now)

  if @beds.is_empty() { return }
  <section class="panel beds" aria-label="Beds to strip">
    <header>
      <div>
        <h2>"Beds to strip"</h2>
        <p>"These can wait until you've seen their passengers off, and have a moment."</p>
      </div>
    </header>
    <ul class="list" tabindex="-1">
      for bed in @beds key bed.berth { <BedLine bed={bed}/> }
    </ul>
  </section>
}

view BedLine(bed: Bed) {
  <li>
    <div>
      "{words.berth(desk.night.duty, bed.berth)}, {bed.name}"
      if not bed.sleepers.is_empty() {
        verb = if bed.sleepers.size == 1 { "is" } else { "are" }
        <small>"{locale.list(bed.sleepers)} {verb} asleep there."</small>
      }
    </div>
    if bed.is_ready { <span class="badge success">"Ready"</span> }
    <button
      class="ghost icon"
      aria-label="Done: {words.chore(:bedding)} {bed.name}"
      on.click={tick(bed)}
    >
      <Icon name={icons.check}/>
    </button>
  </li>
}
