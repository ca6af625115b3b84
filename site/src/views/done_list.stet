// What has been ticked off, each with a way to put it back in the round.
import ../desk
import ../rules/agenda { Done }
import ../rules/clock
import ../words

fn put_back(done: Done) {
  desk.change(
    "putting {done.name} back in the round",
    night => night.untick(done.berth, done.chore),
  )
}

pub view DoneList() {
  live all_done = agenda.done(desk.night)

  if @all_done.is_empty() { return }
  <details class="panel done-list">
    <summary>"Done so far ({@all_done.size})"</summary>
    <ul class="list" tabindex="-1">
      for done in @all_done key (done.berth, done.chore) {
        <li>
          <div>
            {done.name}
            <small>"{words.chore_done(done.chore)} at {clock.show(done.at)}"</small>
          </div>
          <button
            class="ghost small"
            aria-label="Put back: {words.chore(done.chore)} {done.name}"
            on.click={put_back(done)}
          >
            "Put back"
          </button>
        </li>
      }
    </ul>
  </details>
}
