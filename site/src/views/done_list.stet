// What has been ticked off, each with a way to put it back in the round.
import ../desk
import ../rules/clock
import ../rules/errands { Deed }
import ../rules/ticks { Done }
import ../words
import ./feedback

fn put_back(done: Done) {
  desk.change_with_safeguards("putting {done.name} back in the round", night => match done.deed {
    :chore(chore) => night.untick(done.berth, chore)
    :seeing_off => night.put_back_aboard(done.berth)
  }) catch refusal {
    feedback.show_refusal(refusal)
  }
}

// What a deed is called before it's done, and afterward.
fn names_of(deed: Deed) -> (Text, Text) {
  match deed {
    :chore(chore) => (words.chore(chore), words.chore_done(chore))
    :seeing_off => ("See off", "Seen off")
  }
}

pub view DoneList() {
  live all_done = ticks.done(desk.night)

  if @all_done.is_empty() { return }
  <details class="panel done-list">
    <summary>"Done so far ({@all_done.size})"</summary>
    <ul class="list" tabindex="-1">
      for done in @all_done key (done.berth, done.deed) {
        (to_do, when_done) = names_of(done.deed)
        <li>
          <div>
            {done.name}
            <small>"{when_done} at {clock.show(done.at)}"</small>
          </div>
          <button
            class="ghost small"
            aria-label="Put back: {to_do} {done.name}"
            on.click={put_back(done)}
          >
            "Put back"
          </button>
        </li>
      }
    </ul>
  </details>
}
