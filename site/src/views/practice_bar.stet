// The controls of the practice night, whose clock moves only when it's told to.
import icons { Icon }
import ../desk

pub view PracticeBar() {
  var is_playing = false

  live next_start = desk.coming_errands.first()?.start()

  task play {
    run while @is_playing

    // This marks the place that Undo comes back to.
    desk.set_practice_clock(desk.now)
    while not desk.coming_errands.is_empty() {
      await sleep(250ms)
      desk.play_a_moment()
    }

    @is_playing = false
  }

  fn start_over() {
    @is_playing = false
    desk.restart_practice()
  }

  <section class="practice" aria-label="Practice clock">
    <p><b>"Practice night. "</b>"Try changing the delay."</p>
    <div class="clock-controls">
      <button class="small" disabled={@next_start is none} on.click={@is_playing = not @is_playing}>
        if @is_playing {
          <Icon name={icons.pause}/>"Pause"
        } else {
          <Icon name={icons.play}/>"Play"
        }
      </button>
      <button
        class="ghost small"
        disabled={(@next_start else desk.now) <= desk.now}
        on.click={desk.set_practice_clock(@next_start else return)}
      >
        "Next visit"
      </button>
      <button class="ghost small" on.click={desk.set_practice_clock(desk.now + 10)}>
        "+10 min"
      </button>
      <button class="ghost small" on.click={start_over()}>"Start over"</button>
    </div>
  </section>
}
