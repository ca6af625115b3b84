// A soft chime when a visit or a call is due, so that she needn't watch the page.
import browser
import icons { Icon }
import widgets/toasts
import ../desk

const repeats_every = 1m

// A browser allows sound only after a click, so this is made when the chime is first turned on.
var audio: AudioContext? = none
var screen_lock: WakeLockSentinel? = none
var is_on = false

live is_errand_due = desk.coming_errands.first() is some(errand) and errand.start() <= desk.now

task remind {
  run while @is_on and @is_errand_due

  loop {
    ring()
    await sleep(repeats_every)
  }
}

// A page can't ring once the screen has locked. The browser lets go of this lock whenever the page
// is hidden, so it's asked for again each time that the page comes back.
task keep_screen_on {
  restart on @is_on

  if replace(edit @screen_lock, none) is some(lock) {
    await lock.release() catch _ {}
  }

  while @is_on and window.supports("WakeLock") {
    // It's refused while the page is hidden, or the battery is low, and the chime does without.
    @screen_lock = await window.navigator.wake_lock.request() catch _ { none }
    await Window.wait_for(["visibilitychange"])
  }
}

// The bell shakes as it rings, for a device whose sound is off.
action ring() {
  restart if running

  play_notes()
  await sleep(2s)
}

fn play_notes() {
  context = @audio else return
  for i, frequency in [784.0, 587.3] {
    start = context.current_time + F64(i) * 0.35
    tone = OscillatorNode(context, frequency: frequency)
    volume = GainNode(context)
    volume.gain.set_value_at_time(0.25, start)
    volume.gain.exponential_ramp_to_value_at_time(0.001, start + 1.4)
    tone.connect(volume)
    volume.connect(context.destination)
    tone.start(start)
    tone.stop(start + 1.4)
  }
}

fn toggle() {
  @is_on = not @is_on
  if not @is_on { return }
  if @audio is none and window.supports("AudioContext") { @audio = AudioContext() }
  toasts.show("It will chime when a visit is due, as long as this page stays on the screen.")
  if not @is_errand_due { ring() }
}

pub view ChimeButton() {
  <button
    class="ghost"
    class.ringing={ring.running}
    aria-label="Chime"
    aria-pressed={@is_on}
    on.click={toggle()}
  >
    if @is_on { <Icon name={icons.bell}/> } else { <Icon name={icons.bell_off}/> }
    <span class="wide-only">"Chime"</span>
  </button>
}

table why_silent(is_chime_on: Bool, is_practice: Bool) -> Str? {
  true  | false => none
  false | false => "The chime is off, so it won't ring for your visits."
  true  | true  => "The chime won't ring for your own night while the practice night is showing."
  false | true  => "The chime is off, and won't ring for your own night while the practice night is showing."
}

pub view ChimeWarning() {
  if why_silent(@is_on, desk.is_practice) is some(reason) and desk.has_own_errand {
    <p class="alert warning silent" role="status"><Icon name={icons.bell_off}/>{reason}</p>
  }
}
