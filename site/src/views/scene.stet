// The top of the page: the clock, and the train under a sky that lightens toward morning.
import ../desk
import ../rules/clock { Minute }
import ../rules/headcount
import ./train { Train }

const first_light = 4 * 60 + 30
const full_day = 8 * 60 + 30
const dusk = 17 * 60

// From 0 at night to 1 by day.
fn daylight(now: Minute) -> F64 {
  on_wall = clock.since_midnight(now)
  if on_wall >= dusk { return 0.0 }
  (F64(on_wall - first_light) / F64(full_day - first_light)).clamp(0.0, 1.0)
}

pub view Scene() {
  live light = daylight(desk.now)
  live delay = desk.night.delay.minutes

  <header class="scene">
    <div class="dawn" style.opacity={@light}></div>
    <Stars opacity={1.0 - @light}/>
    <Mountains/>
    <div class="inner">
      <div class="heading">
        <div>
          <h1>"Wake-up round"</h1>
          <p class="train-name">{desk.night.duty.train}</p>
          <Headcount/>
        </div>
        <div class="now">
          <time>{clock.show(desk.now)}</time>
          <p class="lateness">
            if @delay == 0 { "On time" } else { "{clock.show_span(@delay)} late" }
          </p>
        </div>
      </div>
      <Train/>
    </div>
  </header>
}

view Headcount() {
  <p class="headcount">
    for presence in [headcount.Presence.asleep, :awake, :gone] {
      <span data-presence={presence}>
        "{headcount.count(desk.night, presence, desk.now)} {presence.name}"
      </span>
    }
  </p>
}

view Stars(opacity: F64) {
  <svg class="stars" style.opacity={opacity} aria-hidden="true">
    // Any scatter will do, so long as it's the same each time.
    for i in 1..=70 {
      <circle
        cx="{F64(i * i * 37 % 1009) / 10.0}%"
        cy="{i * i * 13 % 67}%"
        r={0.5 + F64(i % 3) * 0.3}
      />
    }
  </svg>
}

view Mountains() {
  <svg
    class="mountains"
    viewBox="0 0 1600 140"
    preserveAspectRatio="xMidYMax slice"
    aria-hidden="true"
  >
    <path
      class="far"
      d="M0 70 90 34 150 62 260 12 340 58 420 36 520 76 640 22 700 46 780 4 880 60 960 32 1060 70 1170 18 1260 56 1340 30 1450 68 1530 40 1600 62 V140 H0Z"
    />
    <path class="near" d="M0 96 Q160 56 330 94 T680 90 T1030 96 T1340 86 T1600 98 V140 H0Z"/>
  </svg>
}
