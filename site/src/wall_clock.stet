// The device's clock, which her own night runs by.
import locale

// The local date and time, written as if it were UTC.
pub var local = read()

fn read() -> Moment {
  now = Clock.now()
  now + (locale.utc_offset(now) else 0s)
}

// A phone stops its timers while it's locked, so this is short enough to catch up at a glance.
task keep_time {
  loop {
    await sleep(1s)
    @local = read()
  }
}
