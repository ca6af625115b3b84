// The night's clock. A night begins at 18:00, so that 23:50 comes before 00:10.
import time

const minutes_a_day = 24 * 60
const first_hour = 18

// Minutes since 18:00 on the evening that the train leaves. The afternoon before that is negative.
pub type Minute = Int

// A time that can be written in a timetable, from 18:00 until 17:59 on the next day.
pub type TimetableMinute = Int where 0 <= it < minutes_a_day

pub fn from_time_of_day(of_day: time.TimeOfDay) -> TimetableMinute {
  ((of_day.hour - first_hour) * 60 + of_day.minute).floor_mod(minutes_a_day)
}

// Reads "05:40", "5.40" or "0540", which is the quickest to type on a phone.
pub fn parse(text: Str) -> TimetableMinute? {
  typed = text.trim().replace(".", ":")
  (hours, minutes) = match typed.cut(':') {
    (before, some(after)) => (before, after)
    else => {
      if typed.size < 3 or typed.parse_digits(10) is none { return none }
      (typed[..typed.size - 2], typed[typed.size - 2..])
    }
  }

  if hours.size > 2 or minutes.size != 2 { return none }
  from_time_of_day(
    try time.TimeOfDay.of(try hours.parse_digits(10), try minutes.parse_digits(10), 0)
  )
}

// What a clock on the wall shows, in minutes since midnight.
pub fn since_midnight(minute: Minute) -> Int { (minute + first_hour * 60).floor_mod(minutes_a_day) }

pub fn show(minute: Minute) -> Text {
  on_wall = since_midnight(minute)
  "{(on_wall / 60).zero_pad(2)}:{(on_wall % 60).zero_pad(2)}"
}

// A length of time, such as "45 min" or "2 h 05".
pub fn show_span(minutes: Int) -> Text {
  if minutes < 100 { "{minutes} min" } else { "{minutes / 60} h {(minutes % 60).zero_pad(2)}" }
}

// The minute that a wall clock shows, in the night that began on `evening`. `local` is the wall
// clock's date and time, written as if it were UTC.
pub fn minute_in_night(evening: time.Date, local: Moment) -> Minute {
  (local - evening.start_of_day()).ms().floor_div(60_000) - first_hour * 60
}

// What a minute that was counted from the evening of `was` gains, when it's counted from `evening`.
pub fn recount(was: time.Date, evening: time.Date) -> Int {
  claim every local: Moment {
    minute_in_night(was, local) + result == minute_in_night(evening, local)
  }

  (was.day_number() - evening.day_number()) * minutes_a_day
}

// The night that someone most likely means. Until 06:00, that's the one that began yesterday.
pub fn nearest_evening(local: Moment) -> time.Date { time.date(local - 6h) }
