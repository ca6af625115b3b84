expect parse("18:00") == 0
expect parse("23:50") == 350
expect parse("00:10") == 370
expect parse("17:59") == 1439
expect [parse("5:40"), parse("5.40"), parse("0540"), parse(" 540 ")] == [700, 700, 700, 700]

expect [show(-1), show(0), show(700), show(1445)] == ["17:59", "18:00", "05:40", "18:05"]
expect [show_span(0), show_span(99), show_span(125)] == ["0 min", "99 min", "2 h 05"]

test "what isn't a time is refused" {
  for text in ["", "5", "54", "24:00", "05:60", "5:4", "-5:40", "005:40", "dawn", "５:40", "é40"] {
    expect parse(text) is none
  }
}

test "every time reads back" (minute: TimetableMinute) { expect parse(show(minute)) == minute }

test "the night's minutes run on through midnight" {
  evening = time.Date { year: 2027, month: 1, day: 31 }
  minute_at = [
    "2027-01-31T17:59:30Z", "2027-01-31T18:00:00Z", "2027-02-01T05:40:59Z", "2027-02-01T18:00:00Z",
  ].map(text => minute_in_night(evening, time.parse(text) else panic("not a time")))

  expect minute_at == [-1, 0, 700, 1440]
}

test "in the small hours, tonight is the night that began yesterday" {
  evenings = ["2027-02-01T05:59:00Z", "2027-02-01T06:00:00Z"].map(
    text => "{nearest_evening(time.parse(text) else panic("not a time"))}"
  )

  expect evenings == ["2027-01-31", "2027-02-01"]
}
