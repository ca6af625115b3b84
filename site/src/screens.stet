// Which of the page's screens is showing.

pub table Screen | label: Str {
  round          | "Round"
  berths         | "Berths"
  timetable      | "Timetable"
}

pub var current = Screen.round

pub fn show(screen: Screen) { @current = screen }
