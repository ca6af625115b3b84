import ./helpers { at, berth }
import ./passenger { Berth, Chore }

fn step(place: Berth, chore: Chore, aim: Str) -> Step {
  Step { job: Job { berth: place, chore, due: at(aim), needed_by: at(aim) }, aim: at(aim) }
}

fn starts(from: Str) -> List<Text> {
  ordered = [
    step(berth(:front, 1), :knock, "05:00"),
    step(berth(:front, 2), :knock, "06:00"),
    step(berth(:front, 2), :tray, "06:00"),
    step(berth(:front, 3), :knock, "06:00"),
    step(berth(:rear, 3), :knock, "06:00"),
  ]

  timed(ordered, [], at(from)).map(it => clock.show(it.start))
}

test "jobs that are due together are spread backward, with time to walk between doors" {
  expect starts("01:00") == ["04:59", "05:52", "05:53", "05:56", "05:59"]
}

test "a late start holds up only as many steps as it has to" {
  expect starts("05:30") == ["05:30", "05:52", "05:53", "05:56", "05:59"]
  expect starts("05:55") == ["05:55", "05:57", "05:58", "06:01", "06:04"]
}

expect timed([], [], 0).is_empty()
