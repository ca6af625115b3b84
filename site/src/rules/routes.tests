// The two routes that the tests run on, and the passengers that several files board.
import time
import ./helpers { at, berth, booking }
import ./night { Duty, Night }
import ./timetable { Stop }

// A station has the same id on both routes, and a night refuses one that isn't on its own.
pub const aach = 1
pub const bern = 2
pub const chur = 3
pub const davos = 4
pub const enge = 5
pub const mainz = 6
pub const basel = 7
pub const zurich = 8

// She stays with car 1, the front one, and has no rest and no colleague.
pub fn night_with_stops(stops: [Stop]) -> Night {
  var night = Night(Duty { train: "Test", evening: time.Date { year: 2027, month: 1, day: 8 } })
  for stop in stops {
    night.put_stop(stop) catch _ { panic("the timetable was refused") }
  }

  night
}

// The train divides at Chur. Car 1 goes on to Davos, and car 2 to Enge.
pub fn chur_route() -> Night {
  night_with_stops([
    Stop { id: aach, name: "Aach", arrival: at("06:00"), recovery: 10 },
    Stop { id: bern, name: "Bern", arrival: at("06:10") },
    Stop { id: chur, name: "Chur", arrival: at("07:30"), recovery: 5 },
    Stop { id: davos, name: "Davos", arrival: at("09:00"), recovery: 7, only_car: :front },
    Stop { id: enge, name: "Enge", arrival: at("09:30"), recovery: 3, only_car: :rear },
  ])
}

// The train divides at Basel. Car 1 goes on to Zürich, and car 2 to Bern. Every leg has slack.
pub fn basel_route() -> Night {
  night_with_stops([
    Stop { id: mainz, name: "Mainz", arrival: at("03:40"), recovery: 12 },
    Stop { id: aach, name: "Aach", arrival: at("05:40"), recovery: 4 },
    Stop { id: basel, name: "Basel", arrival: at("07:40"), recovery: 8 },
    Stop { id: bern, name: "Bern", arrival: at("08:15"), recovery: 4, only_car: :rear },
    Stop { id: zurich, name: "Zürich", arrival: at("08:45"), recovery: 6, only_car: :front },
  ])
}

// Ann is in 1/1, for Aach on the Basel route.
pub fn ann_for_aach(eats: Bool = false) -> Night {
  var made = basel_route()
  made.board(berth(:front, 1), booking("Ann", aach, 30, eats: eats))
  made
}

// Ann has been woken, and has given up her bedding.
pub fn ann_ready_to_leave() -> Night {
  var made = ann_for_aach()
  made.tick(berth(:front, 1), :knock, at("05:05"))
  made.tick(berth(:front, 1), :bedding, at("05:30"))
  made
}

// Cy, in 2/5, is ready to leave with her.
pub fn ann_and_cy() -> Night {
  var night = ann_ready_to_leave()
  night.board(berth(:rear, 5), booking("Cy", aach, 30))
  night.tick(berth(:rear, 5), :knock, at("05:05"))
  night.tick(berth(:rear, 5), :bedding, at("05:30"))
  night
}

// Ben's car leaves her at 07:40.
pub fn ben_in_the_other_car(is_ben_awake: Bool = true) -> Night {
  var night = basel_route()
  night.board(berth(:rear, 4), booking("Ben", bern, 30, eats: true))
  night.board(berth(:front, 2), booking("Zoe", zurich, 30))
  if is_ben_awake { night.tick(berth(:rear, 4), :knock, at("07:20")) }
  night
}

// Al has left at Mainz, and his bed in 1/1 is still to be stripped.
pub fn al_seen_off() -> Night {
  var night = basel_route()
  night.duty.strips_beds_later = true
  night.board(berth(:front, 1, bunk: :upper), booking("Al", mainz, 30))
  night.see_off(berth(:front, 1, bunk: :upper), at("03:40"))
  night
}
