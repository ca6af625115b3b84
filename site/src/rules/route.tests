// A route with slack on every leg, for the tests of what happens around the divide.
import ./helpers { at, berth, booking, empty_night }
import ./night { Night }
import ./timetable { Stop }

pub const mainz = 1
pub const aach = 2
pub const basel = 3
pub const bern = 4
pub const zurich = 5

// The train divides at Basel. She stays with car 1 for Zürich, and car 2 goes to Bern.
pub fn basel_route() -> Night {
  var made = Night(empty_night().duty)
  stops = [
    Stop { id: mainz, name: "Mainz", arrival: at("03:40"), recovery: 12 },
    Stop { id: aach, name: "Aach", arrival: at("05:40"), recovery: 4 },
    Stop { id: basel, name: "Basel", arrival: at("07:40"), recovery: 8 },
    Stop { id: bern, name: "Bern", arrival: at("08:15"), recovery: 4, only_car: :rear },
    Stop { id: zurich, name: "Zürich", arrival: at("08:45"), recovery: 6, only_car: :front },
  ]

  for stop in stops {
    made.put_stop(stop) catch _ { panic("the timetable was refused") }
  }

  made
}

// Ann is in 1/1, for Aach.
pub fn ann_for_aach(eats: Bool = false) -> Night {
  var made = basel_route()
  made.board(berth(:front, 1), booking("Ann", aach, 30, eats: eats))
  made
}

// Ann has been woken, and has given up her bedding.
pub fn ann_ready_to_leave() -> Night {
  var made = ann_for_aach()
  made.tick(berth(:front, 1), :knock, at("05:05"))
  made.tick(berth(:front, 1), :bedding, at("05:30"))
  made
}
