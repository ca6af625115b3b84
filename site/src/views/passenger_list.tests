import test_tabs { css }
import ../page_steps { open_night, small_night }
import ../rules/helpers { at, berth, booking }
import ../rules/routes { basel, basel_route, bern, enge, zurich }

with test_tabs

test "the list says when each is woken, and what notice that gives" {
  var night = small_night()
  night.duty.has_relief = true
  night.board(berth(:rear, 9), booking("Eve", enge, 40))
  night.tick(berth(:rear, 5), :knock, at("05:17"))
  tab = open_night(night, "05:18")
  tab.click("Berths")
  rows = css(".passengers tbody tr:has(td span)")
  expect tab.texts(rows) == [
    "Cy 2/5 lower Aach None 05:17 45 min 43 min",
    "Ann 1/1 lower Aach Cooked with tea 05:23 30 min 37 min",
    "Bo 1/1 upper Chur None 07:05 20 min 25 min",
    "Di 1/3 lower Davos None 08:25 30 min 35 min",
    "Eve 2/9 lower Enge None 08:50 40 min 40 min",
  ]

  expect tab.texts(css(".passengers .danger")) == ["43 min"]
}

test "the list gives the time that someone asked for, beside their notice" {
  var night = basel_route()
  night.board(berth(:front, 2), booking("Zoe", zurich, 30, wake_at: "06:30"))
  night.board(berth(:front, 3), booking("Ben", basel, 30))
  tab = open_night(night, "03:00")
  tab.click("Berths")
  expect tab.texts(css(".passengers tbody tr:has(td span)")) == [
    "Zoe 1/2 lower Zürich None 06:25 06:30 · 30 min 2 h 20",
    "Ben 1/3 lower Basel None 07:05 30 min 35 min",
  ]
}

// The train may divide at 08:00 and be at Bern by 08:31, or divide at 07:40 and be there by 08:15.
test "a time in the note promises no more notice than her colleague can give" {
  var night = basel_route()
  night.duty.has_relief = true
  for (compartment, wake_at) in [(1, "07:41"), (2, "07:41"), (3, "07:50")] {
    night.board(berth(:rear, compartment), booking("Guest", bern, 20, wake_at: wake_at))
  }

  night.report_delay(20, at("03:00"))
  tab = open_night(night, "03:00")
  tab.click("Berths")
  expect tab.texts(css(".passengers tbody td:last-child")).filter(it => it.ends_with("min"))
    == ["30 min", "28 min", "25 min"]
}
