import test_tabs { css, wait }
import ../page_steps { next_visit, open_night }
import ../rules/helpers { aach, at, berth, bern, booking, empty_night }
import ../rules/night { Night }
import ../rules/passenger { Bunk }

with test_tabs

// She collects three lots of bedding at 1/1 from 05:42 to 05:48, and then wakes Bo in 1/2.
fn bedding_and_then_bo() -> Night {
  var night = empty_night()
  for bunk in Bunk.all {
    night.board(berth(:front, 1, bunk: bunk), booking("Ann", aach, 30))
    night.tick(berth(:front, 1, bunk: bunk), :knock, at("05:25"))
  }

  night.board(berth(:front, 2), booking("Bo", bern, 15))
  night
}

test "a knock that goes ahead while she's at another door isn't ticked in that visit's place" {
  at_start = open_night(bedding_and_then_bo(), "05:42")
  expect at_start.texts(css(".next h2, .when")) == ["Go now", "Car 1, compartment 1"]
  at_start.close()

  tab = open_night(bedding_and_then_bo(), "05:48")
  tab.click(css(".next button"))
  wait(1s)
  expect next_visit(tab) == "Car 1, compartment 2 | 05:48 | Wake Bo"
}
