import test_tabs { css }
import ../page_steps { finish_next_visit, open_night }
import ../rules/helpers { at, berth, booking, davos, empty_night }

with test_tabs

test "a tray that's left until after the move says which car its passenger is in" {
  var night = empty_night()
  night.board(berth(:rear, 1), booking("Ann", davos, 30, eats: true))
  night.tick(berth(:rear, 1), :knock, at("07:23"))
  tab = open_night(night, "07:23")
  expect tab.texts(css(".next .what")) == ["Move Ann"]
  finish_next_visit(tab)
  expect tab.texts(css(".job small")) == ["now in car 1 · Cooked with tea", "lower · for Davos"]
}
