import test_tabs { css }
import ../page_steps { open_night }
import ../rules/helpers { at, berth, booking }
import ../rules/routes { basel_route, zurich }

with test_tabs

test "a sleeper in the wrong car who's seen off is owed only bedding, until that's put back" {
  set_time_limit(120s)
  var night = basel_route()
  night.board(berth(:rear, 4), booking("Mo", zurich, 30, eats: true))
  night.see_off(berth(:rear, 4), at("07:15"))
  tab = open_night(night, "07:20")
  expect tab.texts(css(".job .what")) == ["Bedding from Mo"]
  expect tab.count(css(".notice, .pantry, .hush")) == 0
  expect tab.texts(css(".headcount span")) == ["0 asleep", "0 awake", "1 gone"]
  tab.click("Berths")
  expect tab.count(css(".astray")) == 0
  expect tab.texts(css(".passengers tbody tr")).filter(row => not row.is_empty())
    == ["Mo 2/4 lower Zürich Cooked with tea Seen off 30 min"]

  tab.click("Round")
  tab.click("Done so far (1)")
  expect tab.texts(css(".done-list li div")) == ["Mo Seen off at 07:15"]
  tab.click("Put back: See off Mo")
  expect tab.texts(css(".job .what")) == ["Wake Mo", "Tray for Mo", "Bedding from Mo", "Move Mo"]
  expect tab.count(css(".conflicts li, .wrong-car, .pantry")) == 3
}
