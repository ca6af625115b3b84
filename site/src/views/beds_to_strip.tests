import test_tabs { BrowserTab, css }
import ../page_steps { finish_next_errand, open_night, set_clock }
import ../rules/helpers { at, berth, booking }
import ../rules/night { Night }
import ../rules/routes { aach, ann_for_aach, basel, basel_route, bern, zurich }

with test_tabs

fn beds(tab: BrowserTab) -> List<Text> { tab.texts(css(".beds li")) }

fn bedding_in_round(tab: BrowserTab) -> List<Text> {
  tab.texts(css(":is(.next, .visit):has([data-chore=bedding]) time, [data-chore=bedding] b"))
}

fn toggle_choice(tab: BrowserTab) {
  for label in ["Timetable", "Change details", "Strip beds after people leave", "Save", "Round"] {
    tab.click(label)
  }
}

fn ann_eve_and_cy() -> Night {
  var night = ann_for_aach()
  night.board(berth(:front, 1, bunk: :middle), booking("Eve", basel, 30))
  night.board(berth(:rear, 5), booking("Cy", aach, 30))
  night
}

test "the beds that stay with her wait, until she turns the choice off" {
  set_time_limit(120s)
  tab = open_night(ann_eve_and_cy(), "03:00")
  expect beds(tab) == []
  toggle_choice(tab)
  tab.reload()
  expect bedding_in_round(tab) == ["05:28", "Cy"]
  expect beds(tab) == [
    "1/1 lower, Ann Ann and Eve are asleep there.",
    "1/1 middle, Eve Ann and Eve are asleep there.",
  ]

  for _ in 0..3 {
    tab.click("Next visit")
    finish_next_errand(tab)
  }

  set_clock(tab, "05:41")
  finish_next_errand(tab)
  expect beds(tab)
    == ["1/1 lower, Ann Eve is asleep there. Ready", "1/1 middle, Eve Eve is asleep there."]
  expect tab.count(css(".badge.danger, .conflicts")) == 0
  tab.click("Done: Bedding from Ann")
  toggle_choice(tab)
  expect bedding_in_round(tab) == ["07:28", "Eve"] and beds(tab) == []
}

test "if the train doesn't divide, both cars' beds wait, with the ready ones first" {
  var night = ann_eve_and_cy()
  night.duty.strips_beds_later = true
  for stop in [bern, zurich] { night.remove_stop(stop) }
  night.see_off(berth(:rear, 5), at("05:41"))
  for (place, name) in [
    (berth(:front, 10, bunk: :upper), "Di"),
    (berth(:front, 10), "Bo"),
    (berth(:front, 9, bunk: :upper), "Fay"),
  ] {
    night.board(place, booking(name, aach, 30))
    night.see_off(place, at("05:41"))
  }

  night.tick(berth(:front, 1), :knock, at("05:05"))
  tab = open_night(night, "05:42")
  expect bedding_in_round(tab) == []
  expect beds(tab) == [
    "1/9 upper, Fay Ready",
    "1/10 lower, Bo Ready",
    "1/10 upper, Di Ready",
    "2/5 lower, Cy Ready",
    "1/1 lower, Ann Eve is asleep there.",
    "1/1 middle, Eve Eve is asleep there.",
  ]
}

test "the bedding of those who change cars doesn't wait" {
  var night = basel_route()
  night.duty.strips_beds_later = true
  night.board(berth(:front, 6), booking("Tom", bern, 30))
  night.board(berth(:rear, 4), booking("Mo", zurich, 30))
  tab = open_night(night, "03:00")
  expect tab.texts(css(".what, .stop-times, .who")) == [
    "Wake Tom", "Wake Mo", "Bedding from Tom", "Move Tom", "Bedding from Mo", "Move Mo",
    "Zürich: earliest 08:45, expected 08:45", "See off Mo",
  ]

  expect beds(tab) == []
}

test "a bed that waits is no visit, however long it's left" {
  var night = ann_for_aach()
  night.duty.strips_beds_later = true
  night.see_off(berth(:front, 1), at("05:41"))
  tab = open_night(night, "11:00")
  expect tab.is_visible("No visit is left, but there's still bedding to collect.")
  expect beds(tab) == ["1/1 lower, Ann Ready"] and tab.is_disabled("Play")
}
