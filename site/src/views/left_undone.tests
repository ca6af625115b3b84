import test_tabs { BrowserTab, css, wait }
import ../page_steps {
  conflicts, finish_next_errand, jobs_in_round, next_errand, open_night, report_delay,
}
import ../rules/helpers { at, berth, booking }
import ../rules/routes { al_seen_off, basel_route, ben_in_the_other_car, bern, zurich }

with test_tabs

fn left_undone(tab: BrowserTab) -> List<Text> { tab.texts(css(".left-undone li > div")) }

const all_four: List<Text> = ["Tray for Ben", "Bedding from Ben", "Wake Zoe", "Bedding from Zoe"]

test "a tray and bedding in the other car are in her round until the train has divided" {
  tab = open_night(ben_in_the_other_car(), "07:40")
  expect jobs_in_round(tab) == all_four
  expect tab.count(css(".left-undone")) == 0
}

test "after the divide they're left undone, and she can tick each one" {
  tab = open_night(ben_in_the_other_car(), "07:55")
  expect next_errand(tab) == "Car 1, compartment 2 | 08:09 | Wake Zoe"
  expect left_undone(tab)
    == ["Tray for Ben 2/4 lower · Cooked with tea", "Bedding from Ben 2/4 lower"]
  expect tab.count(css(".conflicts, .pantry, .handover")) == 0

  tab.click("Done: Tray for Ben")
  tab.reload()
  expect left_undone(tab) == ["Bedding from Ben 2/4 lower"]
  tab.click("Done so far (2)")
  expect tab.texts(css(".done-list li div"))[0] == "Ben Served breakfast at 07:55"
}

test "a double tap ticks one job that was left undone, and not the next as well" {
  tab = open_night(ben_in_the_other_car(), "07:55")
  tab.double_click("Done: Tray for Ben")
  expect left_undone(tab) == ["Bedding from Ben 2/4 lower"]
}

test "what's left undone rings no chime" {
  tab = open_night(ben_in_the_other_car(), "07:55")
  tab.click("Chime")
  wait(61s)
  expect tab.count(css(".ringing")) == 0
}

test "it's back in the round if the train hasn't divided after all" {
  tab = open_night(ben_in_the_other_car(), "07:55")
  expect jobs_in_round(tab) == ["Wake Zoe", "Bedding from Zoe"]
  report_delay(tab, "20")
  tab.click("It hasn't left")
  expect jobs_in_round(tab) == all_four
  expect tab.count(css(".left-undone")) == 0 and tab.is_visible("1 tray to prepare")
}

test "a knock in the other car stays in the round, with its conflicts" {
  tab = open_night(ben_in_the_other_car(is_ben_awake: false), "07:55")
  expect next_errand(tab) == "Car 2, compartment 4 | 07:55 | Wake Ben"
  expect conflicts(tab) == [
    "Ben in 2/4 asked for 30 min before Bern, and may get only 19.",
    "Ben in 2/4 may not be woken before the train divides at Basel.",
  ]
}

test "a tray for someone who was moved is left undone, and says which car they're in" {
  var night = basel_route()
  for (place, name, stop) in [(berth(:rear, 4), "Mo", zurich), (berth(:front, 6), "Tom", bern)] {
    night.board(place, booking(name, stop, 30, eats: true))
    night.tick(place, :knock, at("07:05"))
    night.tick(place, :move, at("07:35"))
  }

  tab = open_night(night, "07:55")
  expect jobs_in_round(tab) == ["Bedding from Tom"]
  expect next_errand(tab) == "Car 1, compartment 6 | 07:55 | Bedding from Tom"
  expect left_undone(tab) == [
    "Tray for Mo now in car 1 · Cooked with tea",
    "Bedding from Mo 2/4 lower",
    "Tray for Tom now in car 2 · Cooked with tea",
  ]

  finish_next_errand(tab)
  tab.click("Next visit")
  tab.click("Done: Zürich at 08:45")
  expect tab.is_visible("No visit is left, but some jobs were left undone.")
}

test "Undo names a bed and a job that was left undone, and lists each again" {
  var night = al_seen_off()
  night.board(berth(:rear, 4), booking("Ben", bern, 30, eats: true))
  night.tick(berth(:rear, 4), :knock, at("07:20"))
  tab = open_night(night, "07:55")
  listed = css(".left-undone li > div, .beds li > div")
  before = tab.texts(listed)
  expect before
    == ["Tray for Ben 2/4 lower · Cooked with tea", "Bedding from Ben 2/4 lower", "1/1 upper, Al"]

  tab.click("Done: Bedding from Al")
  tab.click("Done: Tray for Ben")
  expect tab.texts(listed) == ["Bedding from Ben 2/4 lower"]
  for message in ["Undid the tray for Ben.", "Undid the bedding for Al."] {
    tab.click("Undo")
    expect tab.is_visible(message)
  }

  expect tab.texts(listed) == before
}
