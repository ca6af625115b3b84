// A dialog is left open in one tab, while another changes what it's about.
import json
import test_tabs { BrowserTab, css, open_tab }
import time
import ./desk { Saved }
import ./page_steps { open_night, report_delay, small_night }
import ./rules/helpers { at, berth, booking }
import ./rules/night { Night }
import ./rules/routes { aach, basel_route, bern, chur }
import ./rules/timetable { Stop }

with test_tabs

test "a form that was left open doesn't replace someone who has since been given the berth" {
  set_time_limit(120s)
  tab = open_night(small_night(), "22:00")
  other = open_tab("/")
  for which in [tab, other] {
    which.click("Berths")
    which.click("2/5 lower: Cy")
  }

  other.type("Berth", "1/12 middle")
  other.click("Save")
  other.click("2/5 lower: free")
  other.type("Name", "Eve")
  other.type("Leaves at", "Bern, 06:10")
  other.click("Save")
  tab.click("Save")
  expect other.texts(css(".berth .name")) == ["Bo", "Ann", "Di", "Cy", "Eve"]
}

test "a question about the practice night doesn't tick off a knock in her own" {
  tab = open_night(small_night(), "22:00")
  saved = Saved { practice: small_night(), practice_clock: at("22:00"), own: small_night() }
  tab.store(:unsent, "night-train", json.encode(saved))
  tab.click(css(".next button"))
  other = open_tab("/")
  other.click("Back to my night")
  tab.click("Yes, it's done")
  expect other.texts(css(".headcount span"))[0] == "4 asleep"
}

// Every button in a dialog that changes something that's already there.
table Press        | screen: Str | opener: Str          | button: Str {
  save_passenger   | "Berths"    | "2/5 lower: Cy"      | "Save"
  remove_passenger | "Berths"    | "2/5 lower: Cy"      | "Remove"
  save_stop        | "Timetable" | "Change Bern"        | "Save"
  remove_stop      | "Timetable" | "Change Bern"        | "Remove"
  save_details     | "Timetable" | "Change details"     | "Save"
  tick_early       | "Round"     | "Done: 2/5 at 05:09" | "Yes, it's done"
  begin_night      | "Round"     | "New night"          | "Save"
}

type Meanwhile = edited | removed

fn changed(how: Meanwhile) -> Night {
  var night = small_night()
  night.duty.margin = 12
  night.remove_passenger(berth(:rear, 5))
  night.remove_stop(bern)
  if how == :edited {
    night.board(berth(:rear, 5), booking("Eve", chur, 20))
    night.put_stop(Stop { id: bern, name: "Baden", arrival: at("06:20") })
  }

  night
}

fn what_is_saved(tab: BrowserTab) -> Saved {
  json.decode<Saved>(tab.stored(:unsent, "night-train") else panic("nothing is saved"))
}

// A test begins on the morning of 1 March, so a night of that date is still to come.
fn with_own(practice: Night, shows_own: Bool) -> Saved {
  var own = practice
  own.duty.evening = time.Date { year: 2027, month: 3, day: 1 }
  Saved { practice, practice_clock: at("22:00"), own, shows_own }
}

test "no dialog changes what another tab has saved since it opened" {
  set_time_limit(240s)
  (press, how, shows_own) = (each(Press.all), each(Meanwhile.all), each(false, true))
  tab = open_night(small_night(), "22:00")
  if shows_own {
    tab.store(:unsent, "night-train", json.encode(with_own(small_night(), true)))
  }

  tab.click(press.screen)
  tab.click(
    if press == :begin_night and not shows_own { "Set up my own night" } else { press.opener }
  )
  meanwhile = with_own(changed(how), shows_own)
  tab.store(:unsent, "night-train", json.encode(meanwhile))
  tab.click(press.button)
  expect what_is_saved(tab) == meanwhile
  expect tab.count(css("dialog [role=alert], .toast")) == 1
}

const changed_meanwhile =
  "This has changed since you opened it, so nothing was saved. Open it again."

// Opens a dialog of the Timetable screen in two tabs, and saves it in the second and then the
// first.
fn save_after_another_tab(opener: Str, field: Str, typed: Str) -> BrowserTab {
  tab = open_night(basel_route(), "22:00")
  other = open_tab("/")
  for which in [tab, other] {
    which.click("Timetable")
    which.click(opener)
  }

  other.type(field, typed)
  other.click("Save")
  tab.click("Save")
  tab
}

test "Change details closes when it's refused, and a message says why" {
  set_time_limit(120s)
  tab = save_after_another_tab("Change details", "Minutes to spare", "10")
  expect tab.count(css("dialog")) == 0 and tab.is_visible(changed_meanwhile)
  expect what_is_saved(tab).practice.duty.margin == 10
}

test "a stop's form stays open when it's refused, and says why itself" {
  set_time_limit(120s)
  tab = save_after_another_tab("Change Aach", "Arrives", "05:50")
  expect tab.texts(css("dialog [role=alert]")) == [changed_meanwhile]
  expect tab.count(css(".toast")) == 0
  expect what_is_saved(tab).practice.timetable.stop(aach)?.arrival == at("05:50")
}

test "a question about the divide doesn't replace a delay that another tab has entered since" {
  tab = open_night(small_night(), "07:55")
  other = open_tab("/")
  report_delay(tab, "100")
  report_delay(other, "10")
  tab.click("It hasn't left")
  expect what_is_saved(tab).practice.delay.minutes == 10
  expect tab.value("How late is the train now?") == "10"
  expect tab.is_visible("The night changed while you were asked, so the delay wasn't entered.")
}
