// A dialog is left open in one tab, while another changes what it's about.
import json
import test_tabs { BrowserTab, css, open_tab }
import ./desk { Saved }
import ./page_steps { open_night, report_delay, small_night }
import ./rules/helpers { at, berth, bern, booking, chur }
import ./rules/night { Night }
import ./rules/timetable { Stop }

with test_tabs

test "a form that was left open doesn't replace someone who has since been given the berth" {
  set_time_limit(120s)
  tab = open_night(small_night(), "22:00")
  other = open_tab("/")
  for which in [tab, other] {
    which.click("Berths")
    which.click("2/5 lower: Cy")
  }

  other.type("Berth", "1/12 middle")
  other.click("Save")
  other.click("2/5 lower: free")
  other.type("Name", "Eve")
  other.type("Leaves at", "Bern, 06:10")
  other.click("Save")
  tab.click("Save")
  expect other.texts(css(".berth .name")) == ["Bo", "Ann", "Di", "Cy", "Eve"]
}

test "a question about the practice night doesn't tick off a knock in her own" {
  tab = open_night(small_night(), "22:00")
  saved = Saved { practice: small_night(), practice_clock: at("22:00"), own: small_night() }
  tab.store(:unsent, "night-train", json.encode(saved))
  tab.click(css(".next button"))
  other = open_tab("/")
  other.click("Back to my night")
  tab.click("Yes, it's done")
  expect other.texts(css(".headcount span"))[0] == "4 asleep"
}

// Every button in a dialog that changes something that's already there.
table Press        | screen: Str | opener: Str          | button: Str {
  save_passenger   | "Berths"    | "2/5 lower: Cy"      | "Save"
  remove_passenger | "Berths"    | "2/5 lower: Cy"      | "Remove"
  save_stop        | "Timetable" | "Change Bern"        | "Save"
  remove_stop      | "Timetable" | "Change Bern"        | "Remove"
  save_details     | "Timetable" | "Change details"     | "Save"
  tick_early       | "Round"     | "Done: 2/5 at 05:09" | "Yes, it's done"
}

type Meanwhile = edited | removed

fn changed(how: Meanwhile) -> Night {
  var night = small_night()
  night.duty.margin = 12
  night.remove_passenger(berth(:rear, 5))
  night.remove_stop(bern)
  if how == :edited {
    night.board(berth(:rear, 5), booking("Eve", chur, 20))
    night.put_stop(Stop { id: bern, name: "Baden", arrival: at("06:20") })
  }

  night
}

fn saved_night(tab: BrowserTab) -> Night {
  json.decode<Saved>(tab.stored(:unsent, "night-train") else panic("nothing is saved")).practice
}

test "no dialog changes what another tab has saved since it opened" {
  set_time_limit(240s)
  (press, how) = (each(Press.all), each(Meanwhile.all))
  tab = open_night(small_night(), "22:00")
  tab.click(press.screen)
  tab.click(press.opener)
  saved = Saved { practice: changed(how), practice_clock: at("22:00") }
  tab.store(:unsent, "night-train", json.encode(saved))
  tab.click(press.button)
  expect saved_night(tab) == changed(how)
  expect tab.count(css("dialog .alert, .toast")) == 1
}

test "a question about the divide doesn't replace a delay that another tab has entered since" {
  tab = open_night(small_night(), "07:55")
  other = open_tab("/")
  report_delay(tab, "100")
  report_delay(other, "10")
  tab.click("It hasn't left")
  expect saved_night(tab).delay.minutes == 10
  expect tab.value("How late is the train now?") == "10"
  expect tab.is_visible("The night changed while you were asked, so the delay wasn't entered.")
}
