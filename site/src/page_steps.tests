// Steps that the page tests share.
import json
import test_tabs { BrowserTab, css, open_blank_tab, wait }
import ./desk { Saved }
import ./rules/helpers { at, berth, booking }
import ./rules/night { Night }
import ./rules/routes { aach, chur, chur_route, davos }

// Ann and Bo share compartment 1/1, Cy is in 2/5, and Di sleeps on past the divide in 1/3.
pub fn small_night() -> Night {
  var night = chur_route()
  night.board(berth(:front, 1), booking("Ann", aach, 30, eats: true))
  night.board(berth(:front, 1, bunk: :upper), booking("Bo", chur, 20))
  night.board(berth(:rear, 5), booking("Cy", aach, 45))
  night.board(berth(:front, 3), booking("Di", davos, 30))
  night
}

pub fn open_night(night: Night, now: Str, has_touch: Bool = false) -> BrowserTab {
  tab = open_blank_tab()
  if has_touch { tab.add_touch_screen() }
  tab.visit("/")
  tab.store(:unsent, "night-train", json.encode(Saved { practice: night, practice_clock: at(now) }))
  tab
}

pub fn set_clock(tab: BrowserTab, now: Str) {
  saved = json.decode<Saved>(tab.stored(:unsent, "night-train") else panic("nothing is saved"))
  tab.store(:unsent, "night-train", json.encode(Saved { ..saved, practice_clock: at(now) }))
}

// The next visit, as it's shown above the rest.
pub fn next_visit(tab: BrowserTab) -> Text {
  tab.texts(css(".next h2, .next time, .next .what")).join(" | ")
}

pub fn finish_next_visit(tab: BrowserTab) {
  tab.click(css(".next .done"))
  wait(1s)
}

pub fn report_delay(tab: BrowserTab, minutes: Str) {
  tab.type("How late is the train now?", minutes)
  tab.press("enter")
}

pub fn add_stop(
  tab: BrowserTab,
  name: Str,
  arrival: Str,
  recovery: Str,
  reached_by: Str = "Whole train",
) {
  tab.click("Add a stop")
  tab.type("Station", name)
  tab.type("Arrives", arrival)
  tab.type("Reached by", reached_by)
  tab.type(css("dialog .whole-row:last-child input"), recovery)
  tab.click("Save")
}
