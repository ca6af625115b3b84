// What the page tests share: ways to open a night, to read the page and to work it.
import json
import test_tabs { BrowserTab, css, open_blank_tab, wait }
import time
import ./desk { Saved }
import ./rules/helpers { at, berth, booking }
import ./rules/night { Night }
import ./rules/routes { aach, chur, chur_route, davos }

// Ann and Bo share compartment 1/1, Cy is in 2/5, and Di sleeps on past the divide in 1/3.
pub fn small_night() -> Night {
  var night = chur_route()
  night.board(berth(:front, 1), booking("Ann", aach, 30, eats: true))
  night.board(berth(:front, 1, bunk: :upper), booking("Bo", chur, 20))
  night.board(berth(:rear, 5), booking("Cy", aach, 45))
  night.board(berth(:front, 3), booking("Di", davos, 30))
  night
}

pub fn open_night(night: Night, now: Str, has_touch: Bool = false) -> BrowserTab {
  tab = open_blank_tab()
  if has_touch { tab.add_touch_screen() }
  tab.visit("/")
  tab.store(:unsent, "night-train", json.encode(Saved { practice: night, practice_clock: at(now) }))
  tab
}

// A test begins at 09:00 UTC on 1 March, which is 07:00 in South Georgia. So her own night is
// under way if it's dated the evening before. No errand of the practice night is due.
pub fn open_own_night_at_seven(
  take own: Night?,
  shows_own: Bool = true,
  evening: time.Date = time.Date { year: 2027, month: 2, day: 28 },
) -> BrowserTab {
  if edit own is some(night) { night.duty.evening = evening }
  tab = open_blank_tab()
  tab.set_time_zone("Atlantic/South_Georgia")
  tab.visit("/")
  saved = Saved { practice: small_night(), practice_clock: at("04:00"), own, shows_own }
  tab.store(:unsent, "night-train", json.encode(saved))
  tab
}

// The next visit or call, as it's shown above the rest.
pub fn next_errand(tab: BrowserTab) -> Text {
  tab.texts(css(".next h2, .next time, .next .what")).join(" | ")
}

pub fn jobs_in_round(tab: BrowserTab) -> List<Text> { tab.texts(css(".next .what, .agenda .what")) }

pub fn jobs_and_calls(tab: BrowserTab) -> List<Text> { tab.texts(css(".what, .who")) }

// The people whom the calls see off.
pub fn leavers(tab: BrowserTab) -> List<Text> { tab.texts(css(".leaver b")) }

pub fn conflicts(tab: BrowserTab) -> List<Text> { tab.texts(css(".conflicts li")) }

pub fn headcount(tab: BrowserTab) -> Text { tab.texts(css(".headcount span")).join(", ") }

// What her colleague is to do for each passenger.
pub fn note(tab: BrowserTab) -> List<Text> { tab.texts(css(".handover li small")) }

// The heading of the dialog that's open, if one is.
pub fn question(tab: BrowserTab) -> List<Text> { tab.texts(css("dialog h2")) }

pub fn question_with_detail(tab: BrowserTab) -> Text {
  tab.texts(css("dialog h2, dialog p")).join(" ")
}

pub fn set_clock(tab: BrowserTab, now: Str) {
  saved = json.decode<Saved>(tab.stored(:unsent, "night-train") else panic("nothing is saved"))
  tab.store(:unsent, "night-train", json.encode(Saved { ..saved, practice_clock: at(now) }))
}

pub fn finish_next_errand(tab: BrowserTab) {
  tab.click(css(".next .done"))
  wait(1s)
}

pub fn report_delay(tab: BrowserTab, minutes: Str) {
  tab.type("How late is the train now?", minutes)
  tab.press("enter")
}

pub fn add_stop(
  tab: BrowserTab,
  name: Str,
  arrival: Str,
  recovery: Str,
  reached_by: Str = "Whole train",
) {
  tab.click("Add a stop")
  tab.type("Station", name)
  tab.type("Arrives", arrival)
  tab.type("Reached by", reached_by)
  tab.type(css("dialog .whole-row:last-child input"), recovery)
  tab.click("Save")
}
