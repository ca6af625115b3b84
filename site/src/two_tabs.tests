// A dialog is left open in one tab, while another changes what it's about.
import json
import test_tabs { css, open_tab }
import ./desk { Saved }
import ./page_steps { open_night, small_night }
import ./rules/helpers { at }

with test_tabs

test "a form that was left open doesn't replace someone who has since been given the berth" {
  set_time_limit(120s)
  tab = open_night(small_night(), "22:00")
  other = open_tab("/")
  for which in [tab, other] {
    which.click("Berths")
    which.click("2/5 lower: Cy")
  }

  other.type("Berth", "1/12 middle")
  other.click("Save")
  other.click("2/5 lower: free")
  other.type("Name", "Eve")
  other.type("Leaves at", "Bern, 06:10")
  other.click("Save")
  tab.click("Save")
  expect other.texts(css(".berth .name")) == ["Bo", "Ann", "Di", "Cy", "Eve"]
}

test "a question about the practice night doesn't tick off a knock in her own" {
  tab = open_night(small_night(), "22:00")
  saved = Saved { practice: small_night(), practice_clock: at("22:00"), own: small_night() }
  tab.store(:unsent, "night-train", json.encode(saved))
  tab.click(css(".next button"))
  other = open_tab("/")
  other.click("Back to my night")
  tab.click("Yes, it's done")
  expect other.texts(css(".headcount span"))[0] == "4 asleep"
}
