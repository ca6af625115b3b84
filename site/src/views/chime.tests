import test_tabs { BrowserTab, css, wait }
import ../page_steps { finish_next_visit, open_night, small_night }

with test_tabs

fn is_ringing(tab: BrowserTab) -> Bool { tab.count(css(".ringing")) == 1 }

test "the chime rings when a visit falls due, and each minute until it's done" {
  tab = open_night(small_night(), "05:00")
  tab.click("Chime")
  wait(61s)
  expect not is_ringing(tab)
  tab.click("Next visit")
  expect is_ringing(tab)
  wait(30s)
  expect not is_ringing(tab)
  wait(31s)
  expect is_ringing(tab)
  finish_next_visit(tab)
  wait(59s)
  expect not is_ringing(tab)
}

test "it's silent once it's turned off" {
  tab = open_night(small_night(), "05:09")
  tab.click("Chime")
  expect is_ringing(tab)
  tab.click("Chime")
  wait(61s)
  expect not is_ringing(tab)
}
