import test_tabs { BrowserTab, css, open_tab }
import ../page_steps { conflicts, finish_next_errand, next_errand, open_night, small_night }

with test_tabs

fn open_berth(name: Str) -> BrowserTab {
  tab = open_night(small_night(), "05:09")
  tab.click("Berths")
  tab.click(name)
  tab
}

test "the plans show who's where" {
  tab = open_night(small_night(), "05:09")
  tab.click("Berths")
  expect tab.texts(css(".car-plan header"))
    == ["Car 1 to Davos · 3 passengers", "Car 2 to Enge · 1 passenger"]

  expect tab.texts(css(".car-plan li"))[0] == "1 Bo Chur middle Ann Aach"
}

test "a new passenger joins the round" {
  tab = open_berth("2/9 upper: free")
  tab.type("Name", " Eve ")
  tab.type("Leaves at", "Bern, 06:10")
  tab.type("Minutes of notice", "90")
  tab.type("Breakfast", "Vegan")
  tab.type("Drink", "juice")
  tab.click("Save")
  expect tab.is_visible("2/9 upper: Eve")
  tab.click("Round")
  expect next_errand(tab) == "Car 2, compartment 9 | 05:09 | Wake Eve"
  expect tab.texts(css("[data-chore=tray]")).has("Tray for Eve upper · Vegan with juice")
  expect conflicts(tab) == ["Eve in 2/9 asked for 90 min before Bern, and may get only 60."]
}

test "a half-filled form says what's missing, and leaves nothing behind when it's canceled" {
  tab = open_berth("2/9 upper: free")
  tab.click("Save")
  expect tab.is_visible("Give the passenger's name.")
  tab.type("Name", "Eve")
  tab.click("Save")
  expect tab.is_visible("Choose the stop where they leave.")
  tab.type("Leaves at", "Bern, 06:10")
  tab.type("Minutes of notice", "")
  tab.click("Save")
  expect tab.is_visible("Give 10 to 180 minutes of notice.")
  tab.click("Cancel")
  expect tab.is_disabled("Undo")
  tab.click("2/9 lower: free")
  expect tab.value("Name") == ""
}

test "someone who's been woken isn't woken again after a change of berth and stop" {
  tab = open_night(small_night(), "05:09")
  finish_next_errand(tab)
  tab.click("Berths")
  tab.click("2/5 lower: Cy")
  expect tab.is_checked("Already awake")
  tab.type("Berth", "1/12 middle")
  tab.type("Leaves at", "Davos, 09:00 (car 1)")
  tab.click("Save")
  expect tab.is_visible("2/5 lower: free") and tab.is_visible("1/12 middle: Cy")
  tab.click("Round")
  expect tab.texts(css(".what")).filter(job => job.ends_with("Cy")) == ["Bedding from Cy"]
}

test "someone who's up and fed by themselves needs no knock or tray" {
  tab = open_berth("1/1 lower: Ann")
  tab.click("Already awake")
  tab.click("Breakfast served")
  tab.click("Save")
  tab.click("Round")
  expect tab.texts(css(".what")).filter(job => job.ends_with("Ann")) == ["Bedding from Ann"]
}

test "a form that was open while another tab ticked a knock doesn't bring the knock back" {
  tab = open_berth("2/5 lower: Cy")
  other = open_tab("/")
  finish_next_errand(other)
  tab.type("Name", "Cyrus")
  tab.click("Save")
  expect other.texts(css(".what")).filter(job => job.ends_with("Cyrus")) == ["Bedding from Cyrus"]
}

test "a berth that another tab has filled isn't overwritten" {
  tab = open_berth("2/9 upper: free")
  other = open_tab("/")
  other.click("Berths")
  other.click("2/9 upper: free")
  for (which, name) in [(other, "Eve"), (tab, "Fay")] {
    which.type("Name", name)
    which.type("Leaves at", "Bern, 06:10")
    which.click("Save")
  }

  expect tab.is_visible("Someone else has that berth.")
  expect other.is_visible("2/9 upper: Eve")
}

test "a passenger who's removed can be brought back" {
  tab = open_berth("2/5 lower: Cy")
  tab.click("Remove")
  expect tab.is_visible("2/5 lower: free")
  tab.click("Undo")
  expect tab.is_visible("2/5 lower: Cy")
}

test "clearing Already awake brings the knock back" {
  tab = open_night(small_night(), "05:09")
  finish_next_errand(tab)
  tab.click("Berths")
  tab.click("2/5 lower: Cy")
  tab.click("Already awake")
  tab.click("Save")
  tab.click("Round")
  expect next_errand(tab) == "Car 2, compartment 5 | 05:09 | Wake Cy"
}
