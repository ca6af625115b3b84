import test_tabs { BrowserTab, css }
import ../page_steps { next_errand, open_night, small_night }
import ../rules/helpers { at }

with test_tabs

fn open_details() -> BrowserTab {
  tab = open_night(small_night(), "22:00")
  tab.click("Timetable")
  tab.click("Change details")
  tab
}

test "her rest, her margin and her car all shape the round" {
  tab = open_details()
  tab.type("Rear car", "264")
  tab.type("I rest until", "0430")
  tab.type("Minutes to spare", "12")
  tab.type("If the train divides, I stay with", "The rear car")
  tab.click("Save")
  expect tab.texts(css(".duty li")) == [
    "Each visit is planned with 12 min to spare.",
    "Nothing is planned before 04:30, while you rest.",
    "You stay with car 264 at Chur, so everyone in car 1 is served before then.",
  ]

  tab.click("Change details")
  expect tab.value("I rest until") == "04:30"
  tab.click("Cancel")
  tab.click("Round")
  expect next_errand(tab) == "Car 264, compartment 5 | 05:02 | Wake Cy"
  expect tab.texts(css(".visit:has([data-chore=knock]) time")) == ["05:15", "06:57", "07:02"]
}

test "details that make no sense are refused, with the reason" {
  for (field, typed, advice) in [
    ("Train", " ", "Give the train a name."),
    ("Rear car", "", "Give each car a number."),
    ("Rear car", "1", "Give the cars different numbers."),
    ("Minutes to spare", "", "Give 0 to 30 minutes to spare."),
    ("I rest until", "5", "Give the end of your rest as a time, such as 05:00, or leave it blank."),
  ] {
    tab = open_details()
    tab.type(field, typed)
    tab.click("Save")
    expect tab.texts(css("dialog .alert")) == [advice]
    tab.close()
  }
}

test "a new date changes nothing in the practice night, which has its own clock" {
  var night = small_night()
  night.report_delay(30, at("04:00"))
  tab = open_night(night, "04:00")
  tab.click("Timetable")
  tab.click("Change details")
  tab.type("Leaves on the evening of", "2027-01-07")
  tab.click("Save")
  tab.click("Round")
  expect next_errand(tab) == "Car 2, compartment 5 | 05:29 | Wake Cy"
}
