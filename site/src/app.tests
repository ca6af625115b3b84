import test_tabs { css, open_tab }
import ./helpers { open_night, small_night }

with test_tabs

test "a first visit shows the practice night" {
  tab = open_tab("/")
  expect tab.texts(css(".stop h3"))
    == ["Karlsruhe", "Offenburg", "Freiburg", "Basel", "Zürich", "Bern", "Interlaken", "Chur"]
}

test "the round lists each visit and each stop that matters, in order" {
  tab = open_night(small_night(), "04:00")
  expect tab.texts(css(".agenda > li")) == [
    "05:09 2/5 Wake Cy lower · 50 min before Aach, asked for 45",
    "05:22 1/1 Wake Ann lower · 37 min before Aach, asked for 30 Tray for Ann lower · Cooked with tea",
    "05:44 1/1 Bedding from Ann lower · for Aach",
    "05:48 2/5 Bedding from Cy lower · for Aach",
    "06:00 Aach 2 leaving",
    "07:04 1/1 Wake Bo upper · 25 min before Chur, asked for 20",
    "07:18 1/1 Bedding from Bo upper · for Chur",
    "07:30 Chur 1 leaving Train divides",
    "08:24 1/3 Wake Di lower · 35 min before Davos, asked for 30",
    "08:48 1/3 Bedding from Di lower · for Davos",
    "09:00 Davos 1 leaving car 1",
  ]
}
