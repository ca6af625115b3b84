import test_tabs { css }
import ../page_steps { open_night, small_night }
import ../rules/helpers { at, berth }

with test_tabs

test "the train shows who's asleep, who's up, and where to go next" {
  var night = small_night()
  night.report_delay(12, at("04:00"))
  night.tick(berth(:front, 1), :knock, at("05:20"))
  tab = open_night(night, "05:21")
  expect tab.texts(css(".now")) == ["05:21 12 min late"]
  expect tab.texts(css(".headcount span")) == ["3 asleep", "1 awake", "0 gone"]
  expect tab.texts(css("[data-car=front] .lit")) == ["1"] and tab.count(css(".lit")) == 1
  expect tab.attribute(css(".lit [data-presence=awake]"), "y") == "26"
  expect tab.attribute(css(".lit [data-presence=asleep]"), "y") == "6"
  expect tab.texts(css("[data-car=rear] .next-door")) == ["5"]
  expect tab.count(css(".car.left")) == 0
}

test "after the divide the other car fades, and only those who were seen off have gone" {
  var night = small_night()
  night.tick(berth(:front, 1), :knock, at("05:20"))
  night.tick(berth(:rear, 5), :knock, at("05:10"))
  night.see_off(berth(:front, 1), at("06:01"))
  tab = open_night(night, "07:31")
  expect tab.texts(css(".headcount span")) == ["2 asleep", "1 awake", "1 gone"]
  expect tab.attribute(css(".car.left"), "data-car") == "rear"
}
