// She changes a passenger when her colleague already has the note.
import test_tabs { BrowserTab, css, wait }
import ./page_steps { conflicts, headcount, next_errand, note, open_night, open_own_night_at_seven }
import ./rules/helpers { at, berth, booking }
import ./rules/night { Night }
import ./rules/routes { basel_route, bern, zurich }
import ./rules/timetable { Stop }

with test_tabs

const would_hand_over = "The train has divided, and this would put a knock of yours in a note that your colleague hasn't seen. Nothing was saved."
const would_take_back = "The train has divided, and this would take a knock out of your colleague's note and give it to you. Nothing was saved."

fn tom_in_her_car() -> Night {
  var night = basel_route()
  night.duty.has_relief = true
  night.board(berth(:front, 6), booking("Tom", bern, 30))
  night
}

fn walter_in_the_other(wake_at: Str? = none) -> Night {
  var night = basel_route()
  night.duty.has_relief = true
  night.board(berth(:rear, 3), booking("Walter", bern, 20, wake_at: wake_at))
  night
}

fn open_form(tab: BrowserTab, passenger: Str) {
  tab.click("Berths")
  tab.click(passenger)
}

fn save(tab: BrowserTab) {
  tab.click("Save")
  tab.click("Round")
}

// Returns why the form couldn't be saved.
fn refusal(tab: BrowserTab) -> List<Text> {
  before = tab.stored(:unsent, "night-train")
  tab.click("Save")
  expect tab.stored(:unsent, "night-train") == before
  why = tab.texts(css("dialog .alert"))
  tab.click("Cancel")
  tab.click("Round")
  why
}

test "a sleeper can't be given a berth in the car that has gone, unless he's already awake" {
  set_time_limit(120s)
  tab = open_night(tom_in_her_car(), "07:45")
  open_form(tab, "1/6 lower: Tom")
  tab.type("Berth", "2/1 lower")
  expect refusal(tab) == [would_hand_over]
  expect tab.count(css(".conflicts li"), showing: "Tom in 1/6") == 3

  open_form(tab, "1/6 lower: Tom")
  tab.type("Berth", "2/1 lower")
  tab.click("Already awake")
  save(tab)
  expect note(tab) == ["Bedding by 08:10."]
}

test "someone whose knock is still hers counts as asleep" {
  expect headcount(open_night(walter_in_the_other(wake_at: "07:30"), "07:45"))
    == "1 asleep, 0 awake, 0 gone"
}

test "a time that she has missed can't be cleared" {
  set_time_limit(120s)
  tab = open_night(walter_in_the_other(wake_at: "07:30"), "07:45")
  open_form(tab, "2/3 lower: Walter")
  tab.type("Wake at", "")
  expect refusal(tab) == [would_hand_over]
  expect next_errand(tab) == "Car 2, compartment 3 | 07:45 | Wake Walter"
  expect conflicts(tab) == ["Walter in 2/3 may not be woken before the train divides at Basel."]
}

test "no time or notice takes a knock out of the note, but one that leaves it there is saved" {
  set_time_limit(120s)
  tab = open_night(walter_in_the_other(), "07:45")
  expect headcount(tab) == "0 asleep, 0 awake, 1 gone"
  for (field, typed) in [("Wake at", "07:30"), ("Minutes of notice", "45")] {
    open_form(tab, "2/3 lower: Walter")
    tab.type(field, typed)
    expect refusal(tab) == [would_take_back]
    expect note(tab) == ["Wake by 07:55. Bedding by 08:10."]
  }

  open_form(tab, "2/3 lower: Walter")
  tab.type("Wake at", "07:50")
  save(tab)
  expect note(tab) == ["Wake by 07:50. Bedding by 08:10."]
}

test "before the divide, a time still takes a knock out of the note" {
  set_time_limit(120s)
  tab = open_night(walter_in_the_other(), "07:00")
  open_form(tab, "2/3 lower: Walter")
  tab.type("Wake at", "07:30")
  save(tab)
  expect next_errand(tab) == "Car 2, compartment 3 | 07:24 | Wake Walter"
}

test "a knock that she has ticked can't be put back in the note, by the form or by Put back" {
  set_time_limit(120s)
  var night = walter_in_the_other()
  night.tick(berth(:rear, 3), :knock, at("07:20"))
  tab = open_night(night, "07:45")
  open_form(tab, "2/3 lower: Walter")
  tab.click("Already awake")
  expect refusal(tab) == [would_hand_over]
  tab.click("Done so far (1)")
  tab.click("Put back: Wake Walter")
  expect tab.is_visible(would_hand_over) and note(tab) == ["Bedding by 08:10."]
}

test "a berth in her car still takes a knock out of the note, whatever time comes with it" {
  set_time_limit(120s)
  tab = open_night(walter_in_the_other(), "07:45")
  open_form(tab, "2/3 lower: Walter")
  tab.type("Berth", "1/3 lower")
  tab.type("Wake at", "07:30")
  save(tab)
  expect next_errand(tab).starts_with("Car 1, compartment 3 | 07:45 | Wake Walter")
}

test "someone who's first entered after the divide can go in the note" {
  set_time_limit(120s)
  var night = basel_route()
  night.duty.has_relief = true
  tab = open_night(night, "07:45")
  open_form(tab, "2/3 lower: free")
  tab.type("Name", "Walter")
  tab.type("Leaves at", "Bern, 08:15 (car 2)")
  tab.type("Minutes of notice", "20")
  tab.type("Breakfast", "Drink only")
  save(tab)
  expect note(tab) == ["Wake by 07:55. Just coffee by 07:55. Bedding by 08:10."]
}

test "a new stop can't put a knock of hers in the note" {
  set_time_limit(120s)
  var night = walter_in_the_other()
  night.amend(berth(:rear, 3), berth(:rear, 3), booking("Walter", zurich, 20))
  tab = open_night(night, "07:45")
  open_form(tab, "2/3 lower: Walter")
  tab.type("Leaves at", "Bern, 08:15 (car 2)")
  expect refusal(tab) == [would_hand_over]
  expect tab.count(css(".conflicts li"), showing: "Walter in 2/3") == 3
}

test "a knock that's in the note follows its sleeper to another berth in that car" {
  set_time_limit(120s)
  tab = open_night(walter_in_the_other(), "07:45")
  open_form(tab, "2/3 lower: Walter")
  tab.type("Berth", "2/7 upper")
  save(tab)
  expect tab.texts(css(".handover li"))
    == ["2/7 upper, Walter, for Bern Wake by 07:55. Bedding by 08:10."]
}

test "someone in the note can be removed, and Undo puts them back in it" {
  set_time_limit(120s)
  tab = open_night(walter_in_the_other(), "07:45")
  open_form(tab, "2/3 lower: Walter")
  tab.click("Remove")
  tab.click("Round")
  expect tab.count(css(".handover")) == 0
  tab.click("Undo")
  expect tab.is_visible("Undid removing Walter.")
  expect note(tab) == ["Wake by 07:55. Bedding by 08:10."]
}

test "Undo takes back a change made after the divide, but not one that the note was given with" {
  set_time_limit(240s)
  tab = open_own_night_at_seven(walter_in_the_other())
  open_form(tab, "2/3 lower: Walter")
  tab.type("Wake at", "07:30")
  save(tab)
  wait(45m)
  open_form(tab, "2/3 lower: Walter")
  tab.click("Already awake")
  save(tab)
  for _ in 0..2 { tab.click("Undo") }
  expect tab.is_visible(would_hand_over) and note(tab) == ["Bedding by 08:10."]
  expect next_errand(tab) == "Car 2, compartment 3 | 07:45 | Wake Walter"
}

test "after the divide, Undo can return a knock to the note that it has only just left" {
  set_time_limit(240s)
  var night = walter_in_the_other()
  for stop in copy night.timetable.stops {
    night.put_stop(Stop { ..stop, arrival: stop.arrival - 45 })
  }

  tab = open_own_night_at_seven(night)
  open_form(tab, "2/3 lower: Walter")
  tab.click("Already awake")
  save(tab)
  expect note(tab) == ["Bedding by 07:25."]
  tab.click("Undo")
  expect note(tab) == ["Wake by 07:10. Bedding by 07:25."]
}
