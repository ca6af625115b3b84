import test_tabs { css }
import ../page_steps { open_night, report_delay }
import ../rules/helpers { berth, booking, empty_night, enge }
import ../rules/night { Night }

with test_tabs

// Fay wants so much notice that her knock is due before the divide, at 07:30.
fn night_with_relief() -> Night {
  var night = empty_night()
  night.duty.has_relief = true
  night.board(berth(:rear, 1), booking("Eve", enge, 40, eats: true))
  night.board(berth(:rear, 2), booking("Fay", enge, 120))
  night
}

test "what's due after the divide goes in the note, and the rest stays in her round" {
  tab = open_night(night_with_relief(), "04:00")
  expect tab.texts(css(".what")) == ["Wake Fay"]
  expect tab.is_visible("Give your colleague the note")
  report_delay(tab, "20")
  tab.click("Copy the note")
  expect tab.copied() == """
    2/1 lower, Eve, for Enge: Wake by 08:52. Cooked with tea by 09:07. Bedding by 09:27.
    2/2 lower, Fay, for Enge: Bedding by 09:27.
    """
}

test "with no colleague, she serves them all before the divide" {
  tab = open_night(night_with_relief(), "04:00")
  tab.click("Timetable")
  expect tab.is_visible("You stay with car 1 at Chur, and a colleague takes over car 2.")
  tab.click("Change details")
  tab.click("A colleague takes over the other car")
  tab.click("Save")
  tab.click("Round")
  expect tab.count(css(".handover")) == 0 and not tab.is_visible("Give your colleague the note")
  expect tab.texts(css(".what"))
    == ["Wake Eve", "Tray for Eve", "Wake Fay", "Bedding from Eve", "Bedding from Fay"]
}

test "after the divide, the other car's sleepers are no longer hers" {
  tab = open_night(night_with_relief(), "07:31")
  expect tab.texts(css(".headcount span")) == ["0 asleep", "0 awake", "2 gone"]
  expect tab.count(css(".stop")) == 0
  expect tab.has_text(css(".handover"), "The train has divided.")
  expect tab.texts(css(".conflicts li"))
    .has("Fay in 2/2 may not be woken before the train divides at Chur.")
}
