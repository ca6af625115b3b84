import test_tabs { css, open_tab }
import ../page_steps { finish_next_errand }

with test_tabs

test "the pantry counts the trays that are hers and still to come" {
  tab = open_tab("/")
  expect tab.texts(css(".pantry h2, .pantry li")).join(", ")
    == "12 trays to prepare, 4 Continental, 4 Cooked, 1 Vegan, 2 Porridge, 1 Drink only, 7 coffee, 3 tea, 1 cocoa, 1 juice"

  tab.click("Next visit")
  finish_next_errand(tab)
  expect tab.texts(css(".pantry h2, .pantry li"))[..3]
    == ["10 trays to prepare", "3 Continental", "3 Cooked"]
}
