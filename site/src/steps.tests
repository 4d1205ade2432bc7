// Steps that several files of page tests share. A test's clock starts on Monday, March 1, 2027.
import json
import test_tabs { BrowserTab, open_blank_tab }
import ./rules/habit { Habit }
import ./rules/orchard { Orchard }

// Opens the page in a browser where these habits are saved.
pub fn open_with(habits: [Habit]) -> BrowserTab {
  var orchard = Orchard()
  for place, habit in habits { orchard.plant(habit, place) }
  tab = open_blank_tab()
  tab.store(:local, "orchard", json.encode(orchard))
  tab.visit("/")
  tab
}
