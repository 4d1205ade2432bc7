import test_tabs { css }
import ../rules/fixtures { kept, run, run_stretch_read, span }
import ../steps {
  advice, blossoms, days_later, enter_rest, open_on_march_18, open_with, rest_days, story,
}

with test_tabs

test "a day that was missed can be made a rest day until its week is over" {
  stretch = kept("2027-03-01", 7, "xx.xxxx", name: "Stretch", id: 2)
  sunday = days_later(open_with([run(), stretch]), 6)
  for label in ["Stretch", "Rest days", "Rest on Mar 3, 2027"] { sunday.click(label) }
  monday = days_later(sunday, 1)
  for label in ["Stretch", "Rest days"] { monday.click(label) }
  expect story(monday, 1) == "Week of Mar 1, 2027: 6 of 6. Goal met. Eased from 7 by 1 rest day."
  expect rest_days(monday) == "3"
  expect monday.is_disabled("Rest on Mar 7, 2027") and monday.is_enabled("Rest on Mar 8, 2027")
  for label in ["Whole orchard", "Run"] { monday.click(label) }
  expect story(monday, 1) == "Week of Mar 1, 2027: 0 of 3. Frost, with no fan to keep it off."
}

test "a day's rest and its check mark are set and cleared apart, by keyboard too" {
  tab = open_with([kept("2027-03-01", 3, "x")])
  tab.click("Run")
  tab.press_in("Rest days", "enter")
  tab.press_in("Rest on Mar 1, 2027", "space")
  expect rest_days(tab) == "1" and tab.texts(css(".day.done")) == ["1"]
  tab.press("space")
  expect rest_days(tab) == "" and blossoms(tab) == "The orchard. Run has 1 blossom."
  tab.press("space")
  for label in ["Check marks", "Run, Mar 1, 2027"] { tab.click(label) }
  expect rest_days(tab) == "1" and blossoms(tab) == "The orchard. Run has 0 blossoms."
  expect tab.attribute("Run, Mar 1, 2027", "aria-description") == "Rest day"
  expect tab.attribute("Run, Mar 2, 2027", "aria-description") is none
}

test "a week's Rest button sets all seven days, or clears them if all are set" {
  var habit = run()
  habit.set_rest(span("2027-03-04", "2027-03-09"), true, habit.planted)
  tab = open_with([habit])
  for label in ["Run", "Rest in the week of Mar 8"] { tab.click(label) }
  expect rest_days(tab) == "4 5 6 7 8 9 10 11 12 13 14"
  tab.click("Rest in the week of Mar 8")
  expect rest_days(tab) == "4 5 6 7"
}

test "the calendar reaches to the end of the twelfth month ahead, which is further than Plan rest" {
  set_time_limit(2m)
  tab = open_on_march_18(run_stretch_read())
  tab.click("Run")
  for _ in 0..12 { tab.click("Later month") }
  expect tab.texts(css(".month h3")) == ["March 2028"] and tab.is_disabled("Later month")
  for label in ["Rest days", "Rest on Mar 31, 2028"] { tab.click(label) }
  enter_rest(tab, "2028-03-31", "2028-03-31")
  tab.click("Clear rest")
  expect advice(tab) == ["Rest can be planned 365 days ahead, up to Mar 17, 2028."]
  tab.click("Cancel")
  expect rest_days(tab) == "31"
}
