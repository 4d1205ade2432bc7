import test_tabs
import ../rules/fixtures { mixed_goals }
import ../steps { blossoms, days_later, endless_rests, names, open_with, send_rest_for_run }

with test_tabs

test "a card goes last only once its rest with no end has begun" {
  set_time_limit(2m)
  var tab = open_with(mixed_goals())
  send_rest_for_run(tab, "Plan it", "2027-03-04")
  tab = days_later(tab, 2)
  expect endless_rests(tab) == ["Resting from Mar 4 until you resume"]
  expect names(tab) == "Run, Stretch, Call home"
  tab = days_later(tab, 1)
  expect names(tab) == "Stretch, Call home, Run"

  // It keeps its digit, so that no key comes to mean another habit overnight.
  tab.press("1")
  expect blossoms(tab).contains("Run has 1 blossom.")
}
