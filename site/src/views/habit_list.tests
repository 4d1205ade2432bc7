import test_tabs { BrowserTab, css, open_tab }
import ../steps {
  blossoms, choose, days_later, endless_rests, enter_rest, figures, names, open_with, rest_days,
  restore, saved, story,
}
import ../rules/fixtures { mixed_goals }

with test_tabs

// Sends the form for Run alone. With no last day, it ticks No end.
fn send_for_run(tab: BrowserTab, button: Str, first: Str, last: Str = "") {
  tab.click("Run")
  enter_rest(tab, first, last)
  if last.is_empty() { tab.click("No end") }
  for label in [button, "Whole orchard"] { tab.click(label) }
}

test "a rest with no end outlasts clearing, a reload and a backup, and Resume ends it" {
  set_time_limit(3m)
  first = open_with(mixed_goals())
  before = blossoms(first)
  send_for_run(first, "Plan it", "2027-04-05", last: "2027-04-11")
  send_for_run(first, "Plan it", "2027-03-01")
  send_for_run(first, "Clear rest", "2027-03-02", last: "2027-03-03")
  expect first.is_visible(
    "Dated rest is cleared for 1 habit. Only Resume or Back on… ends a rest with no end."
  )
  first.reload()
  choose(first, "Back up or restore…")
  for label in ["Download a backup", "Close"] { first.click(label) }
  phone = open_tab("/", browser: "phone")
  restore(phone, first.downloads()[0].body)
  phone.click("Replace")
  expect saved(phone) == saved(first)
  for each_tab in [first, phone] {
    expect names(each_tab) == "Stretch, Call home, Run" and blossoms(each_tab) == before
    expect endless_rests(each_tab) == ["Resting from Mar 1 until you resume"]
  }

  phone.close()
  tab = days_later(first, 17)
  tab.press_in("Resume Run", "enter")
  expect names(tab) == "Run, Stretch, Call home" and endless_rests(tab).is_empty()
  expect tab.is_focused(css("#card-1"))
  expect tab.texts(css("#card-1 p span")) == ["0 of 1 this week", "Eased from 3 by 3 rest days"]
  tab.click("Run")
  expect figures(tab) == "0 0 0 0"
  expect rest_days(tab) == "1 2 3 4 5 6 7 8 9 10 11 12 13 14 15 16 17"
  expect story(tab, 1) == "Week of Mar 1, 2027: 0 of 3. Planned rest, so no frost."
  tab.click("Later month")
  expect rest_days(tab) == "5 6 7 8 9 10 11"
}

test "a card goes last only once its rest with no end has begun" {
  set_time_limit(2m)
  var tab = open_with(mixed_goals())
  send_for_run(tab, "Plan it", "2027-03-04")
  tab = days_later(tab, 2)
  expect endless_rests(tab) == ["Resting from Mar 4 until you resume"]
  expect names(tab) == "Run, Stretch, Call home"
  tab = days_later(tab, 1)
  expect names(tab) == "Stretch, Call home, Run"

  // It keeps its digit, so that no key comes to mean another habit overnight.
  tab.press("1")
  expect blossoms(tab).contains("Run has 1 blossom.")
}

test "the calendar can't change a rest with no end, and resuming before it begins cancels it" {
  tab = open_with(mixed_goals())
  tab.resize(320, 640)
  send_for_run(tab, "Plan it", "2027-03-26")
  expect not tab.overflows_horizontally(css("html, .habit"))
  for label in ["Run", "Rest days", "Rest on Mar 25, 2027"] { tab.click(label) }
  expect rest_days(tab) == "25 26 27 28 29 30 31 1 2 3 4"
  expect tab.is_disabled("Rest on Mar 26, 2027") and tab.is_disabled("Rest in the week of Mar 29")
  tab.click("Resume Run")
  expect rest_days(tab) == "25"
}
