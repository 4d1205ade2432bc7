import test_tabs { css, open_tab }
import ../rules/fixtures { kept, on }
import ../rules/rest { Span }
import ../steps {
  days_later, dig_up, figures, names, open_weathered_run, open_with, progress, story,
}

with test_tabs

test "a tree's page adds up its history, and tells each week's story" {
  tab = open_weathered_run()
  expect figures(tab) == "11 3 1 1"
  tab.click("Earlier month")
  expect [1, 2, 3, 4].map(row => story(tab, row)) == [
    "Week of Feb 1, 2027: 4 of 2. It earned a fan, spent in the week of Feb 8.",
    "Week of Feb 8, 2027: 1 of 2. Sheltered by 2 fans.",
    "Week of Feb 15, 2027: 0 of 2. Frost, with no fan to keep it off.",
    "Week of Feb 22, 2027: 2 of 2. Goal met.",
  ]

  tab.click("Earlier month")
  expect story(tab, 4) == "Week of Jan 18, 2027: 1 of 2. Just planted, so no frost."
  expect tab.is_disabled("Earlier month") and tab.is_disabled("Run, Jan 19, 2027")
}

test "in a replay, the figures are those of the day shown" {
  tab = open_weathered_run()
  for (date, expected) in [
    ("2027-01-26", "3 1 0 0"),
    ("2027-02-14", "9 2 0 0"),
    ("2027-02-15", "9 2 1 0"),
    ("2027-02-22", "10 2 1 1"),
  ] {
    tab.type("Day shown", "{on(date) - on("2027-03-01")}")
    expect figures(tab) == expected and progress(tab) == ["0 of 2 this week"]
  }

  tab.click("Back to today")
  expect figures(tab) == "11 3 1 1"
}

test "filling in a forgotten day passes the fans on to the next lean week" {
  tab = open_weathered_run()
  tab.click("Earlier month")
  tab.click("Run, Feb 10, 2027")
  expect figures(tab) == "12 4 1 0"
  expect story(tab, 3) == "Week of Feb 15, 2027: 0 of 2. Sheltered by 2 fans."
}

test "taking back a past day's check mark takes its fan too" {
  tab = open_weathered_run()
  tab.click("Earlier month")
  for date in ["Feb 1", "Feb 2"] { tab.click("Run, {date}, 2027") }
  expect figures(tab) == "9 3 1 1"
  expect story(tab, 2) == "Week of Feb 8, 2027: 1 of 2. Sheltered by 1 fan."
}

test "rest that's planned for a later month is kept for just that week" {
  tab = open_weathered_run()
  tab.click("Later month")
  expect tab.texts(css(".month h3")) == ["April 2027"]
  tab.click("Rest in the week of Apr 12")
  later = days_later(tab, 56)
  later.click("Run")
  expect figures(later) == "11 3 1 8"
  expect story(later, 3) == "Week of Apr 12, 2027: 0 of 2. Planned rest, so no frost."
}

test "a week of planned rest passes without frost" {
  tab = open_weathered_run()
  tab.click("Rest in the week of Mar 1")
  tab.click("Rest in the week of Mar 8")
  tab.click("Rest in the week of Mar 8")
  expect progress(tab) == ["Resting this week"]
  later = days_later(tab, 14)
  later.click("Run")
  expect figures(later) == "11 3 1 2"
  expect story(later, 1) == "Week of Mar 1, 2027: 0 of 2. Planned rest, so no frost."
  expect later.count(css(".rest")) == 3
}

test "a tree's page closes when another tab digs it up" {
  tab = open_weathered_run()
  other = open_tab("/")
  other.click("Run")
  dig_up(other)
  expect names(tab) == "Read"
}

test "the calendar marks each finished week, and counts only unspent fans as ready" {
  tab = open_with([kept("2027-02-01", 2, "xxx.... x...... ....... .x.x.x.")])
  tab.click("Run")
  tab.click("Earlier month")
  for (row, kind) in [
    (1, "leaf"), (1, "folded_fan"), (2, "shelter"), (3, "frost"), (4, "open_fan"),
  ] {
    expect tab.count(css(".week:nth-child({row + 2}) [data-kind={kind}]")) == 1
  }

  expect tab.count(css(".month .emblem")) == 6
  expect tab.texts(css(".day[aria-pressed=true]")) == ["1", "2", "3", "8", "23", "25", "27"]
  expect tab.texts(css(".names span"))[0] == "Mon"
    and tab.texts(css(".fans")) == ["1 fan ready for one lean week"]
}

test "the calendar shows no frost for a first, short week or a week of rest" {
  var habit = kept("2027-02-17", 2, "")
  habit.set_rest(Span.of_week(week_of(on("2027-02-22"))), true, habit.planted)
  tab = open_with([habit])
  tab.click("Run")
  tab.click("Earlier month")
  expect tab.count(css(".month .verdict")) == 2 and tab.count(css(".month .emblem")) == 1
  expect tab.count(css(".week:nth-child(6) [data-kind=lantern]")) == 1
}
