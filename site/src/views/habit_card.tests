import test_tabs { BrowserTab, css, open_blank_tab, open_tab, wait }
import ../rules/fixtures {
  kept, mixed_goals, run, span, week_old_read, week_old_run, with_endless_rest,
}
import ../steps {
  blossoms, choose, days_later, endless_rests, figures, names, open_with, progress, rest_days,
  restore, save_elsewhere, saved, send_rest_for_run, story, visit_with,
}

with test_tabs

test "today's check mark is counted and saved, and a second press takes it back" {
  tab = open_with([
    week_old_run("x.x.x.."),
    week_old_read(""),
  ])
  expect tab.texts(css(".habit p"))
    == ["0 of 2 this week 1 fan ready for one lean week", "0 of 1 this week"]
  tab.click("Read, today")
  tab.reload()
  expect progress(tab) == ["0 of 2 this week", "1 of 1, goal met"]
  expect tab.attribute("Read, Mar 1, 2027", "aria-pressed") == "true"
  tab.click("Read, today")
  expect progress(tab) == ["0 of 2 this week", "0 of 1 this week"]
}

test "a page that's left open moves on at midnight, and an extra check mark earns a fan" {
  set_time_limit(2m)
  tab = open_with([kept("2027-03-01", 1, "")])
  tab.click("Run, today")
  expect tab.is_disabled("Run, Mar 2, 2027")
  tab.hide()
  wait(15h)
  tab.show()
  expect tab.is_visible("Tuesday, March 2, 2027") and tab.value("Day shown") == "0"
  expect tab.texts(css(".day[aria-pressed=true]")) == ["Mon"]
  tab.click("Run, today")
  expect tab.texts(css(".habit p")) == ["2 of 1, and a fan earned 1 fan ready for one lean week"]
}

test "a page that stays in view brings frost at Sunday's midnight, and not before" {
  set_time_limit(2m)

  // In Honolulu, a test starts at 23:00 on Sunday. With less motion, there are no frames to wait
  // on.
  tab = open_blank_tab()
  tab.set_time_zone("Pacific/Honolulu")
  tab.set_reduced_motion(true)
  visit_with(tab, [week_old_run("x")])
  tab.click("Run")
  wait(59m)
  expect figures(tab) == "1 0 0 0"
  expect tab.is_enabled("Rest in the week of Feb 22")
  wait(1m)
  expect figures(tab) == "1 0 0 1"
  expect not tab.is_visible("Rest in the week of Feb 22")
}

fn open_read() -> BrowserTab {
  open_with([kept("2027-02-08", 1, "xx..... xx..... xx.....", name: "Read")])
}

test "waiting fans are all for one lean week, and the card says so on a small phone" {
  tab = open_read()
  tab.resize(320, 640)
  for label in ["Read", "Whole orchard"] {
    expect tab.texts(css(".fans")) == ["3 fans ready for one lean week"]
    expect not tab.overflows_horizontally(css("html, .habit, .about, .fans"))
    fans = tab.bounding_box(css(".fans"))
    expect not tab.bounding_boxes(css(".habit :is(button, .progress)")).any(it => it.overlaps(fans))
    tab.click(label)
  }
}

test "the fans shelter that one week, and the next has frost" {
  tab = days_later(open_read(), 14)
  expect tab.texts(css(".habit p")) == ["0 of 1 this week"]
  tab.click("Read")
  expect [1, 2].map(row => story(tab, row)) == [
    "Week of Mar 1, 2027: 0 of 1. Sheltered by 3 fans.",
    "Week of Mar 8, 2027: 0 of 1. Frost, with no fan to keep it off.",
  ]
}

test "two tabs keep each other's check marks" {
  first = open_with([kept("2027-03-01", 1, ""), kept("2027-03-01", 2, "", name: "Read", id: 2)])
  second = open_tab("/")
  first.click("Run, today")
  second.click("Read, today")
  for tab in [first, second] {
    expect progress(tab) == ["1 of 1, goal met", "1 of 2 this week"]
  }
}

test "the sample can be checked, and isn't saved" {
  tab = open_tab("/")
  tab.click("Morning run, today")
  expect progress(tab)[1] == "1 of 4 this week"
  expect saved(tab) is none
}

test "an eased week's card and story go by the eased goal, and say what eased it" {
  var habit = kept("2027-02-22", 7, "xx.xxxx x")
  habit.set_rest(span("2027-02-24", "2027-02-24"), true, habit.planted)
  habit.set_rest(span("2027-03-06", "2027-03-09"), true, habit.planted)
  tab = open_with([habit])
  expect tab.texts(css(".progress, .eased")) == ["1 of 5 this week", "Eased from 7 by 2 rest days"]
  for label in ["Run", "Earlier month"] { tab.click(label) }
  expect tab.name_of(css(".verdict"))
    == "Week of Feb 22, 2027: 6 of 6. Goal met. Eased from 7 by 1 rest day."
}

test "Yesterday is offered on a Monday, for a tree that was there, and fits a small phone" {
  tab = open_with([kept("2027-02-28", 1, ""), kept("2027-03-01", 1, "", name: "Read", id: 2)])
  tab.resize(320, 640)
  yesterday = css(".day", text: "Yesterday")
  expect tab.count(yesterday) == 1 and not tab.overflows_horizontally(css("html, .habit"))
  expect not tab.bounding_boxes(css(".day")).any(it => it.overlaps(tab.bounding_box("Run, today")))
  tab.press_in(yesterday, "enter")
  expect tab.attribute("Run, Feb 28, 2027", "aria-pressed") == "true"
  expect days_later(tab, 1).count(yesterday) == 0
}

test "the start of a rest has its year whenever that isn't this one" {
  read = with_endless_rest(kept("2027-03-01", 3, "", name: "Read", id: 2), "2028-01-05")
  new_years_eve = days_later(open_with([with_endless_rest(run(), "2027-03-01"), read]), 305)
  expect new_years_eve.is_visible("Friday, December 31, 2027")
  expect endless_rests(new_years_eve)
    == ["Resting from Jan 5, 2028 until you resume", "Resting from Mar 1 until you resume"]
  expect endless_rests(days_later(new_years_eve, 1))
    == ["Resting from Jan 5 until you resume", "Resting from Mar 1, 2027 until you resume"]
}

// Read was planted on February 8, and rests in the weeks of February 15 and March 8.
const older_save =
  `{"habits":[{"id":1,"name":"Read","variety":"blush","planted":20857,"first_goal":2,`
    + `"goal_changes":[],"checks":[20857,20858,20859],"rests":[2981,2984]}]}`

test "a save with whole weeks of rest turns out as it did, and yesterday can be checked" {
  tab = open_with([])
  save_elsewhere(tab, older_save)
  tab.reload()
  tab.click("Read")
  expect figures(tab) == "3 1 1 0"
  expect rest_days(tab) == "8 9 10 11 12 13 14"
  tab.type("Day shown", "-20")
  expect figures(tab) == "2 1 0 0"
  for target in ["Whole orchard", css(".day", text: "Yesterday")] { tab.click(target) }
  expect blossoms(tab) == "The orchard. Read has 4 blossoms."
  for label in ["Read", "Earlier month"] { tab.click(label) }
  expect [3, 4].map(row => story(tab, row)) == [
    "Week of Feb 15, 2027: 0 of 2. Planned rest, so no frost.",
    "Week of Feb 22, 2027: 1 of 2. Sheltered by 1 fan.",
  ]
}

test "a rest with no end outlasts clearing, a reload and a backup, and Resume ends it" {
  set_time_limit(3m)
  first = open_with(mixed_goals())
  before = blossoms(first)
  send_rest_for_run(first, "Plan it", "2027-04-05", last: "2027-04-11")
  send_rest_for_run(first, "Plan it", "2027-03-01")
  send_rest_for_run(first, "Clear rest", "2027-03-02", last: "2027-03-03")
  expect first.is_visible(
    "Dated rest is cleared for 1 habit. Only Resume or Back on… ends a rest with no end."
  )
  first.reload()
  choose(first, "Back up or restore…")
  for label in ["Download a backup", "Close"] { first.click(label) }
  phone = open_tab("/", browser: "phone")
  restore(phone, first.downloads()[0].body)
  phone.click("Replace")
  expect saved(phone) == saved(first)
  for each_tab in [first, phone] {
    expect names(each_tab) == "Stretch, Call home, Run" and blossoms(each_tab) == before
    expect endless_rests(each_tab) == ["Resting from Mar 1 until you resume"]
  }

  phone.close()
  tab = days_later(first, 17)
  tab.press_in("Resume Run", "enter")
  expect names(tab) == "Run, Stretch, Call home" and endless_rests(tab).is_empty()
  expect tab.is_focused(css("#card-1"))
  expect tab.texts(css("#card-1 p span")) == ["0 of 1 this week", "Eased from 3 by 3 rest days"]
  tab.click("Run")
  expect figures(tab) == "0 0 0 0"
  expect rest_days(tab) == "1 2 3 4 5 6 7 8 9 10 11 12 13 14 15 16 17"
  expect story(tab, 1) == "Week of Mar 1, 2027: 0 of 3. Planned rest, so no frost."
  tab.click("Later month")
  expect rest_days(tab) == "5 6 7 8 9 10 11"
}

test "the calendar can't change a rest with no end, and resuming before it begins cancels it" {
  tab = open_with(mixed_goals())
  tab.resize(320, 640)
  send_rest_for_run(tab, "Plan it", "2027-03-26")
  expect not tab.overflows_horizontally(css("html, .habit"))
  for label in ["Run", "Rest days", "Rest on Mar 25, 2027"] { tab.click(label) }
  expect rest_days(tab) == "25 26 27 28 29 30 31 1 2 3 4"
  expect tab.is_disabled("Rest on Mar 26, 2027") and tab.is_disabled("Rest in the week of Mar 29")
  tab.click("Resume Run")
  expect rest_days(tab) == "25"
}
