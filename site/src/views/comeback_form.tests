import test_tabs { BrowserTab, css, open_tab, wait }
import ../rules/fixtures { daily_stretch, kept, on, run, span, with_endless_rest }
import ../rules/habit { Habit }
import ../rules/sample
import ../steps {
  advice, blossoms, days_later, dig_up, endless_rests, open_on_march_18, open_with, progress,
  rest_days, rest_with_no_end, save_elsewhere, saved, saved_text, story,
}

with test_tabs

// It's Thursday, March 18, and Run has rested from March 1 with no end.
fn open_resting() -> BrowserTab {
  open_on_march_18([with_endless_rest(run(), "2027-03-01"), daily_stretch()])
}

fn enter_day(tab: BrowserTab, name: Str, day: Str) {
  tab.click("Back on… for {name}")
  tab.type("First day back", day)
}

fn come_back(tab: BrowserTab, name: Str, day: Str) {
  enter_day(tab, name, day)
  tab.click("Save")
}

// Each card's name, how its week is going and any rest with no end.
fn cards(tab: BrowserTab) -> List<Text> {
  tab.texts(css(".habit :is(h3, .progress, .eased, .endless-rest span)"))
}

test "a habit that was back on Monday has its whole goal, and can get frost" {
  var tab = open_resting()
  come_back(tab, "Run", "2027-03-15")
  expect cards(tab) == ["Run", "0 of 3 this week", "Stretch", "0 of 7 this week"]
  expect not tab.is_visible("Resume Run")
  tab = days_later(tab, 4)
  tab.click("Run")
  expect story(tab, 2) == "Week of Mar 8, 2027: 0 of 3. Planned rest, so no frost."
  expect story(tab, 3) == "Week of Mar 15, 2027: 0 of 3. Frost, with no fan to keep it off."
}

test "check marks stay, and count toward the goal that's left, on a tree's page too" {
  tab = open_resting()
  for label in ["Run, Mar 16, 2027", "Run, today", "Run"] { tab.click(label) }
  come_back(tab, "Run", "2027-03-16")
  expect cards(tab) == ["Run", "2 of 2, goal met", "Eased from 3 by 1 rest day"]
  expect blossoms(tab).contains("Run has 2 blossoms.")
}

test "the days until a later day become dated rest, which can be cleared" {
  var tab = open_resting()
  come_back(tab, "Run", "2027-03-24")
  expect tab.is_visible("Run's first day back is Mar 24, 2027.")
  expect cards(tab) == ["Run", "Resting this week", "Stretch", "0 of 7 this week"]
  tab = days_later(tab, 4)
  tab.click("Run")
  expect cards(tab) == ["Run", "0 of 2 this week", "Eased from 3 by 2 rest days"]
  for label in ["Rest days", "Rest on Mar 23, 2027"] { tab.click(label) }
  expect cards(tab) == ["Run", "0 of 2 this week", "Eased from 3 by 1 rest day"]
}

test "dated rest stays, and so does another habit's rest with no end" {
  var planned = with_endless_rest(daily_stretch(), "2027-03-01")
  planned.set_rest(span("2027-03-19", "2027-03-21"), true, planned.planted)
  tab = open_on_march_18([with_endless_rest(run(), "2027-03-01"), planned])
  come_back(tab, "Stretch", "2027-03-17")
  expect cards(tab)[..3] == ["Stretch", "0 of 2 this week", "Eased from 7 by 5 rest days"]
  expect cards(tab)[3..] == ["Run", "Resting this week", "Resting from Mar 1 until you resume"]
}

test "a day on or before the start cancels the rest, and a later one keeps the days between" {
  set_time_limit(2m)
  (day, kept_days, goal) = each(
    ("1927-03-05", "", 7),
    ("2027-03-05", "", 7),
    ("2027-03-10", "", 7),
    ("2027-03-12", "10 11", 5),
  )

  tab = open_with([run(), with_endless_rest(daily_stretch(), "2027-03-10")])
  come_back(tab, "Stretch", day)
  tab.click("Stretch")
  expect rest_days(tab) == kept_days and tab.count(css(".endless-rest")) == 0
  expect progress(days_later(tab, 7))[1] == "0 of {goal} this week"
}

test "the day starts at today, which saves just what Resume does" {
  set_time_limit(2m)
  tab = open_resting()
  before = saved(tab) else ""
  tab.click("Resume Run")
  resumed = saved(tab)
  save_elsewhere(tab, before)
  tab.click("Back on… for Run")
  expect tab.value("First day back") == "2027-03-18"
  tab.click("Save")
  expect saved(tab) == resumed and resumed != before
}

const week_is_over = "A week that's over can't be changed. Choose Mar 15, 2027 or later."
const too_far_ahead = "Choose a day at most 365 days ahead, up to Mar 17, 2028."

test "a day that's refused says why and changes nothing, and nor do Cancel and Escape" {
  set_time_limit(2m)
  tab = open_resting()
  before = saved(tab)
  tab.click("Back on… for Run")
  for (day, reason) in [
    ("", "Choose your first day back."),
    ("2028-03-18", too_far_ahead),
    ("9999-03-18", too_far_ahead),
    ("2027-03-14", week_is_over),
    ("2027-03-01", week_is_over),
    ("1927-03-18", week_is_over),
  ] {
    tab.type("First day back", day)
    tab.click("Save")
    expect advice(tab) == [reason] and saved(tab) == before
  }

  tab.type("First day back", "2027-03-24")
  tab.press("escape")
  enter_day(tab, "Run", "2027-03-24")
  tab.click("Cancel")
  expect saved(tab) == before and tab.is_visible("Resting from Mar 1 until you resume")
  come_back(tab, "Run", "2028-03-17")
  expect tab.is_visible("Run's first day back is Mar 17, 2028.")
}

test "a form that was filled in on Sunday can't change Sunday on Monday" {
  set_time_limit(2m)
  tab = days_later(open_with([with_endless_rest(run(), "2027-03-01")]), 13)
  before = saved(tab)
  tab.click("Back on… for Run")
  tab.hide()
  wait(15h)
  tab.show()
  tab.click("Save")
  expect advice(tab) == [week_is_over] and saved(tab) == before
}

const rest_has_ended = "Another tab has resumed or dug up this habit, so nothing was changed."

test "sending it once another tab has resumed changes nothing, even if there's a new rest" {
  set_time_limit(2m)
  new_start = each("2027-03-19", "2027-03-20")
  tab = open_resting()
  enter_day(tab, "Run", "2027-03-24")
  other = open_tab("/")
  other.click("Resume Run")
  tab.click("Save")
  expect advice(tab) == [rest_has_ended]
  tab.click("Cancel")
  for each_tab in [tab, other] {
    expect cards(each_tab)[..3] == ["Run", "0 of 1 this week", "Eased from 3 by 3 rest days"]
    each_tab.click("Run")
    expect rest_days(each_tab) == "1 2 3 4 5 6 7 8 9 10 11 12 13 14 15 16 17"
  }

  rest_with_no_end(other, "2027-03-20")
  enter_day(tab, "Run", "2027-03-24")
  other.click("Resume Run")
  rest_with_no_end(other, new_start)
  before = saved(other)
  tab.click("Save")
  expect advice(tab) == [rest_has_ended] and saved(tab) == before
}

test "sending it once another tab has dug up the tree changes nothing" {
  tab = open_with([with_endless_rest(run(), "2027-03-01"), daily_stretch()])
  tab.click("Run")
  enter_day(tab, "Run", "2027-03-24")
  other = open_tab("/")
  other.click("Run")
  dig_up(other)
  tab.click("Save")
  expect advice(tab) == [rest_has_ended] and saved(tab) == saved_text([daily_stretch()])
}

test "sending it changes nothing if the page hasn't yet heard that the rest has ended" {
  left = saved_text(each<List<Habit>>([], [run()], [with_endless_rest(run(), "2027-03-02")]))
  tab = open_with([with_endless_rest(run(), "2027-03-01")])
  enter_day(tab, "Run", "2027-03-24")
  save_elsewhere(tab, left, is_heard: false)
  tab.click("Save")
  expect advice(tab) == [rest_has_ended] and saved(tab) == left
}

const start_has_moved = "Another tab has changed when this rest starts, so nothing was changed."

test "sending it changes nothing if the rest starts earlier, whether or not the page has heard" {
  tab = open_on_march_18([with_endless_rest(run(), "2027-03-17"), daily_stretch()])
  enter_day(tab, "Run", "2027-03-24")
  replanned = saved_text([with_endless_rest(run(), "2027-03-15"), daily_stretch()])
  save_elsewhere(tab, replanned, is_heard: each(false, true))
  tab.click("Save")
  expect advice(tab) == [start_has_moved] and saved(tab) == replanned
  expect endless_rests(tab) == ["Resting from Mar 15 until you resume"]
}

test "it keeps another tab's check mark and new name" {
  tab = open_with([with_endless_rest(run(), "2027-03-02")])
  enter_day(tab, "Run", "2027-03-05")
  changed = with_endless_rest(kept("2027-03-01", 3, "x", name: "Jog"), "2027-03-02")
  save_elsewhere(tab, saved_text([changed]), is_heard: each(true, false))
  tab.click("Save")
  expect cards(tab) == ["Jog", "1 of 1, goal met", "Eased from 3 by 3 rest days"]
  expect tab.is_visible("Jog's first day back is Mar 5, 2027.")
}

test "the sample's form never reaches a tree of one's own" {
  twin = with_endless_rest(sample.orchard_until(on("2027-03-01")).habits[1], "2027-03-01")
  tab = open_tab("/")
  rest_with_no_end(tab, "2027-03-01")
  enter_day(tab, "Morning run", "2027-03-03")
  save_elsewhere(tab, saved_text([twin]))
  tab.click("Save")
  expect advice(tab) == [rest_has_ended] and saved(tab) == saved_text([twin])
}

test "a day that's given in the sample isn't saved" {
  tab = open_tab("/")
  rest_with_no_end(tab, "2027-03-01")
  come_back(tab, "Morning run", "2027-03-03")
  expect cards(tab)[..3] == ["Morning run", "0 of 2 this week", "Eased from 4 by 2 rest days"]
  expect saved(tab) is none
}

test "it fits a small phone, and works by keyboard" {
  name = "W".repeat(40)
  tab = open_with([
    with_endless_rest(kept("2026-11-17", 7, "", name: name), "2026-11-17"),
    daily_stretch(),
  ])
  tab.resize(320, 640)
  expect not tab.overflows_horizontally(css("html, .habit, .endless-rest"))
  tab.focus("Resume {name}")
  for key in ["tab", "enter"] { tab.press(key) }
  expect tab.is_focused("First day back") and not tab.overflows_horizontally(css("html, dialog"))
  tab.press("escape")
  expect tab.is_focused("Back on… for {name}")
  tab.press("enter")
  tab.type("First day back", "2027-03-03")
  tab.press("enter")
  expect cards(tab)[..2] == [name, "0 of 5 this week"] and tab.is_focused(css("#card-1"))
  expect tab.has_text(css("#toasts"), "first day back")
  expect not tab.overflows_horizontally(css("#toasts"))
}
