import test_tabs { BrowserTab, css, open_tab, role, wait }
import ../rules/fixtures {
  daily_stretch, kept, mixed_goals, run, run_stretch_read, stretch, with_endless_rest,
}
import ../steps {
  advice, blossoms, days_later, enter_rest, figures, open_on_march_18, open_with, progress,
  rest_days, rest_with_no_end, save_elsewhere, save_unheard, saved, saved_text, send_rest_for_run,
  story,
}

with test_tabs

// The trip is from Thursday, March 4 to Tuesday, March 9.
fn open_with_trip() -> BrowserTab {
  tab = open_with(mixed_goals())
  enter_rest(tab, "2027-03-04", "2027-03-09")
  tab.click("Plan it")
  tab
}

fn chosen(tab: BrowserTab) -> List<Text> { tab.texts(css("fieldset label:has(:checked)")) }

test "a trip eases each habit's goal in both of its weeks, and in no other" {
  var tab = open_with_trip()
  expect tab.is_visible("Rest is planned for 3 habits.")
  expect progress(tab) == ["0 of 1 this week", "0 of 3 this week", "Resting this week"]
  expect tab.texts(css(".eased")) == ["Eased from 3 by 4 rest days", "Eased from 7 by 4 rest days"]
  tab = days_later(tab, 7)
  expect progress(tab) == ["0 of 2 this week", "0 of 5 this week", "Resting this week"]
  tab = days_later(tab, 7)
  expect progress(tab) == ["0 of 3 this week", "0 of 7 this week", "0 of 1 this week"]
  tab.click("Call home")
  expect figures(tab) == "0 0 0 0"
  expect story(tab, 2) == "Week of Mar 8, 2027: 0 of 1. Planned rest, so no frost."
}

test "an eased week is met or missed by its eased goal" {
  tab = days_later(open_with_trip(), 14)
  for label in ["Run", "Run, Mar 2, 2027", "Run, Mar 10, 2027"] { tab.click(label) }
  expect [1, 2].map(row => story(tab, row)) == [
    "Week of Mar 1, 2027: 1 of 1. Goal met. Eased from 3 by 4 rest days.",
    "Week of Mar 8, 2027: 1 of 2. Frost, with no fan to keep it off. Eased from 3 by 2 rest days.",
  ]
}

test "a fan takes beating the full goal, and a check mark on a rest day counts toward it" {
  var tab = days_later(open_with_trip(), 4)
  for day in 1..=3 { tab.click("Run, Mar {day}, 2027") }
  expect progress(tab)[0] == "3 of 1, goal met" and tab.count(css(".fans")) == 0
  tab.click("Run, today")
  expect blossoms(tab).contains("Run has 4 blossoms.")
  expect tab.texts(css(".fans")) == ["1 fan ready for one lean week"]
  tab = days_later(tab, 10)
  tab.click("Run")
  expect story(tab, 2)
    == "Week of Mar 8, 2027: 0 of 2. Sheltered by 1 fan. Eased from 3 by 2 rest days."
}

test "days that are planned twice count once, and can be cleared for just the open tree" {
  set_time_limit(2m)
  tab = open_with_trip()
  tab.click("Run")
  var saves = List<Text>()
  for (first, button) in [("2027-03-08", "Plan it"), ("2027-03-10", "Clear rest")] {
    enter_rest(tab, first, "2027-03-11")
    expect chosen(tab) == ["Run"]
    tab.click(button)
    saves.push(saved(tab) else "")
  }

  for label in ["Change", "5 times a week", "Save"] { tab.click(label) }
  expect progress(tab) == ["0 of 2 this week"] and rest_days(tab) == "4 5 6 7 8 9"
  saves.push(saved(tab) else "")

  // Each of those three saves is opened in the week of March 8.
  later = days_later(tab, 7)
  for i, goal in [1, 2, 3] {
    save_elsewhere(later, saves[i])
    expect progress(later) == ["0 of {goal} this week", "0 of 5 this week", "Resting this week"]
  }
}

const week_is_over = "A week that's over can't be changed. Start on Mar 8, 2027 or later."
const too_far_ahead = "Rest can be planned 365 days ahead, up to Mar 7, 2028."

test "each mistake is refused whole, with its reason, whether it plans or clears" {
  set_time_limit(3m)
  tab = days_later(open_with_trip(), 7)
  before = saved(tab)
  tab.click("Plan rest")
  for (first, last, reason) in [
    ("2027-03-07", "2027-03-09", week_is_over),
    ("1927-03-08", "2027-03-09", week_is_over),
    // The field takes a year before 1000 for one that's half typed.
    ("0027-03-08", "2027-03-09", "Choose a first day."),
    ("2027-03-12", "2027-03-11", "The last day is before the first."),
    ("2027-03-08", "2028-03-08", too_far_ahead),
    ("2027-03-08", "9999-03-08", too_far_ahead),
    ("", "2027-03-09", "Choose a first day."),
    ("2027-03-08", "", "Choose a last day, or No end."),
  ] {
    for button in ["Plan it", "Clear rest"] {
      tab.type("First day", first)
      tab.type("Last day", last)
      tab.click(button)
      expect advice(tab) == [reason]
    }
  }

  tab.type("Last day", "2028-03-07")
  for name in chosen(tab) { tab.click(role(:checkbox, name)) }
  tab.click("Plan it")
  expect advice(tab) == ["Choose at least one habit."]
  expect saved(tab) == before
  for target in [role(:checkbox, "Stretch"), "Plan it"] { tab.click(target) }
  expect progress(tab) == ["0 of 2 this week", "Resting this week", "Resting this week"]
}

test "a form that was filled in on Sunday can't change Sunday on Monday" {
  set_time_limit(2m)
  tab = days_later(open_with_trip(), 6)
  before = saved(tab)
  enter_rest(tab, "2027-03-07", "2027-03-10")
  tab.hide()
  wait(15h)
  tab.show()
  for button in ["Plan it", "Clear rest"] {
    tab.click(button)
    expect advice(tab) == [week_is_over] and saved(tab) == before
  }
}

// It's Thursday, March 18, and Run rests from that day with no end.
fn open_resting_from(from: Str) -> BrowserTab {
  open_on_march_18([with_endless_rest(run(), from), stretch()])
}

fn names_and_rests(tab: BrowserTab) -> List<Text> {
  tab.texts(css(".habit :is(h3, .endless-rest span)"))
}

fn since(date: Str) -> Text { "Resting from {date} until you resume" }

fn second_endless_rest(name: Str) -> Text {
  "{name} already has a rest with no end. End that rest first, or leave the habit out."
}

test "a second rest with no end is refused whole if either is still to come, and names its habit" {
  set_time_limit(3m)
  tab = open_resting_from("2027-03-10")
  var before = saved(tab)
  rest_with_no_end(tab, "2027-06-01")
  expect advice(tab) == [second_endless_rest("Run")]
  expect saved(tab) == before
  for target in [role(:checkbox, "Run"), "Plan it"] { tab.click(target) }
  expect names_and_rests(tab) == ["Stretch", since("Jun 1"), "Run", since("Mar 10")]

  before = saved(tab)
  tab.click("Stretch")
  rest_with_no_end(tab, "2027-06-01")
  expect tab.count(css("form")) == 0 and saved(tab) == before
  rest_with_no_end(tab, "2027-03-18")
  expect advice(tab) == [second_endless_rest("Stretch")]
  expect saved(tab) == before
}

test "dated rest can be planned under a rest with no end, and outlasts it" {
  set_time_limit(2m)
  tab = open_resting_from("2027-03-10")
  tab.click("Run")
  enter_rest(tab, "2027-06-01", "2027-06-07")
  for label in ["Plan it", "Resume Run"] { tab.click(label) }
  for _ in 0..3 { tab.click("Later month") }
  expect rest_days(tab) == "1 2 3 4 5 6 7"
}

test "of two rests with no end that have both begun, the earlier start stands" {
  set_time_limit(2m)
  tab = open_resting_from("2027-03-17")
  rest_with_no_end(tab, "2027-03-19")
  expect advice(tab) == [second_endless_rest("Run")]
  tab.type("First day", "2027-03-18")
  tab.click("Plan it")
  expect names_and_rests(tab) == ["Run", since("Mar 17"), "Stretch", since("Mar 18")]
  rest_with_no_end(tab, "2027-03-15")
  expect names_and_rests(tab) == ["Run", since("Mar 15"), "Stretch", since("Mar 15")]
}

test "the refusal goes by what's saved and the date when it's sent, and names every such habit" {
  set_time_limit(2m)
  tab = open_with([run(), stretch()])
  enter_rest(tab, "2027-03-02", "")
  tab.click("No end")
  resting = saved_text([run(), stretch()].map(habit => with_endless_rest(habit, "2027-03-01")))
  save_elsewhere(tab, resting, is_heard: false)
  tab.click("Plan it")
  expect advice(tab) == [
    "Run and Stretch already have rests with no end. End those rests first, or leave the habits out.",
  ]

  tab.hide()
  wait(15h)
  tab.show()
  tab.click("Plan it")
  expect tab.count(css("form")) == 0 and saved(tab) == resting
}

test "a plan keeps what another tab has only just saved, and leaves a new tree unchosen" {
  tab = open_with(mixed_goals())
  enter_rest(tab, "2027-03-04", "2027-03-09")
  others = [kept("2027-03-01", 3, "x"), kept("2027-03-01", 2, "", name: "Swim", id: 4)]
  save_unheard(tab, others)
  tab.click("Plan it")
  expect progress(tab) == ["1 of 1, goal met", "0 of 2 this week"]
  expect tab.is_visible("Rest is planned for 1 habit.")
}

test "rest that's planned in the sample isn't saved" {
  tab = open_tab("/")
  enter_rest(tab, "2027-03-01", "2027-03-07")
  tab.click("Plan it")
  expect progress(tab) == List.filled(3, "Resting this week")
  expect saved(tab) is none
}

test "the form fits a small phone, and works by keyboard" {
  tab = open_with([kept("2027-03-01", 7, "", name: "W".repeat(40)), daily_stretch()])
  tab.resize(320, 640)
  tab.press_in("Plan rest", "enter")
  expect tab.is_focused("First day") and not tab.overflows_horizontally(css("html, dialog"))
  tab.press_in(role(:checkbox, "Stretch"), "space")
  tab.press("enter")
  expect progress(tab) == ["0 of 6 this week", "0 of 7 this week"] and tab.is_focused("Plan rest")
}

test "a refusal that names a habit fits a small phone" {
  name = "W".repeat(40)
  tab = open_with([with_endless_rest(kept("2027-03-01", 7, "", name: name), "2027-03-01")])
  tab.resize(320, 640)
  rest_with_no_end(tab, "2027-06-01")
  expect advice(tab) == [second_endless_rest(name)]
  expect not tab.overflows_horizontally(css("html, dialog, form .alert"))
}

test "clearing with No end takes all dated rest from that day on, for just the chosen habit" {
  set_time_limit(2m)
  tab = open_on_march_18(run_stretch_read())
  enter_rest(tab, "2027-03-19", "2027-03-30")
  for target in [role(:checkbox, "Read"), "Plan it"] { tab.click(target) }
  send_rest_for_run(tab, "Clear rest", "2027-03-24")
  expect tab.is_visible("Rest is cleared for 1 habit.")
  for (name, days) in [
    ("Run", "19 20 21 22 23"),
    ("Stretch", "19 20 21 22 23 24 25 26 27 28 29 30"),
  ] {
    tab.click(name)
    expect rest_days(tab) == days
    expect tab.texts(css(".habit p span")) == ["0 of 1 this week", "Eased from 3 by 3 rest days"]
    tab.click("Whole orchard")
  }
}
