import test_tabs { css, role }
import ../rules/fixtures { kept }
import ../steps { open_on_march_18, open_with, progress }

with test_tabs

test "a digit checks today, and pressing it again doesn't undo that" {
  tab = open_with([kept("2027-03-01", 2, ""), kept("2027-03-01", 3, "", name: "Read", id: 2)])
  tab.press("2")
  tab.press("2")
  expect progress(tab) == ["0 of 2 this week", "1 of 3 this week"]
}

test "in a close-up, a digit can't check a habit that's out of sight, and Escape goes back" {
  tab = open_with([kept("2027-03-01", 2, ""), kept("2027-03-01", 3, "", name: "Read", id: 2)])
  tab.click("Read")
  tab.press("1")
  tab.press("escape")
  expect progress(tab) == ["0 of 2 this week", "0 of 3 this week"]
  expect tab.is_focused("Read")
}

test "letters run their commands, but not in a form or a menu" {
  tab = open_with([kept("2027-02-01", 2, "x")])
  tab.press("p")
  expect tab.value("Name") == ""
  tab.type("Name", "1 rs")
  tab.click("Cancel")
  tab.click("More")
  tab.press("s")
  tab.press("escape")
  expect tab.is_visible("Shake") and progress(tab) == ["0 of 2 this week"]
  tab.press("s")
  tab.press("r")
  expect tab.is_visible("Gather") and tab.is_visible("Pause")
  tab.press("?")
  expect tab.has_text(role(:dialog), "Check today for Run")
}

test "only the first nine habits have a digit" {
  tab = open_on_march_18(
    List.filled_by(10, i => kept("2027-03-01", 3, "", name: "Habit {i + 1}", id: i))
  )
  for key in ["9", "0"] { tab.press(key) }
  expect tab.texts(css(".habit:has(.today[aria-pressed=true]) h3")) == ["Habit 9"]
  tab.press("?")
  for n in 1..=10 {
    expect tab.has_text(role(:dialog), "Check today for Habit {n}") == (n <= 9)
  }
}
