import test_tabs { role }
import ../rules/fixtures { kept }
import ../steps { open_with, progress }

with test_tabs

test "a digit checks today, and pressing it again doesn't undo that" {
  tab = open_with([kept("2027-03-01", 2, ""), kept("2027-03-01", 3, "", name: "Read", id: 2)])
  tab.press("2")
  tab.press("2")
  expect progress(tab) == ["0 of 2 this week", "1 of 3 this week"]
}

test "in a close-up, a digit can't check a habit that's out of sight, and Escape goes back" {
  tab = open_with([kept("2027-03-01", 2, ""), kept("2027-03-01", 3, "", name: "Read", id: 2)])
  tab.click("Read")
  tab.press("1")
  tab.press("escape")
  expect progress(tab) == ["0 of 2 this week", "0 of 3 this week"]
  expect tab.is_focused("Read")
}

test "letters run their commands, but not in a form or a menu" {
  tab = open_with([kept("2027-02-01", 2, "x")])
  tab.press("p")
  expect tab.value("Name") == ""
  tab.type("Name", "1 rs")
  tab.click("Cancel")
  tab.click("More")
  tab.press("s")
  tab.press("escape")
  expect tab.is_visible("Shake") and progress(tab) == ["0 of 2 this week"]
  tab.press("s")
  tab.press("r")
  expect tab.is_visible("Gather") and tab.is_visible("Pause")
  tab.press("?")
  expect tab.has_text(role(:dialog), "Check today for Run")
}
