import test_tabs { BrowserTab, css, wait }
import ../rules/fixtures { kept, week_old_read }
import ../steps { blossoms, open_with, saved }

with test_tabs

fn open_to_replay() -> BrowserTab {
  open_with([kept("2027-02-01", 2, "x.x.... x...... xx..... ......x"), week_old_read("xx")])
}

const in_full = "The orchard. Run has 6 blossoms. Read has 2 blossoms."

test "the slider shows the orchard as it stood on a day" {
  tab = open_to_replay()
  expect blossoms(tab) == in_full
  tab.type("Day shown", "-14")
  expect blossoms(tab) == "The orchard. Run has 4 blossoms."
  expect tab.texts(css(".when strong")) == ["February 2027"] and tab.is_visible("Feb 15, 2027")
  tab.click("Back to today")
  expect blossoms(tab) == in_full and tab.value("Day shown") == "0"
}

test "a replay starts at the first planting, can be paused, and ends on today" {
  tab = open_to_replay()
  before = saved(tab)
  tab.click("Replay")
  expect blossoms(tab) == "The orchard. Run has 1 blossom."
  wait(1s)
  tab.click("Pause")
  paused = tab.value("Day shown")
  expect -22 <= (paused.to_int() else 0) <= -18
  wait(1s)
  expect tab.value("Day shown") == paused
  tab.click("Go on")
  wait(3s)
  expect blossoms(tab) == in_full and tab.is_visible("Replay")
  expect saved(tab) == before
}

test "a check mark during a replay counts for the real today, and brings the picture back" {
  tab = open_to_replay()
  tab.click("Replay")
  tab.click("Run, today")
  wait(500ms)
  expect blossoms(tab) == "The orchard. Run has 7 blossoms. Read has 2 blossoms."
  expect tab.attribute("Run, Mar 1, 2027", "aria-pressed") == "true"
}

test "a tree that's opened before it was planted is shown on its first day" {
  tab = open_to_replay()
  tab.type("Day shown", "-20")
  tab.click("Read")
  expect tab.is_visible("Feb 22, 2027") and tab.value("Day shown") == "-7"
}

test "there's nothing to replay on the first day" {
  expect open_with([kept("2027-03-01", 1, "x")]).is_disabled("Replay")
}
