import test_tabs { BrowserTab, css, wait }
import ../rules/fixtures { kept }
import ../rules/piles { resting_place, spacing }
import ../steps { frame_of, open_with }

with test_tabs

fn open_to_shake() -> BrowserTab {
  run = kept("2027-02-01", 2, "x.x.... x...... xx..... ......x")
  open_with([run, kept("2027-02-24", 1, "x.x", name: "Read", id: 2)])
}

fn counts(tab: BrowserTab) -> Text { tab.texts(css(".piles strong")).join(" ") }

// For each weekday, whether there's pink where its first petal would lie.
fn painted_piles(tab: BrowserTab) -> Text {
  frame = frame_of(tab)
  [0, 1, 2, 3, 4, 5, 6]
    .map(weekday => {
      at = resting_place(weekday, 0, spacing(3, frame), frame)
      color = tab.color_at(css("#orchard"), at.x, at.y)
      if color.r > color.g + 30 { "x" } else { "." }
    })
    .join("")
}

test "a shake drops the petals into piles by weekday, and they can be gathered up again" {
  tab = open_to_shake()
  tab.click("Shake")
  wait(4s)
  expect tab.texts(css(".piles li"))
    == ["Mon 3", "Tue 1", "Wed 2", "Thu 0", "Fri 1", "Sat 0", "Sun 1"]
  expect tab.texts(css(".largest")) == ["Mon 3"]
  expect painted_piles(tab) == "xxx.x.x"
  tab.click("Gather")
  wait(2s)
  expect painted_piles(tab) == "......." and counts(tab) == ""
}

test "the piles follow the tree in view, the day shown and new check marks" {
  tab = open_to_shake()
  tab.click("Shake")
  tab.type("Day shown", "-20")
  expect counts(tab) == "2 0 1 0 0 0 0"
  tab.click("Read, today")
  expect counts(tab) == "4 1 2 0 1 0 1"
  tab.click("Read")
  expect counts(tab) == "1 0 1 0 1 0 0"
}

test "gathering partway through the fall and shaking again loses no petal" {
  tab = open_to_shake()
  for button in ["Shake", "Gather", "Shake"] {
    tab.click(button)
    wait(700ms)
  }

  wait(3s)
  expect painted_piles(tab) == "xxx.x.x"
}

test "dragging to and fro shakes the trees, and doesn't open one" {
  tab = open_to_shake()
  tab.point_at(css("#orchard"), 220.0, 500.0)
  tab.pointer_down()
  for x in [320.0, 220.0, 320.0, 220.0] { tab.point_at(css("#orchard"), x, 500.0) }
  tab.pointer_up()
  expect counts(tab) == "3 1 2 0 1 0 1"
}

test "short drags that are interrupted don't add up to a shake" {
  tab = open_to_shake()
  for _ in 0..2 {
    tab.finger_down(css("#orchard"), 200.0, 300.0)
    tab.finger_move(css("#orchard"), 400.0, 300.0)
    tab.cancel_touch()
  }

  expect tab.is_visible("Shake") and counts(tab) == ""
}
