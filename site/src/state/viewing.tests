import test_tabs { BrowserTab, css }
import ../rules/fixtures { numbered }
import ../rules/geometry { Point }
import ../steps { click_at, names, open_with, plot_of }

with test_tabs

// The browser scrolls by whole pixels, so an edge can be a part of one out.
fn is_on_screen(tab: BrowserTab, target: Str, screen_height: Int) -> Bool {
  box = tab.bounding_box(target)
  box.y > -1.0 and box.y + box.height < F64(screen_height) + 1.0
}

test "on a phone, opening the last tree shows its picture, and going back shows its card" {
  tab = open_with(numbered(8))
  tab.resize(390, 800)
  tab.scroll_by(css(".masthead"), 0.0, 1100.0)
  expect not is_on_screen(tab, css("#orchard"), 800)
  tab.click("Habit 7")
  expect is_on_screen(tab, css("#orchard"), 800)
  tab.click("Whole orchard")
  expect is_on_screen(tab, css(".habit:last-child"), 800)
}

test "on any screen, a tree opens in view, and going back puts the list just where it was" {
  set_time_limit(3m)
  (width, height) = each((390, 800), (320, 568), (800, 360), (1280, 500), (1280, 800))
  tab = open_with(numbered(8))
  tab.set_reduced_motion(true)
  tab.resize(width, height)
  for place in [0, 4, 7] {
    tab.focus("Habit {place}")
    cards = tab.bounding_boxes(css(".habit"))
    tab.press("enter")
    expect is_on_screen(tab, css("#orchard"), height) and is_on_screen(tab, "Whole orchard", height)
    tab.scroll_by("Whole orchard", 0.0, 40.0)
    if place == 4 { tab.press("escape") } else { tab.click("Whole orchard") }
    expect tab.bounding_boxes(css(".habit")) == cards and tab.is_focused("Habit {place}")
  }
}

test "going back from a tree that was opened in the picture stays with the picture" {
  tab = open_with(numbered(8))
  tab.resize(390, 800)
  before = tab.bounding_box(css("#orchard"))
  click_at(tab, plot_of(tab, numbered(8), 6).place(Point { y: -60.0 }))
  expect names(tab) == "Habit 6"
  tab.click("Whole orchard")
  expect tab.bounding_box(css("#orchard")) == before
}
