import test_tabs { BrowserTab, css, wait }
import ../rules/fixtures { numbered }
import ../steps { open_with }

with test_tabs

// The browser scrolls by whole pixels, so an edge can be a part of one out.
fn is_on_screen(tab: BrowserTab, target: Str, screen_height: Int) -> Bool {
  box = tab.bounding_box(target)
  box.y > -1.0 and box.y + box.height < F64(screen_height) + 1.0
}

test "on a phone, opening the last tree shows its picture, and going back shows its card" {
  tab = open_with(numbered(8))
  tab.resize(390, 800)
  tab.scroll_by(css(".masthead"), 0.0, 1100.0)
  expect not is_on_screen(tab, css("#orchard"), 800)
  tab.click("Habit 7")
  expect is_on_screen(tab, css("#orchard"), 800)
  tab.click("Whole orchard")
  expect is_on_screen(tab, css(".habit:last-child"), 800)
}
