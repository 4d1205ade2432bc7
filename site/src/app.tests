import test_tabs { css, open_blank_tab, open_tab, role, wait }
import ./rules/fixtures { kept }
import ./steps { blossoms, figures, open_with, progress }

with test_tabs

test "README.md's first habit goes as it's shown" {
  tab = open_tab("/")
  expect tab.is_visible("This is a sample orchard")
  tab.click("Plant a habit")
  tab.type("Name", "Walk")
  for target in [css(".choice", text: "2"), "Plant it"] { tab.click(target) }
  expect progress(tab) == ["0 of 2 this week"]
  tab.click(css("button", text: "Today"))
  expect progress(tab) == ["1 of 2 this week"]
  tab.reload()
  expect progress(tab) == ["1 of 2 this week"]
  expect blossoms(tab) == "The orchard. Walk has 1 blossom."
}

test "the orchard is painted under a blue sky" {
  tab = open_tab("/")
  sky = tab.color_at(css("#orchard"), 5.0, 2.0)
  expect sky.a == 255 and sky.b > sky.g and sky.g > sky.r
}

test "today is the keeper's own date, and not the date in UTC" {
  tab = open_blank_tab()
  tab.set_time_zone("Pacific/Honolulu")
  tab.visit("/")
  expect tab.is_visible("Sunday, February 28, 2027")
}

test "the list, a tree's page and its dialogs all fit a small phone" {
  tab = open_with([kept("2027-02-01", 2, "xxx", name: "W".repeat(40))])
  tab.resize(320, 640)
  expect not tab.overflows_horizontally(css("html, .panel"))
  tab.click("W".repeat(40))
  expect not tab.overflows_horizontally(css("html, .panel"))
  expect tab.texts(css(".legend li"))[1] == "A fan for each week that beats its goal."
  tab.click("Change")
  expect not tab.overflows_horizontally(role(:dialog))
  for label in ["Cancel", "Dig up"] { tab.click(label) }
  expect not tab.overflows_horizontally(css(".confirm"))
}

test "an orchard with no trees says what to do, and can still be shaken" {
  tab = open_with([])
  expect tab.has_text(css(".empty"), "Plant a habit")
  tab.click("Shake")
  wait(1s)
  expect tab.texts(css(".piles strong")).join("") == "0000000"
}

test "a tree from a clock that was ahead waits for its first day" {
  tab = open_with([kept("2027-03-02", 2, "xx", id: Int.max_value())])
  expect tab.is_disabled("Run, today") and tab.is_disabled("Replay")
  tab.click("Run")
  wait(1s)
  expect figures(tab) == "0 0 0 0"
}

test "a check mark that can't be saved is reported" {
  tab = open_with([kept("2027-03-01", 2, "")])
  tab.set_storage_full(true)
  tab.click("Run, today")
  expect tab.has_text(role(:alert), "save")
}

test "with less motion, the petals are in their piles at once" {
  tab = open_blank_tab()
  tab.set_reduced_motion(true)
  tab.visit("/")
  tab.click("Shake")
  box = tab.bounding_box(css("#orchard"))
  pile = tab.color_at(css("#orchard"), box.width / 2.0, box.height - 60.0)
  expect pile.r > pile.g
}

test "random use never breaks the page" {
  set_time_limit(3m)
  tab = open_with([kept("2027-01-20", 2, "x.... xxx.... xxxx... x......")])
  tab.set_frame_rate(2)
  tab.run_random_steps(60)
}
