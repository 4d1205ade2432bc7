import test_tabs { becomes_true }
import ../rules/fixtures { kept, run_stretch_read }
import ../steps { choose, names, open_on_march_18, open_with, saved }

with test_tabs

test "a visit to the sample leaves one's own orchard alone" {
  tab = open_with([kept("2027-03-01", 2, "")])
  before = saved(tab)
  choose(tab, "Visit the sample orchard")
  tab.click("Morning run, today")
  tab.click("Back to my orchard")
  expect names(tab) == "Run" and saved(tab) == before
}

test "the picture can be saved as a PNG" {
  tab = open_with([kept("2027-03-01", 2, "x")])
  choose(tab, "Save as a picture")
  expect becomes_true(5s, () => tab.downloads().size == 1)
  expect tab.downloads()[0].name == "orchard-2027-03-01.png"
  expect tab.downloads()[0].body[1..].starts_with("PNG")
}

test "a picture of the past is named for the day shown" {
  tab = open_on_march_18(run_stretch_read()[1..])
  tab.type("Day shown", "-10")
  choose(tab, "Save as a picture")
  expect becomes_true(5s, () => tab.downloads().size == 1)
  expect tab.downloads()[0].name == "orchard-2027-03-08.png"
}
