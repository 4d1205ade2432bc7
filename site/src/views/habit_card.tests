import test_tabs { css, open_blank_tab, open_tab, wait }
import ../rules/fixtures { kept }
import ../steps { open_with, visit_with }

with test_tabs

test "today's check mark is counted and saved, and a second press takes it back" {
  tab = open_with([
    kept("2027-02-22", 2, "x.x.x.."),
    kept("2027-02-22", 1, "", name: "Read", id: 2),
  ])
  expect tab.texts(css(".habit p")) == ["0 of 2 this week 1 fan ready", "0 of 1 this week"]
  tab.click("Read, today")
  tab.reload()
  expect tab.texts(css(".progress")) == ["0 of 2 this week", "1 of 1, goal met"]
  expect tab.attribute("Read, Mar 1, 2027", "aria-pressed") == "true"
  tab.click("Read, today")
  expect tab.texts(css(".progress")) == ["0 of 2 this week", "0 of 1 this week"]
}

test "a page that's left open moves on at midnight, and an extra check mark earns a fan" {
  set_time_limit(2m)
  tab = open_with([kept("2027-03-01", 1, "")])
  tab.click("Run, today")
  expect tab.is_disabled("Run, Mar 2, 2027")
  tab.hide()
  wait(15h)
  tab.show()
  expect tab.is_visible("Tuesday, March 2, 2027") and tab.value("Day shown") == "0"
  expect tab.texts(css(".day[aria-pressed=true]")) == ["Mon"]
  tab.click("Run, today")
  expect tab.texts(css(".habit p")) == ["2 of 1, and a fan earned 1 fan ready"]
}

test "a page that stays in view brings frost at Sunday's midnight, and not before" {
  set_time_limit(2m)

  // In Honolulu, a test starts at 23:00 on Sunday. With less motion, there are no frames to wait
  // on.
  tab = open_blank_tab()
  tab.set_time_zone("Pacific/Honolulu")
  tab.set_reduced_motion(true)
  visit_with(tab, [kept("2027-02-22", 2, "x")])
  tab.click("Run")
  wait(59m)
  expect tab.texts(css(".figures dd")) == ["1", "0", "0", "0"]
  expect tab.is_enabled("Rest in the week of Feb 22")
  wait(1m)
  expect tab.texts(css(".figures dd")) == ["1", "0", "0", "1"]
  expect not tab.is_visible("Rest in the week of Feb 22")
}

test "two tabs keep each other's check marks" {
  first = open_with([kept("2027-03-01", 1, ""), kept("2027-03-01", 2, "", name: "Read", id: 2)])
  second = open_tab("/")
  first.click("Run, today")
  second.click("Read, today")
  for tab in [first, second] {
    expect tab.texts(css(".progress")) == ["1 of 1, goal met", "1 of 2 this week"]
  }
}

test "the sample can be checked, and isn't saved" {
  tab = open_tab("/")
  tab.click("Morning run, today")
  expect tab.texts(css(".progress"))[1] == "1 of 4 this week"
  expect tab.stored(:unsent, "orchard") is none
}
