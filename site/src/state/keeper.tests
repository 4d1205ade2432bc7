import test_tabs { BrowserTab }
import ../rules/fixtures { resting_run_stretch_read, week_old_run }
import ../steps {
  advice, blossoms, enter_rest, open_on_march_18, open_with, plant_named, rest_with_no_end,
}

with test_tabs

test "each new tree is planted after the others, which keep their history" {
  tab = open_with([week_old_run("x.x")])
  plant_named(tab, "Swim")
  plant_named(tab, "Cook")
  tab.reload()
  expect blossoms(tab)
    == "The orchard. Run has 2 blossoms. Swim has 0 blossoms. Cook has 0 blossoms."
}

fn day_shown(tab: BrowserTab) -> Text? { tab.attribute("Day shown", "aria-valuetext") }

test "the picture returns to today once a change is accepted, and not if it's refused" {
  set_time_limit(2m)
  tab = open_on_march_18(resting_run_stretch_read())
  tab.type("Day shown", "-10")
  rest_with_no_end(tab, "2027-06-01")
  expect advice(tab).size == 1 and day_shown(tab) == "Mar 8, 2027"

  for label in ["Cancel", "Back on… for Run"] { tab.click(label) }
  tab.type("First day back", "2028-03-18")
  tab.click("Save")
  expect advice(tab).size == 1 and day_shown(tab) == "Mar 8, 2027"
  tab.type("First day back", "2027-03-20")
  tab.click("Save")
  expect advice(tab).is_empty() and day_shown(tab) == "Mar 18, 2027"

  tab.type("Day shown", "-10")
  enter_rest(tab, "2027-06-01", "2027-06-07")
  expect day_shown(tab) == "Mar 8, 2027"
  tab.click("Plan it")
  expect advice(tab).is_empty() and day_shown(tab) == "Mar 18, 2027"
}
