import test_tabs { role }
import ../rules/fixtures { resting_run_stretch_read }
import ../steps { advice, open_on_march_18, plant_named }

with test_tabs

test "each form's reason goes as soon as any field is edited, or the form is closed" {
  set_time_limit(2m)
  tab = open_on_march_18(resting_run_stretch_read())
  plant_named(tab, "run")
  expect advice(tab) == ["Another tree has that name."]
  tab.type("Name", "runs")
  expect advice(tab).is_empty()

  for label in ["Cancel", "Back on… for Run"] { tab.click(label) }
  tab.type("First day back", "")
  tab.click("Save")
  expect advice(tab) == ["Choose your first day back."]
  tab.type("First day back", "2027-03-20")
  expect advice(tab).is_empty()

  for label in ["Cancel", "Plan rest"] { tab.click(label) }
  tab.type("First day", "2027-03-25")
  tab.click("Plan it")
  expect advice(tab) == ["The last day is before the first."]
  tab.click(role(:checkbox, "Stretch"))
  expect advice(tab).is_empty()
  tab.click("Plan it")
  expect advice(tab) == ["The last day is before the first."]
  for label in ["Cancel", "Plan rest"] { tab.click(label) }
  expect advice(tab).is_empty()
  expect tab.value("First day") == "2027-03-18" and tab.value("Last day") == "2027-03-18"
}
