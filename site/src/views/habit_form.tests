import test_tabs { css, open_tab, role }
import ../rules/fixtures { kept, on, run_stretch_read, week_old_run }
import ../steps {
  advice, choose, figures, names, open_on_march_18, open_weathered_run, open_with, plant_named,
  progress, save_unheard, saved, saved_text,
}

with test_tabs

test "the first habit that's planted takes the sample's place, and is saved" {
  tab = open_tab("/")
  expect tab.is_visible("This is a sample orchard")
  tab.click("Plant a habit")
  tab.type("Name", "  Morning run ")
  tab.click("Twice a week")
  tab.click("Plant it")
  tab.reload()
  expect not tab.is_visible("This is a sample orchard")
  expect names(tab) == "Morning run"
  expect progress(tab) == ["0 of 2 this week"]
}

test "a habit can begin in the past, with the color that was chosen" {
  tab = open_with([])
  tab.click("Plant a habit")
  tab.type("Name", "Swim")
  tab.click("lilac")
  tab.type(css("[type=date]"), "2027-02-15")
  tab.press_in("Name", "enter")
  expect (saved(tab) else "").contains(`"variety":"lilac"`)
  tab.click("Swim")
  expect tab.is_visible("3 times a week. Planted on Feb 15, 2027.")
  expect figures(tab) == "0 0 0 2"
}

test "each mistake gets its own advice, and plants nothing" {
  set_time_limit(2m)
  tab = open_with([kept("2027-03-01", 1, "")])
  tab.click("Plant a habit")
  for (name, start, reason) in [
    (" ", "2027-03-01", "Give the habit a name."),
    ("\u{200b}", "2027-03-01", "Give the habit a name."),
    ("RUN", "2027-03-01", "Another tree has that name."),
    ("Run, and run, and run, and run, and run on", "2027-03-01", "Keep the name to 40 characters."),
    ("Swim", "2027-03-02", "Choose a first day in the last ten years, up to today."),
    ("Swim", "0027-03-01", "Choose a first day in the last ten years, up to today."),
    ("Swim", "", "Choose a first day in the last ten years, up to today."),
  ] {
    tab.type("Name", name)
    tab.type(css("[type=date]"), start)
    tab.click("Plant it")
    expect advice(tab) == [reason]
  }

  tab.click("Cancel")
  expect names(tab) == "Run"
}

test "saving the form changes just the fields that were edited, whatever else has been saved" {
  set_time_limit(2m)
  edited = each("nothing", "name", "color", "goal")
  tab = open_with([week_old_run("x")])
  tab.click("Run")
  tab.click("Change")

  // Meanwhile, another tab changes everything about the tree.
  var habit = kept("2027-02-22", 2, "xx", name: "Sprint")
  habit.variety = :coral
  habit.set_goal(5, on("2027-03-01"))
  save_unheard(tab, [habit])

  match edited {
    "name" => {
      tab.type("Name", "Jog")
      habit.name = "Jog"
    }
    "color" => {
      tab.click("lilac")
      habit.variety = :lilac
    }
    "goal" => {
      tab.click("Every day")
      habit.set_goal(7, on("2027-03-01"))
    }
    else => {}
  }

  tab.click("Save")
  expect saved(tab) == saved_text([habit])
}

test "whatever the trees are called, only a name that's edited can be refused or changed" {
  set_time_limit(2m)
  name = each("Run", "RUN", " Run ", " Swim ")
  other = kept("2027-02-22", 2, "", name: "Run", id: 2)
  var habit = kept("2027-02-22", 2, "x", name: name)
  tab = open_with([habit, other])
  for target in [css("#open-1"), "Change", "lilac", "Every day", "Save"] { tab.click(target) }
  habit.variety = :lilac
  habit.set_goal(7, on("2027-03-01"))
  expect saved(tab) == saved_text([habit, other])

  tab.click("Change")
  tab.type("Name", "run")
  tab.click("blush")
  tab.click("Save")
  expect advice(tab) == ["Another tree has that name."]
  expect saved(tab) == saved_text([habit, other])
}

test "a form that's left half filled starts afresh" {
  tab = open_tab("/")
  tab.click("Plant a habit")
  tab.type("Name", "Swim")
  tab.press("escape")
  expect tab.count(role(:dialog)) == 0
  tab.click("Plant a habit")
  expect tab.value("Name") == ""
}

test "a higher goal counts from this week, and brings no frost to the past" {
  tab = open_weathered_run()
  tab.click("Change")
  tab.type("Name", "Jog")
  tab.click("Every day")
  tab.click("Save")
  expect names(tab) == "Jog" and figures(tab) == "11 3 1 1"
  expect progress(tab) == ["0 of 7 this week"]
  expect tab.is_visible("Every day. Planted on Jan 20, 2027.")
}

test "a new name leaves the goal and the color alone, and a goal can go back to what it was" {
  var habit = kept("2027-02-01", 3, "")
  habit.variety = :lilac
  habit.set_goal(5, on("2027-02-15"))
  tab = open_with([habit])
  tab.click("Run")
  tab.click("Change")
  tab.type("Name", "Jog")
  tab.click("Save")
  habit.name = "Jog"
  expect saved(tab) == saved_text([habit])
  tab.click("Change")
  tab.click("3 times a week")
  tab.click("Save")
  expect progress(tab) == ["0 of 3 this week"]
}

test "a new name keeps the goal that another tab set while the form was open" {
  tab = open_weathered_run()
  tab.click("Change")
  other = open_tab("/")
  for label in ["Run", "Change", "Every day", "Save"] { other.click(label) }
  tab.type("Name", "Jog")
  tab.click("Save")
  expect tab.texts(css(".habit h3, .progress")) == ["Jog", "0 of 7 this week"]
}

test "a first day can be ten years back, and no further" {
  set_time_limit(2m)
  tab = open_on_march_18(run_stretch_read())
  tab.click("Plant a habit")
  tab.type("Name", "Swim")
  tab.type(css("[type=date]"), "2017-03-16")
  tab.click("Plant it")
  expect advice(tab) == ["Choose a first day in the last ten years, up to today."]
  tab.type(css("[type=date]"), "2017-03-17")
  for label in ["Plant it", "Swim"] { tab.click(label) }
  expect figures(tab) == "0 0 0 521"
}

test "planting while visiting the sample goes by one's own names, and ends the visit" {
  set_time_limit(2m)
  tab = open_on_march_18(run_stretch_read())
  choose(tab, "Visit the sample orchard")
  tab.click("Shake")
  plant_named(tab, "run")
  expect advice(tab) == ["Another tree has that name."]
  tab.type("Name", "Morning run")
  tab.click("Plant it")
  expect names(tab) == "Run, Stretch, Read, Morning run"
  expect tab.is_visible("Shake") and not tab.is_visible("Gather")
}
