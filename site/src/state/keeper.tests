import test_tabs { BrowserTab, css, open_blank_tab, open_tab }
import ../rules/fixtures { resting_run_stretch_read, week_old_read, week_old_run }
import ../steps {
  advice, blossoms, dig_up, enter_rest, open_on_march_18, open_with, plant_named, rest_with_no_end,
  save_elsewhere, save_unheard, saved, saved_text,
}

with test_tabs

test "each new tree is planted after the others, which keep their history" {
  tab = open_with([week_old_run("x.x")])
  plant_named(tab, "Swim")
  plant_named(tab, "Cook")
  tab.reload()
  expect blossoms(tab)
    == "The orchard. Run has 2 blossoms. Swim has 0 blossoms. Cook has 0 blossoms."
}

test "every kind of change is saved where it outlasts a killed browser, and nowhere else" {
  set_time_limit(2m)
  tab = open_tab("/")
  plant_named(tab, "Run")
  tab.click("Run")
  var earlier: Text? = none
  for presses in [
    List<Text>(),
    ["Run, today"],
    ["Rest in the week of Mar 8"],
    ["Plan rest", "Plan it"],
    ["Change", "Every day", "Save"],
    ["Dig up", "Dig it up"],
    ["Undo"],
  ] {
    for label in presses { tab.click(label) }
    expect saved(tab) != earlier and tab.stored_keys(:local).is_empty()
    earlier = saved(tab)
  }
}

test "a check mark or a planting keeps what another tab has only just saved" {
  tab = open_with([week_old_run("x.x"), week_old_read("")])
  save_unheard(tab, [week_old_run("x.x"), week_old_read("x")])
  tab.click("Run, today")
  expect blossoms(tab) == "The orchard. Run has 3 blossoms. Read has 1 blossom."
  save_unheard(tab, [week_old_run("x.x"), week_old_read("xx")])
  plant_named(tab, "Swim")
  expect blossoms(tab)
    == "The orchard. Run has 2 blossoms. Read has 2 blossoms. Swim has 0 blossoms."
}

// Opens the page in a browser where an older version of it saved this text.
fn open_with_older(text: Str) -> BrowserTab {
  tab = open_blank_tab()
  tab.store(:local, "orchard", text)
  tab.visit("/")
  tab
}

test "an orchard that an older version saved is shown, and goes on from where it was" {
  tab = open_with_older(saved_text([week_old_run("x.x"), week_old_read("x")]))
  expect blossoms(tab) == "The orchard. Run has 2 blossoms. Read has 1 blossom."

  // The older version is still open in another tab.
  tab.store(:local, "orchard", saved_text([week_old_run("x.x"), week_old_read("xx")]))
  tab.click("Run, today")
  tab.reload()
  expect blossoms(tab) == "The orchard. Run has 3 blossoms. Read has 2 blossoms."
}

test "what an older version saved doesn't come back once it's dug up, or hide a damaged save" {
  tab = open_with_older(saved_text([week_old_run("x.x")]))
  tab.click("Run")
  dig_up(tab)
  tab.reload()
  expect tab.has_text(css(".empty"), "Nothing grows here yet")
  save_elsewhere(tab, "\{broken")
  tab.reload()
  expect tab.is_visible("Your saved orchard couldn't be read")
}

test "an older version's save that can't be read is reported, and planting doesn't erase it" {
  tab = open_with_older("\{broken")
  expect tab.is_visible("Your saved orchard couldn't be read")
  plant_named(tab, "Swim")
  expect blossoms(tab) == "The orchard. Swim has 0 blossoms."
  expect tab.stored(:local, "orchard") == "\{broken"
}

fn day_shown(tab: BrowserTab) -> Text? { tab.attribute("Day shown", "aria-valuetext") }

test "the picture returns to today once a change is accepted, and not if it's refused" {
  set_time_limit(2m)
  tab = open_on_march_18(resting_run_stretch_read())
  tab.type("Day shown", "-10")
  rest_with_no_end(tab, "2027-06-01")
  expect advice(tab).size == 1 and day_shown(tab) == "Mar 8, 2027"

  for label in ["Cancel", "Back on… for Run"] { tab.click(label) }
  tab.type("First day back", "2028-03-18")
  tab.click("Save")
  expect advice(tab).size == 1 and day_shown(tab) == "Mar 8, 2027"
  tab.type("First day back", "2027-03-20")
  tab.click("Save")
  expect advice(tab).is_empty() and day_shown(tab) == "Mar 18, 2027"

  tab.type("Day shown", "-10")
  enter_rest(tab, "2027-06-01", "2027-06-07")
  expect day_shown(tab) == "Mar 8, 2027"
  tab.click("Plan it")
  expect advice(tab).is_empty() and day_shown(tab) == "Mar 18, 2027"
}
