import test_tabs { BrowserTab, css, open_blank_tab, open_tab }
import ../rules/fixtures { week_old_read, week_old_run }
import ../steps {
  blossoms, dig_up, open_with, plant_named, save_elsewhere, save_unheard, saved, saved_text,
}

with test_tabs

test "every kind of change is saved where it outlasts a killed browser, and nowhere else" {
  set_time_limit(2m)
  tab = open_tab("/")
  plant_named(tab, "Run")
  tab.click("Run")
  var earlier: Text? = none
  for presses in [
    List<Text>(),
    ["Run, today"],
    ["Rest in the week of Mar 8"],
    ["Plan rest", "Plan it"],
    ["Change", "Every day", "Save"],
    ["Dig up", "Dig it up"],
    ["Undo"],
  ] {
    for label in presses { tab.click(label) }
    expect saved(tab) != earlier and tab.stored_keys(:local).is_empty()
    earlier = saved(tab)
  }
}

test "a check mark or a planting keeps what another tab has only just saved" {
  tab = open_with([week_old_run("x.x"), week_old_read("")])
  save_unheard(tab, [week_old_run("x.x"), week_old_read("x")])
  tab.click("Run, today")
  expect blossoms(tab) == "The orchard. Run has 3 blossoms. Read has 1 blossom."
  save_unheard(tab, [week_old_run("x.x"), week_old_read("xx")])
  plant_named(tab, "Swim")
  expect blossoms(tab)
    == "The orchard. Run has 2 blossoms. Read has 2 blossoms. Swim has 0 blossoms."
}

// Opens the page in a browser where its first version saved this text.
fn open_after_first_version(text: Str) -> BrowserTab {
  tab = open_blank_tab()
  tab.store(:local, "orchard", text)
  tab.visit("/")
  tab
}

test "an orchard that the first version saved is shown, and goes on from where it was" {
  tab = open_after_first_version(saved_text([week_old_run("x.x"), week_old_read("x")]))
  expect blossoms(tab) == "The orchard. Run has 2 blossoms. Read has 1 blossom."

  // The first version is still open in another tab.
  tab.store(:local, "orchard", saved_text([week_old_run("x.x"), week_old_read("xx")]))
  tab.click("Run, today")
  tab.reload()
  expect blossoms(tab) == "The orchard. Run has 3 blossoms. Read has 2 blossoms."
}

test "what the first version saved doesn't come back once it's dug up, or hide a damaged save" {
  tab = open_after_first_version(saved_text([week_old_run("x.x")]))
  tab.click("Run")
  dig_up(tab)
  tab.reload()
  expect tab.has_text(css(".empty"), "Nothing grows here yet")
  save_elsewhere(tab, "\{broken")
  tab.reload()
  expect tab.is_visible("Your saved orchard couldn't be read")
}

test "the first version's save that can't be read is reported, and planting doesn't erase it" {
  tab = open_after_first_version("\{broken")
  expect tab.is_visible("Your saved orchard couldn't be read")
  plant_named(tab, "Swim")
  expect blossoms(tab) == "The orchard. Swim has 0 blossoms."
  expect tab.stored(:local, "orchard") == "\{broken"
}
