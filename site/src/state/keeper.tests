import test_tabs { BrowserTab, css, open_blank_tab, open_tab }
import ../rules/fixtures { kept, on, week_old_read, week_old_run }
import ../steps {
  blossoms, choose, dig_up, names, open_with, plant_named, restore, save_elsewhere, save_unheard,
  saved, saved_text,
}

with test_tabs

test "each new tree is planted after the others, which keep their history" {
  tab = open_with([week_old_run("x.x")])
  plant_named(tab, "Swim")
  plant_named(tab, "Cook")
  tab.reload()
  expect blossoms(tab)
    == "The orchard. Run has 2 blossoms. Swim has 0 blossoms. Cook has 0 blossoms."
}

test "every kind of change is saved where it outlasts a killed browser, and nowhere else" {
  set_time_limit(2m)
  tab = open_tab("/")
  plant_named(tab, "Run")
  tab.click("Run")
  var earlier: Text? = none
  for presses in [
    List<Text>(),
    ["Run, today"],
    ["Rest in the week of Mar 8"],
    ["Plan rest", "Plan it"],
    ["Change", "Every day", "Save"],
    ["Dig up", "Dig it up"],
    ["Undo"],
  ] {
    for label in presses { tab.click(label) }
    expect saved(tab) != earlier and tab.stored_keys(:local).is_empty()
    earlier = saved(tab)
  }
}

test "a check mark or a planting keeps what another tab has only just saved" {
  tab = open_with([week_old_run("x.x"), week_old_read("")])
  save_unheard(tab, [week_old_run("x.x"), week_old_read("x")])
  tab.click("Run, today")
  expect blossoms(tab) == "The orchard. Run has 3 blossoms. Read has 1 blossom."
  save_unheard(tab, [week_old_run("x.x"), week_old_read("xx")])
  plant_named(tab, "Swim")
  expect blossoms(tab)
    == "The orchard. Run has 2 blossoms. Read has 2 blossoms. Swim has 0 blossoms."
}

test "digging up, and undoing that, keep what another tab has only just saved" {
  tab = open_with([week_old_run("x.x"), week_old_read("")])
  tab.click("Run")
  save_unheard(tab, [week_old_run("x.x"), week_old_read("x")])
  dig_up(tab)
  expect saved(tab) == saved_text([week_old_read("x")])
  save_unheard(tab, [week_old_read("xx")])
  tab.click("Undo")
  expect saved(tab) == saved_text([week_old_run("x.x"), week_old_read("xx")])
}

test "Undo brings back a check mark that another tab gave the tree just before it was dug up" {
  tab = open_with([week_old_read("")])
  tab.click("Read")
  save_unheard(tab, [week_old_read("x")])
  dig_up(tab)
  tab.click("Undo")
  expect saved(tab) == saved_text([week_old_read("x")])
}

test "Undo keeps both the tree that was dug up and an older copy that was restored meanwhile" {
  tab = open_with([week_old_run("x.x.x")])
  tab.click("Run")
  dig_up(tab)
  restore(tab, saved_text([week_old_run("x")]))
  tab.click("Replace")
  tab.click("Undo")
  expect blossoms(tab) == "The orchard. Run has 3 blossoms. Run has 1 blossom."
  tab.click(css(".habit:first-child .today"))
  tab.reload()
  expect blossoms(tab) == "The orchard. Run has 4 blossoms. Run has 1 blossom."
}

test "Undo leaves one tree if the copy that was restored is just the same" {
  tab = open_with([week_old_run("x.x.x")])
  choose(tab, "Back up or restore…")
  for label in ["Download a backup", "Close", "Run"] { tab.click(label) }
  dig_up(tab)
  restore(tab, tab.downloads()[0].body)
  tab.click("Replace")
  tab.click("Undo")
  expect blossoms(tab) == "The orchard. Run has 3 blossoms."
  choose(tab, "Back up or restore…")
  expect not tab.is_visible("Download the unreadable save")
}

test "a sample tree can be dug up and put back, and one's own tree with the same id stays" {
  mine = kept("2027-02-22", 2, "x.x", id: sample.orchard_until(on("2027-02-22")).habits[1].id)
  tab = open_with([mine])
  tab.click("More")
  tab.click("Visit the sample orchard")
  tab.click("Morning run")
  dig_up(tab)
  expect names(tab) == "Practice piano, Read before bed"
  expect saved(tab) == saved_text([mine])
  tab.click("Undo")
  expect names(tab) == "Practice piano, Morning run, Read before bed"
}

// Opens the page in a browser where an older version of it saved this text.
fn open_with_older(text: Str) -> BrowserTab {
  tab = open_blank_tab()
  tab.store(:local, "orchard", text)
  tab.visit("/")
  tab
}

test "an orchard that an older version saved is shown, and goes on from where it was" {
  tab = open_with_older(saved_text([week_old_run("x.x"), week_old_read("x")]))
  expect blossoms(tab) == "The orchard. Run has 2 blossoms. Read has 1 blossom."

  // The older version is still open in another tab.
  tab.store(:local, "orchard", saved_text([week_old_run("x.x"), week_old_read("xx")]))
  tab.click("Run, today")
  tab.reload()
  expect blossoms(tab) == "The orchard. Run has 3 blossoms. Read has 2 blossoms."
}

test "what an older version saved doesn't come back once it's dug up, or hide a damaged save" {
  tab = open_with_older(saved_text([week_old_run("x.x")]))
  tab.click("Run")
  dig_up(tab)
  tab.reload()
  expect tab.has_text(css(".empty"), "Nothing grows here yet")
  save_elsewhere(tab, "\{broken")
  tab.reload()
  expect tab.is_visible("Your saved orchard couldn't be read")
}

test "an older version's save that can't be read is reported, and planting doesn't erase it" {
  tab = open_with_older("\{broken")
  expect tab.is_visible("Your saved orchard couldn't be read")
  plant_named(tab, "Swim")
  expect blossoms(tab) == "The orchard. Swim has 0 blossoms."
  expect tab.stored(:local, "orchard") == "\{broken"
}
