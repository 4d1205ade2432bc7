import test_tabs { BrowserTab, css, open_tab, wait }
import ../rules/fixtures { kept, on, run_stretch_read, week_old_read, week_old_run }
import ../rules/sample
import ../steps {
  blossoms, choose, dig_up, figures, names, open_on_march_18, open_weathered_run, open_with,
  plant_named, restore, save_elsewhere, save_unheard, saved, saved_text,
}

with test_tabs

fn open_week_old_run() -> BrowserTab {
  tab = open_with([week_old_run("x.x.x")])
  tab.click("Run")
  tab
}

fn question(tab: BrowserTab) -> Text { tab.texts(css(".confirm :is(h2, p)")).join(" ") }

fn is_untouched(tab: BrowserTab) -> Bool {
  saved(tab) == saved_text([week_old_run("x.x.x")]) and tab.count(css("#back")) == 1
}

test "digging up asks first, and only a yes takes the tree, which Undo brings back" {
  tab = open_week_old_run()
  tab.click("Dig up")
  expect question(tab) == "Dig up Run? It has 3 check marks."
  tab.click("Cancel")
  expect question(tab) == "" and is_untouched(tab) and tab.is_focused("Dig up")
  tab.click("Dig up")
  tab.press("escape")
  expect question(tab) == "" and is_untouched(tab)
  dig_up(tab)
  expect tab.has_text(css(".empty"), "Nothing grows here yet") and tab.is_focused(css(".panel"))
  wait(19s)
  tab.click("Undo")
  expect blossoms(tab) == "The orchard. Run has 3 blossoms."
}

test "a second Enter or Space isn't a yes, and nor is one that's held down" {
  tab = open_week_old_run()
  for key in ["enter", "space"] {
    tab.press_in("Dig up", key)
    expect question(tab) != ""
    tab.press(key)
    expect question(tab) == "" and is_untouched(tab)
  }

  tab.key_down("enter")
  for _ in 0..3 { tab.key_repeat("enter") }
  tab.key_up("enter")
  expect is_untouched(tab)
}

test "a double click isn't a yes, even where the answer opens under the pointer" {
  tab = open_week_old_run()
  tab.double_click("Dig up")
  expect question(tab) != "" and is_untouched(tab)
  tab.press("escape")

  // On a phone, scrolling can bring the one button to just where the other will be.
  tab.resize(390, 640)
  tab.click("Dig up")
  wait(1s)
  yes = tab.bounding_box("Dig it up")
  tab.press("escape")
  tab.scroll_by("Dig up", 0.0, tab.bounding_box("Dig up").y - yes.y)
  button = tab.bounding_box("Dig up")
  expect yes.x < button.x + 1.0 < yes.x + yes.width and (button.y - yes.y).abs() < 2.0
  tab.point_at("Dig up", 1.0, button.height / 2.0)
  tab.double_click("Dig up")
  expect question(tab) != "" and is_untouched(tab)
}

test "the question keeps up with another tab's check mark, and Undo brings that back too" {
  tab = open_week_old_run()
  tab.click("Dig up")
  open_tab("/").click("Run, today")
  expect question(tab) == "Dig up Run? It has 4 check marks."
  tab.click("Dig it up")
  tab.click("Undo")
  expect blossoms(tab) == "The orchard. Run has 4 blossoms."
}

test "the question goes if another tab takes its tree away, or puts another in its place" {
  other = kept("2027-02-22", 2, "x.x.x", name: "Swim", id: each(1, 2))
  tab = open_week_old_run()
  tab.click("Dig up")
  save_elsewhere(tab, saved_text([other]))
  expect question(tab) == "" and saved(tab) == saved_text([other])
}

test "the sample asks too, and its question never reaches a tree of one's own" {
  twin = copy sample.orchard_until(on("2027-03-01")).habits[1]
  tab = open_tab("/")
  tab.click("Morning run")
  tab.click("Dig up")
  expect question(tab) == "Dig up Morning run? It has {twin.checks.size} check marks."
  save_elsewhere(tab, saved_text([twin]))
  expect question(tab) == "" and saved(tab) == saved_text([twin])
}

fn dig_up_named(tab: BrowserTab, names: [Str]) {
  for name in names {
    tab.click(name)
    dig_up(tab)
  }
}

fn undo(tab: BrowserTab, names: [Str]) {
  for name in names {
    toast = tab.texts(css(".toast span")).find("{name} was dug up.") else panic("it has no Undo")
    tab.click(css(".toast:nth-child({toast + 1}) button", text: "Undo"))
  }
}

test "two Undos in either order leave the orchard as it was, and the key 1 with the same habit" {
  set_time_limit(2m)
  tab = open_with(run_stretch_read())
  dig_up_named(tab, ["Run", "Stretch"])
  undo(tab, each(["Run", "Stretch"], ["Stretch", "Run"]))
  expect saved(tab) == saved_text(run_stretch_read())
  tab.reload()
  tab.press("1")
  expect names(tab) == "Run, Stretch, Read" and blossoms(tab).contains("Run has 1 blossom.")
}

test "trees that come back stand in their old order, before one that was planted meanwhile" {
  set_time_limit(3m)
  (undone, order) = each(
    ("Run Stretch Read", "Run, Stretch, Read, Swim"),
    ("Run Read Stretch", "Run, Stretch, Read, Swim"),
    ("Stretch Run Read", "Run, Stretch, Read, Swim"),
    ("Stretch Read Run", "Run, Stretch, Read, Swim"),
    ("Read Run Stretch", "Run, Stretch, Read, Swim"),
    ("Read Stretch Run", "Run, Stretch, Read, Swim"),
    ("Read Run", "Run, Read, Swim"),
  )

  tab = open_with(run_stretch_read())
  dig_up_named(tab, ["Stretch", "Run", "Read"])
  plant_named(tab, "Swim")
  undo(tab, undone.split(' ').list())
  expect names(tab) == order
}

test "the order is kept when the Undos are waiting in two tabs" {
  set_time_limit(2m)
  (first, second) = each(("Run", "Stretch"), ("Stretch", "Run"))
  tab = open_with(run_stretch_read())
  other = open_tab("/")
  dig_up_named(tab, [first])
  dig_up_named(other, [second])
  undo(tab, [first])
  undo(other, [second])
  expect names(tab) == "Run, Stretch, Read" and names(other) == names(tab)
}

test "the sample keeps its order too" {
  tab = open_tab("/")
  dig_up_named(tab, ["Practice piano", "Morning run"])
  undo(tab, ["Practice piano", "Morning run"])
  expect names(tab) == "Practice piano, Morning run, Read before bed"
}

test "a tree that's dug up by mistake comes back whole" {
  tab = open_weathered_run()
  dig_up(tab)
  expect names(tab) == "Read"
  tab.click("Undo")
  expect names(tab) == "Run, Read"
  tab.click("Run")
  expect figures(tab) == "11 3 1 1"
}

test "a tree that Undo brings back beside a new one of its name can still be given a goal" {
  tab = open_weathered_run()
  dig_up(tab)
  tab.click("Plant a habit")
  tab.type("Name", "Run")
  for target in ["Plant it", "Undo", css("#open-1"), "Change", "Every day", "Save"] {
    tab.click(target)
  }

  expect tab.texts(css("form .alert, .progress")) == ["0 of 7 this week"]
}

test "undoing in the sample never puts a sample tree in one's own orchard" {
  tab = open_tab("/")
  tab.click("Morning run")
  dig_up(tab)
  plant_named(tab, "Swim")
  tab.click("Undo")
  expect names(tab) == "Swim"
}

test "a sample tree can be dug up and put back, and one's own tree with the same id stays" {
  mine = kept("2027-02-22", 2, "x.x", id: sample.orchard_until(on("2027-02-22")).habits[1].id)
  tab = open_with([mine])
  tab.click("More")
  tab.click("Visit the sample orchard")
  tab.click("Morning run")
  dig_up(tab)
  expect names(tab) == "Practice piano, Read before bed"
  expect saved(tab) == saved_text([mine])
  tab.click("Undo")
  expect names(tab) == "Practice piano, Morning run, Read before bed"
}

test "digging up, and undoing that, keep what another tab has only just saved" {
  tab = open_with([week_old_run("x.x"), week_old_read("")])
  tab.click("Run")
  save_unheard(tab, [week_old_run("x.x"), week_old_read("x")])
  dig_up(tab)
  expect saved(tab) == saved_text([week_old_read("x")])
  save_unheard(tab, [week_old_read("xx")])
  tab.click("Undo")
  expect saved(tab) == saved_text([week_old_run("x.x"), week_old_read("xx")])
}

test "Undo brings back a check mark that another tab gave the tree just before it was dug up" {
  tab = open_with([week_old_read("")])
  tab.click("Read")
  save_unheard(tab, [week_old_read("x")])
  dig_up(tab)
  tab.click("Undo")
  expect saved(tab) == saved_text([week_old_read("x")])
}

test "Undo keeps both the tree that was dug up and an older copy that was restored meanwhile" {
  tab = open_with([week_old_run("x.x.x")])
  tab.click("Run")
  dig_up(tab)
  restore(tab, saved_text([week_old_run("x")]))
  tab.click("Replace")
  tab.click("Undo")
  expect blossoms(tab) == "The orchard. Run has 3 blossoms. Run has 1 blossom."
  tab.click(css(".habit:first-child .today"))
  tab.reload()
  expect blossoms(tab) == "The orchard. Run has 4 blossoms. Run has 1 blossom."
}

test "Undo leaves one tree if the copy that was restored is just the same" {
  tab = open_with([week_old_run("x.x.x")])
  choose(tab, "Back up or restore…")
  for label in ["Download a backup", "Close", "Run"] { tab.click(label) }
  dig_up(tab)
  restore(tab, tab.downloads()[0].body)
  tab.click("Replace")
  tab.click("Undo")
  expect blossoms(tab) == "The orchard. Run has 3 blossoms."
  choose(tab, "Back up or restore…")
  expect not tab.is_visible("Download the unreadable save")
}

test "Undo has gone after 22 seconds, and the tree stays dug up" {
  set_time_limit(2m)
  tab = open_on_march_18(run_stretch_read())
  dig_up_named(tab, ["Run"])
  expect tab.is_visible("Undo")
  wait(22s)
  expect not tab.is_visible("Undo") and names(tab) == "Stretch, Read"
}
