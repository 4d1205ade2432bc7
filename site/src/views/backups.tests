import test_tabs { css, open_blank_tab, open_tab }
import ../rules/fixtures { week_old_read, week_old_run }
import ../steps { choose, names, open_with, restore, save_elsewhere, saved, saved_text }

with test_tabs

test "a backup takes the orchard to another browser" {
  tab = open_with([week_old_run("x.x.x..")])
  choose(tab, "Back up or restore…")
  tab.click("Download a backup")
  expect tab.downloads()[0].name == "orchard-2027-03-01.json"

  phone = open_tab("/", browser: "phone")
  restore(phone, tab.downloads()[0].body)
  expect phone.is_visible(
    "You have 0 trees with 0 check marks. The backup has 1 tree with 3 check marks."
  )
  phone.click("Replace")
  expect saved(phone) == saved(tab)
  expect names(phone) == "Run"
}

test "the wrong file, or a change of mind, leaves the orchard as it was" {
  tab = open_with([week_old_run("x.x.x..")])
  before = saved(tab)
  restore(tab, `{"name": "something else"}`)
  expect tab.is_visible("That file isn't a backup of an orchard, so nothing was changed.")
  tab.click("Close")
  restore(tab, `{"habits": []}`)
  tab.click("Cancel")
  expect saved(tab) == before
}

test "a backup that's made while visiting the sample has one's own orchard" {
  tab = open_with([week_old_run("x.x")])
  choose(tab, "Visit the sample orchard")
  choose(tab, "Back up or restore…")
  tab.click("Download a backup")
  expect saved(tab) == tab.downloads()[0].text()
}

test "restoring over a save that can't be read says so" {
  tab = open_tab("/")
  save_elsewhere(tab, `{"habits":[{"name":"Café`)
  restore(tab, saved_text([week_old_run("x")]))
  expect tab.texts(css(".confirm p"))
    == ["Your saved orchard couldn't be read. The backup has 1 tree with 1 check mark."]
}

// What a browser may hold, with what there is to say of it.
const saves: List<(Text?, Text)> = [
  (none, "You have 0 trees with 0 check marks."),
  (saved_text([week_old_run("x.x")]), "You have 1 tree with 2 check marks."),
  ("\{broken", "Your saved orchard couldn't be read."),
]

test "Restore says what would be replaced, whichever version saved it" {
  set_time_limit(3m)
  (older, newer) = (saves[each(0..3)], saves[each(0..3)])
  tab = open_blank_tab()
  tab.store(:local, "orchard", older.0)
  tab.visit("/")
  save_elsewhere(tab, newer.0)
  tab.reload()
  restore(tab, saved_text([]))
  warning = if newer.0 is none { older.1 } else { newer.1 }
  expect tab.texts(css(".confirm p")) == ["{warning} The backup has 0 trees with 0 check marks."]
}

test "Restore keeps up with a save that changes while it asks" {
  tab = open_tab("/")
  restore(tab, saved_text([]))
  for (text, warning) in saves {
    save_elsewhere(tab, text)
    expect tab.texts(css(".confirm p")) == ["{warning} The backup has 0 trees with 0 check marks."]
  }

  tab.click("Replace")
  expect saved(tab) == saved_text([]) and tab.count(css(".confirm")) == 0
}

test "a restore is saved even after a save has failed and another tab has saved since" {
  tab = open_with([week_old_run("x.x")])
  tab.set_storage_full(true)
  tab.click("Run, today")
  tab.set_storage_full(false)
  save_elsewhere(tab, saved_text([week_old_read("x")]))
  restore(tab, saved_text([week_old_read("xx")]))
  tab.click("Replace")
  expect saved(tab) == saved_text([week_old_read("xx")])
}
