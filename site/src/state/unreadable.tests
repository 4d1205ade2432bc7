import test_tabs { BrowserTab, css, open_blank_tab, open_tab }
import ../rules/fixtures { week_old_run }
import ../steps { blossoms, choose, plant_named, restore, save_elsewhere, saved, saved_text }

with test_tabs

const offer = "Download the unreadable save"
const cut_short = `{"habits":[{"name":"Café`

// The text that Backups offers, if it makes an offer.
fn offered(tab: BrowserTab) -> Text? {
  choose(tab, "Back up or restore…")
  button = css("dialog button", text: offer)
  has_offer = tab.count(button) > 0
  if has_offer { tab.click(button) }
  tab.click("Close")
  if has_offer { tab.downloads().last()?.text() } else { none }
}

fn open_with_text(text: Str) -> BrowserTab {
  tab = open_tab("/")
  tab.set_frame_rate(10)
  save_elsewhere(tab, text)
  tab.reload()
  tab
}

test "the notice offers an unreadable save, and Backups still does after a planting" {
  set_time_limit(2m)
  tab = open_tab("/")
  tab.store(if each(false, true) { :local } else { :unsent }, "orchard", cut_short)
  tab.reload()
  tab.click(offer)
  plant_named(tab, "Swim")
  expect not tab.is_visible(offer) and offered(tab) == cut_short
  tab.reload()
  expect offered(tab) == cut_short and tab.downloads().size == 3
  for file in tab.downloads() {
    expect file.name == "orchard-unreadable-2027-03-01.txt" and file.body == cut_short.bytes
  }
}

test "Backups still offers an unreadable save after a restore" {
  tab = open_with_text(cut_short)
  restore(tab, saved_text([week_old_run("x")]))
  tab.click("Replace")
  tab.reload()
  expect blossoms(tab) == "The orchard. Run has 1 blossom." and offered(tab) == cut_short
}

test "any backup replaces an unreadable save for good, even one that matches the first version's" {
  set_time_limit(2m)
  run = saved_text([week_old_run("x")])
  (older, backup) = (each(none, some(run)), each(run, saved_text([])))
  tab = open_with_text(cut_short)
  tab.store(:local, "orchard", older)
  restore(tab, backup)
  tab.click("Replace")
  expect saved(tab) == backup and offered(tab) == cut_short
}

test "there's no offer until there's a save that can't be read" {
  tab = open_tab("/")
  expect not tab.is_visible(offer) and offered(tab) is none
  plant_named(tab, "Swim")
  restore(tab, saved_text([week_old_run("x")]))
  tab.click("Replace")
  expect offered(tab) is none
  choose(tab, "Back up or restore…")
  save_elsewhere(tab, cut_short)
  expect tab.is_visible(offer)
}

test "the file has the text exactly, even if it's empty or odd" {
  set_time_limit(2m)
  tab = open_tab("/")
  for text in ["", "\u{feff} \{\r\n\u{0}🍑\n", `{"habits":[{"id":1}]}`] {
    save_elsewhere(tab, text)
    expect offered(tab) == text
  }
}

test "whatever saves over an unreadable save, the latest is offered, even one that came before" {
  set_time_limit(3m)
  tab = open_with_text("\{zero")
  tab.store(:local, "orchard", "\{older")
  for step, text in ["\{one", "\{two", "\{one", "\{two", "\{two", "\{one", "\{three"] {
    save_elsewhere(tab, text, is_heard: step % 2 == 1)
    match step % 3 {
      0 => plant_named(tab, "Swim {step}")
      1 => {
        restore(tab, saved_text([week_old_run("x")]))
        tab.click("Replace")
      }
      else => tab.click("Run, today")
    }

    expect saved(tab) != text and offered(tab) == text
  }
}

test "of the saves that the first version set aside, the latest is offered" {
  tab = open_blank_tab()
  tab.store(:local, "orchard", saved_text([week_old_run("x")]))
  for suffix in ["", ".2", ".9", ".10"] {
    tab.store(:local, "orchard.unread{suffix}", "\{{suffix}")
  }

  tab.visit("/")
  expect offered(tab) == "\{.10"
  tab.store(:local, "orchard", cut_short)
  expect offered(tab) == cut_short
}

test "a save that's too large to copy isn't planted over" {
  set_time_limit(2m)
  large = "x".repeat(3_000_000)
  tab = open_with_text(large)
  plant_named(tab, "Swim")
  expect tab.is_visible("Your changes couldn't be saved on this device.")
  tab.reload()
  expect offered(tab)?.size == large.size
}

test "what was done while there was no room is saved once there is, and so is the unreadable text" {
  tab = open_with_text(cut_short)
  tab.set_storage_full(true)
  plant_named(tab, "Swim")
  expect saved(tab) == cut_short
  tab.set_storage_full(false)
  tab.click("Swim, today")
  tab.reload()
  expect blossoms(tab) == "The orchard. Swim has 1 blossom." and offered(tab) == cut_short
}

test "the notice and Backups fit a small phone with the offer in them" {
  tab = open_with_text(cut_short)
  tab.resize(320, 640)
  expect tab.is_visible(offer) and not tab.overflows_horizontally(css("html, .welcome"))
  choose(tab, "Back up or restore…")
  expect not tab.overflows_horizontally(css("dialog"))
}

test "a saved orchard that can't be read is reported, and planting doesn't erase it" {
  tab = open_tab("/")
  save_elsewhere(tab, "\{broken")
  expect tab.is_visible("Your saved orchard couldn't be read")
  plant_named(tab, "Swim")
  expect tab.stored(:unsent, "orchard.unread") == "\{broken"
}
