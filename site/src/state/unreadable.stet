// Saves that couldn't be read, which may still hold someone's history. Before a slot saves over
// one, it copies the text to "orchard.unread", or if that's taken to "orchard.unread.2", and so on.
import json
import page { StorageArea }
import ../rules/orchard { Orchard }

const first_copy = "orchard.unread"

fn key_of(number: Int) -> Text {
  if number == 1 { first_copy } else { "{first_copy}.{number}" }
}

// The copies' numbers, oldest first.
fn copies_in(area: StorageArea) -> List<Int> {
  Storage.keys(area)
    .filter_map(key => if key == first_copy {
      1
    } else {
      key.strip_prefix("{first_copy}.")?.to_int()
    })
    .sorted()
}

fn last_copy_in(area: StorageArea) -> Text? {
  Storage.get(area, key_of(try copies_in(area).last()))
}

fn unreadable_in(area: StorageArea) -> Text? {
  text = try Storage.get(area, "orchard")
  if json.try_decode<Orchard>(text) is none { text } else { none }
}

// Older versions of the page saved in `:local`, so whatever is there came first.
pub fn latest() -> Text? {
  for area in [StorageArea.unsent, :local] {
    if (unreadable_in(area) else last_copy_in(area)) is some(text) { return text }
  }

  none
}

// Makes the save's copy the last one, if it can't be read. Left to itself, the slot copies no text
// twice, so one that has come back would pass for an old one. Returns whether it made the copy. If
// there's no room, the slot finds none either, and won't save over the text.
pub fn set_aside() -> Bool {
  text = unreadable_in(:unsent) else return false
  copies = copies_in(:unsent)
  for key in copies.map(key_of) {
    if Storage.get(:unsent, key) == text { _ = Storage.set(:unsent, key, none) }
  }

  Storage.set(:unsent, key_of((copies.last() else 0) + 1), text)
}
