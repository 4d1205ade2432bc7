// Saves that couldn't be read, which may still hold someone's history. Before a slot saves over
// one, it copies the text to "KEY.unread", or if that's taken to "KEY.unread.2", and so on.
import json
import page { StorageArea }
import storage
import ../rules/orchard { Orchard }
import ./own { storage_key }

const first_copy = "{storage_key}.unread"

fn key_of(number: Int) -> Text {
  if number == 1 { first_copy } else { "{first_copy}.{number}" }
}

// The copies' numbers, oldest first.
fn copies_in(area: StorageArea) -> List<Int> {
  Storage.keys(area)
    .filter_map(key => if key == first_copy {
      1
    } else {
      key.strip_prefix("{first_copy}.")?.to_int()
    })
    .sorted()
}

fn last_copy_in(area: StorageArea) -> Text? {
  Storage.get(area, key_of(try copies_in(area).last()))
}

fn unreadable_in(area: StorageArea) -> Text? {
  text = try Storage.get(area, storage_key)
  if json.try_decode<Orchard>(text) is none { text } else { none }
}

// The page's first version saved in `:local`, so whatever is there came first.
pub fn latest() -> Text? {
  for area in [StorageArea.unsent, :local] {
    if (unreadable_in(area) else last_copy_in(area)) is some(text) { return text }
  }

  none
}

// Makes the save's copy the last one, if it can't be read. Left to itself, the slot copies no text
// twice, so one that has come back would pass for an old one. Returns whether it made the copy. If
// there's no room, the slot finds none either, and won't save over the text.
fn set_aside() -> Bool {
  text = unreadable_in(:unsent) else return false
  copies = copies_in(:unsent)
  for key in copies.map(key_of) {
    if Storage.get(:unsent, key) == text { _ = Storage.set(:unsent, key, none) }
  }

  Storage.set(:unsent, key_of((copies.last() else 0) + 1), text)
}

// Copies a save that can't be read, and clears it away. The slot won't save over every such text:
// not with its default, which a backup can be, nor if the text has half an emoji.
pub fn clear_from(slot: storage.slot<Orchard>) {
  slot.read_again()
  if not slot.is_unreadable or not set_aside() { return }
  current = copy slot.value
  _ = Storage.set(:unsent, storage_key, json.encode(current))

  // Without this, a slot whose last save failed would take that write for another tab's.
  slot.set(current)
}
