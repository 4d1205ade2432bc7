// The keeper's own orchard, which is saved in the browser.
import storage
import ../rules/orchard { Orchard }
import ./unreadable

pub const storage_key = "orchard"

// The page's first version saved here. It's only read, and stands in until this one has saved.
live first_version = storage.slot(storage_key, Orchard(), area: :local)

// A browser that's killed can lose its last minute of saves in any area but `:unsent`.
live slot = storage.slot(storage_key, @first_version.value, area: :unsent)
live has_saved = @slot.found is not none or @slot.is_unreadable

pub live orchard = @slot.value
pub live exists = (if @has_saved { @slot.found } else { @first_version.found }) is not none
pub live is_unreadable = if @has_saved { @slot.is_unreadable } else { @first_version.is_unreadable }

pub fn change<R: Owned, E>(make_change: pure fn(edit Orchard) -> R fails E) -> R fails E {
  unreadable.clear_from(@slot)
  @slot.change(make_change)
}

pub fn replace_with(backup: Orchard) {
  unreadable.clear_from(@slot)
  @slot.set(backup)
}
