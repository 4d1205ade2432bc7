// The orchard on show: the keeper's own, which is saved in the browser, or else the sample.
import json
import storage
import ../rules/habit { Habit }
import ../rules/lineup { Lineup }
import ../rules/orchard { Change, Orchard }
import ../rules/rest { Comeback, Plan }
import ../rules/sample
import ./clock
import ./replay
import ./shake
import ./unreadable
import ./viewing

// Older versions of the page saved here. It's only read, and stands in until the first save.
live older = storage.slot("orchard", Orchard(), area: :local)

// A browser that's killed can lose its last minute of saves in any area but `:unsent`.
live saved = storage.slot("orchard", @older.value, area: :unsent)
live goes_by_older = @saved.found is none and not @saved.is_unreadable

// The sample can be tended like any orchard, but is never saved.
var sample_orchard = sample.orchard_until(clock.today)

var is_visiting_sample = false

pub live own = @saved.value
pub live is_unreadable = if @goes_by_older { @older.is_unreadable } else { @saved.is_unreadable }
pub live has_own = (if @goes_by_older { @older.found } else { @saved.found }) is not none
pub live is_sample = @is_visiting_sample or not @has_own
pub live orchard = if @is_sample { @sample_orchard } else { @own }

// Copies a save that can't be read, and clears it away. The slot won't save over every such text:
// not with its default, which a backup can be, nor if the text has half an emoji.
fn clear_unreadable() {
  @saved.read_again()
  if not @saved.is_unreadable or not unreadable.set_aside() { return }
  current = copy @saved.value
  _ = Storage.set(:unsent, "orchard", json.encode(current))

  // Without this, a slot whose last save failed would take that write for another tab's.
  @saved.set(current)
}

fn change_own<R: Owned, E>(make_change: pure fn(edit Orchard) -> R fails E) -> R fails E {
  clear_unreadable()
  @saved.change(make_change)
}

pub fn visit_sample(is_visiting: Bool) {
  replay.return_to_today()
  shake.gather()
  viewing.close()
  @is_visiting_sample = is_visiting
}

// A change brings the picture back from the past, where it might not show.
pub fn tend(id: Int, change: Change) {
  today = clock.look()
  replay.return_to_today()
  if @is_sample {
    @sample_orchard.tend(id, change, today)
  } else {
    change_own(it => it.tend(id, change, today))
  }
}

pub fn plan_rest(plan: Plan) {
  today = clock.look()
  if @is_sample {
    @sample_orchard.plan_rest(plan, today)
  } else {
    change_own(it => it.plan_rest(plan, today))
  }

  replay.return_to_today()
}

pub fn come_back(comeback: Comeback) {
  today = clock.look()
  if @is_sample {
    @sample_orchard.come_back(comeback, today)
  } else {
    change_own(it => it.come_back(comeback, today))
  }

  replay.return_to_today()
}

// A new habit always goes in the keeper's own orchard.
pub fn plant(habit: Habit) {
  visit_sample(false)
  change_own(it => it.plant(habit, it.habits.size))
}

// Every tree that this tab has shown, since one that's gone may have an Undo here or in another
// tab.
var lineup = Lineup()

live ids = @orchard.ids()

task follow_the_trees {
  restart on @ids

  @lineup.follow(@ids)
}

pub data Removal { habit: Habit, lineup: Lineup, was_in_sample: Bool }

pub fn remove(id: Int) -> Removal? {
  was_in_sample = @is_sample
  removed = if was_in_sample { @sample_orchard.remove(id) } else { change_own(it => it.remove(id)) }

  // Those are the trees as they were saved, which this tab may not have heard of yet.
  (habit, standing) = try removed
  @lineup.follow(standing)
  Removal { habit, lineup: @lineup, was_in_sample }
}

pub fn put_back(removal: Removal) {
  if removal.was_in_sample {
    @sample_orchard.put_back(removal.habit, removal.lineup)
  } else {
    change_own(it => it.put_back(removal.habit, removal.lineup))
  }
}

pub fn replace_own(backup: Orchard) {
  visit_sample(false)
  clear_unreadable()
  @saved.set(backup)
}
