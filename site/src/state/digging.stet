// Taking a tree out of the orchard on show, and putting it back where it stood.
import ../rules/habit { Habit }
import ../rules/lineup { Lineup }
import ../rules/undo
import ./keeper

// Every tree that this tab has shown, since one that's gone may have an Undo here or in another
// tab.
var lineup = Lineup()

live ids = keeper.orchard.ids()

task follow_the_trees {
  restart on @ids

  @lineup.follow(@ids)
}

pub data Removal { habit: Habit, lineup: Lineup, was_in_sample: Bool }

pub fn remove(id: Int) -> Removal? {
  was_in_sample = keeper.is_sample

  // These are the trees as they were saved, which this tab may not have heard of yet.
  (habit, standing) = try keeper.change_orchard(was_in_sample, it => it.remove(id))
  @lineup.follow(standing)
  Removal { habit, lineup: @lineup, was_in_sample }
}

pub fn put_back(removal: Removal) {
  keeper.change_orchard(
    removal.was_in_sample,
    it => undo.put_back(edit it, removal.habit, removal.lineup),
  )
}
