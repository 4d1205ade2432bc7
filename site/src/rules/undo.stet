// Undoing the digging up of a tree.
import ./habit { Habit }
import ./lineup { Lineup }
import ./orchard { Orchard }

// Plants a habit that was dug up, just after the last tree that's ahead of it in the lineup.
pub fn put_back(edit orchard: Orchard, habit: Habit, lineup: Lineup) {
  claim never panics

  // The whole tree goes in, and no other is lost, changed or moved.
  spec others = (old orchard.habits).filter(other => other != habit)
  claim orchard.habits.size == others.size + 1 and any at in 0..=others.size {
    orchard.habits[at].differs_only_in_id(habit)
      and orchard.habits[at].seed() == habit.seed()
      and identical(orchard.habits, others[..at] + [orchard.habits[at]] + others[at..])
  }

  // Whichever trees have gone, come back or been planted since, it doesn't shuffle them.
  claim if lineup.is_kept_by(others) and not others.any(other => other.id == habit.id) {
    lineup.is_kept_by(orchard.habits)
  }

  ahead = orchard.habits
    .filter(other => other != habit)
    .find_last_where(other => lineup.rank(other) < lineup.rank(habit))
  orchard.plant(habit, if ahead is some(place) { place + 1 } else { 0 })
}
