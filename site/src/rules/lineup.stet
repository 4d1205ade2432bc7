// The order of the trees, which keeps a place for each one that has gone. A position in the orchard
// won't do for Undo, since it means something else once another tree has gone or come back.
import ./habit { Habit, seed_of }

pub type Lineup { ids: List<Int> }

pub fn Lineup.new() -> Lineup { Lineup { ids: [] } }

// Takes the order of the trees that are standing. Each of the others stays just after the one that
// it was after, and so before any tree that's new.
pub fn Lineup.follow(edit self, standing: [Int]) {
  claim never panics

  // The trees that stand are in just their order, and none that has gone is forgotten.
  claim @ids.filter(id => standing.has(id)) == standing
  claim every id in old @ids { @ids.has(id) }

  var ids: List<Int> = standing, next = 0
  for id in @ids {
    if ids.find(id) is some(place) {
      next = place + 1
    } else {
      ids.insert(next, id)
      next += 1
    }
  }

  @ids = ids
}

// A tree that came back beside a copy has a new id, and is known by its seed. A new tree is last.
pub fn Lineup.rank(self, habit: Habit) -> Int {
  @ids.find(habit.id) else @ids.find_where(id => seed_of(id) == habit.seed()) else @ids.size
}

pub spec fn Lineup.is_kept_by(self, habits: [Habit]) -> Bool {
  every later in 0..habits.size {
    every earlier in 0..later { @rank(habits[earlier]) <= @rank(habits[later]) }
  }
}
