import ./fixtures { kept, three_trees }

// Gives what Undo needs.
fn dig_up(edit orchard: Orchard, edit lineup: Lineup, id: Int) -> (Habit, Lineup) {
  (habit, standing) = orchard.remove(id) else panic("there's no such tree")
  lineup.follow(standing)
  (habit, lineup)
}

test "a tree that's removed can be put back in its place, but only once" {
  var orchard = three_trees(), lineup = Lineup()
  (second, order) = dig_up(edit orchard, edit lineup, 1)
  expect second == three_trees().habits[1]
  expect orchard.habits.map(it => it.name) == ["Run", "Élan"]
  put_back(edit orchard, second, order)
  put_back(edit orchard, second, order)
  expect orchard == three_trees()
}

// A number chooses among the trees that stand, or the Undos that are waiting.
type Chore = plant | dig_up(u8) | undo(u8)

test "trees stand in the order of their planting, whatever is dug up and undone" (
  chores: List<Chore>,
) {
  var orchard = three_trees(), lineup = Lineup(), waiting = List<(Habit, Lineup)>()
  var planted = copy orchard.habits
  for chore in chores {
    match chore {
      :plant => {
        habit = kept("2027-02-01", 3, "x", id: -planted.size)
        orchard.plant(habit, orchard.habits.size)
        planted.push(habit)
      }
      :dig_up(n) if orchard.habits.size > 0 => {
        id = orchard.habits[n % orchard.habits.size].id
        waiting.push(dig_up(edit orchard, edit lineup, id))
      }
      :undo(n) if waiting.size > 0 => {
        (habit, order) = waiting.remove(n % waiting.size)
        put_back(edit orchard, habit, order)
      }
      else => {}
    }

    expect orchard.habits == planted.filter(habit => not waiting.any(it => it.0 == habit))
  }
}

test "Undo goes by the order that a restored backup gave the trees" {
  var orchard = three_trees(), lineup = Lineup()
  lineup.follow([2, 1, 0])
  waiting = [0, 1, 2].map(id => dig_up(edit orchard, edit lineup, id))
  for (habit, order) in waiting { put_back(edit orchard, habit, order) }
  expect orchard == three_trees()
}

test "a tree that came back beside a copy keeps its place in the order once the copy has gone" {
  var orchard = three_trees(), lineup = Lineup()
  (run, read) = (dig_up(edit orchard, edit lineup, 0), dig_up(edit orchard, edit lineup, 1))
  orchard.plant(kept("2027-02-01", 3, "", name: "Copy", id: 0), 0)
  put_back(edit orchard, run.0, run.1)
  expect orchard.habits.map(it => it.name) == ["Run", "Copy", "Élan"]
  _ = orchard.remove(0)
  put_back(edit orchard, read.0, read.1)
  expect orchard.habits.map(it => it.name) == ["Run", "Read", "Élan"]
}

test "a copy is just the same whatever order it was checked in, and goes to the tree's old place" {
  var orchard = three_trees()
  dug_up = copy orchard.habits[2]
  for is_done in [false, true] {
    orchard.tend(2, :check(dug_up.planted, is_done), dug_up.planted)
  }

  var lineup = Lineup()
  lineup.follow([2, 0, 1])
  put_back(edit orchard, dug_up, lineup)
  expect orchard.habits.map(it => it.name) == ["Élan", "Run", "Read"]
}
