import ./fixtures { kept, on }

fn three_trees() -> Orchard {
  var orchard = Orchard()
  for id, name in ["Run", "Read", "Élan"] {
    orchard.plant(kept("2027-02-01", 3, "x.x", name: name, id: id), id)
  }

  orchard
}

test "a tree that's removed can be put back in its place, but only once" {
  var orchard = three_trees()
  second = orchard.habits[1]
  expect orchard.remove(second.id) == some((second, 1))
  expect orchard.habits.map(it => it.name) == ["Run", "Élan"]
  orchard.plant(second, 1)
  orchard.plant(second, 1)
  expect orchard == three_trees()
}

test "a tree goes back beside a copy that differs in any way, and keeps its shape" (
  change: Change,
  id: Int,
) {
  today = on("2027-03-01")
  dug_up = kept("2027-02-01", 3, "x.x", id: id)
  var orchard = Orchard()
  orchard.plant(dug_up, 0)
  orchard.tend(id, change, today)
  restored = copy orchard.habits[0]
  orchard.plant(dug_up, 0)
  expect orchard.habits[1..] == if restored == dug_up { List<Habit>() } else { [restored] }
  (was, now) = (grow(dug_up, today), grow(orchard.habits[0], today))
  expect now.twigs == was.twigs and now.blossoms == was.blossoms
  expect json.try_decode<Orchard>(json.encode(orchard)) == orchard
}

test "a tree goes back beside several copies of itself" {
  var orchard = Orchard()
  for diary in ["x", "xx", "xxx"] { orchard.plant(kept("2027-02-01", 3, diary), 0) }
  expect orchard.habits.map(it => it.checks.size) == [3, 2, 1]
}

test "a copy is just the same whatever order it was checked in, and goes to the tree's old place" {
  var orchard = three_trees()
  dug_up = copy orchard.habits[2]
  for is_done in [false, true] {
    orchard.tend(2, :check(dug_up.planted, is_done), dug_up.planted)
  }

  orchard.plant(dug_up, 0)
  expect orchard.habits.map(it => it.name) == ["Élan", "Run", "Read"]
}

test "a name is taken whatever its case, except by the habit that has it" {
  expect three_trees().has_name("élan", none)
  expect not three_trees().has_name("élan", 2)
  expect not three_trees().has_name("Swim", none)
}

test "tending can't check tomorrow, or change the rest of a week that's over" {
  var orchard = three_trees()
  week = week_of(on("2027-02-08"))
  orchard.tend(1, :rest(Span.of_week(week), true), on("2027-02-14"))
  planned = copy orchard
  expect planned.habits.map(it => it.rest_days_in(week)) == [0, 7, 0]
  for change in [
    Change.check(on("2027-02-16"), true),
    :rest(Span.of_week(week), false),
    :rest(Span.of_week(week - 1), true),
  ] {
    orchard.tend(1, change, on("2027-02-15"))
    expect orchard == planned
  }
}

test "a goal that was raised can go back to what it first was" {
  var orchard = three_trees()
  orchard.tend(0, :aim_for(5), on("2027-02-08"))
  orchard.tend(0, :aim_for(3), on("2027-02-15"))
  first = week_of(on("2027-02-01"))
  expect [0, 1, 2, 3].map(n => orchard.habits[0].goal_in(first + n)) == [3, 5, 3, 3]
}

test "correcting a past day passes a fan on, and leaves the weeks before it alone" {
  var orchard = Orchard()
  orchard.plant(kept("2027-02-01", 1, "....... xx..... ....... ......."), 0)
  today = on("2027-03-01")
  expect judge(orchard.habits[0], today).map(it => it.outcome)
    == [:frosted, :met, :sheltered, :frosted, :unfinished]
  orchard.tend(1, :check(on("2027-02-21"), true), today)
  expect judge(orchard.habits[0], today).map(it => it.outcome)
    == [:frosted, :met, :met, :sheltered, :unfinished]
}

test "an orchard reads back as it was saved" (changes: List<(u8, Change)>, today: Day) {
  var orchard = three_trees()
  for (id, change) in changes { orchard.tend(id % 4, change, today) }
  expect json.try_decode<Orchard>(json.encode(orchard)) == orchard
}

test "some other JSON isn't taken for an empty orchard" {
  expect json.try_decode<Orchard>(`{"name": "a package"}`) is none
}
