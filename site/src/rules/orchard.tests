import ./fixtures { kept, on }

fn three_trees() -> Orchard {
  var orchard = Orchard()
  for id, name in ["Run", "Read", "Élan"] {
    orchard.plant(kept("2027-02-01", 3, "x.x", name: name, id: id), id)
  }

  orchard
}

test "a tree that's removed can be put back in its place, but only once" {
  var orchard = three_trees()
  second = orchard.habits[1]
  orchard.remove(second.id)
  expect orchard.habits.map(it => it.name) == ["Run", "Élan"]
  orchard.plant(second, 1)
  orchard.plant(second, 1)
  expect orchard == three_trees()
}

test "a name is taken whatever its case, except by the habit that has it" {
  expect three_trees().has_name("élan", none)
  expect not three_trees().has_name("élan", 2)
  expect not three_trees().has_name("Swim", none)
}

test "an orchard reads back as it was saved" (changes: List<(u8, Change)>, today: Day) {
  var orchard = three_trees()
  for (id, change) in changes { orchard.tend(id % 4, change, today) }
  expect json.try_decode<Orchard>(json.encode(orchard)) == orchard
}

test "some other JSON isn't taken for an empty orchard" {
  expect json.try_decode<Orchard>(`{"name": "a package"}`) is none
}
