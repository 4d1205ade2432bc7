import ./fixtures { kept, on }
import ./tree { grow }

test "the petals of several trees share the piles, with the oldest at the bottom" {
  habits = [kept("2027-02-01", 2, "x.x.... x.....x"), kept("2027-02-03", 2, "....x xx", id: 2)]
  piles = sort_into_piles(petals_of(habits.map(habit => grow(habit, on("2027-03-01")))))
  expect piles.map(pile => pile.size) == [3, 1, 1, 0, 0, 0, 2]
  expect piles[6].map(petal => petal.tree_id) == [2, 1]
}

test "however large a pile is, it stays over its own label" (weekday: Weekday, size: u16) {
  frame = Frame { width: 350.0, height: 380.0 }
  count = Int(size % 3000)
  for rank in 0..count {
    at = resting_place(weekday, rank, spacing(count, frame), frame)
    expect 50.0 * F64(weekday) < at.x < 50.0 * F64(weekday + 1)
    expect 250.0 < at.y < frame.height - label_height
  }
}
