import ./fixtures { kept, on }
import ./tree { grow }

type TreeCount = Int where 1 <= it <= 12

test "every blossom of every tree is inside the frame" (count: TreeCount, is_phone: Bool, age: u8) {
  frame = if is_phone {
    Frame { width: 360.0, height: 380.0 }
  } else {
    Frame { width: 900.0, height: 620.0 }
  }

  days = Int(age) * 3
  trees = List.filled_by(
    count,
    id => grow(kept("2025-01-01", 3, "x".repeat(days), id: id), on("2025-01-01") + days),
  )
  for i, plot in whole_orchard(trees, frame) {
    for blossom in trees[i].blossoms {
      at = plot.place(blossom.at)
      expect 0.0 < at.x < frame.width and 0.0 < at.y < frame.height
    }
  }
}

test "check marks never move a tree or change its size" (marks: List<Bool>, id: Int, age: u8) {
  frame = Frame { width: 900.0, height: 620.0 }
  diary = marks.map(is_done => if is_done { "x" } else { "." }).join("")
  views = ["", diary].map(checked => {
    trees = [kept("2027-01-20", 2, checked, id: id), kept("2026-12-01", 2, "x")].map(
      habit => grow(habit, on("2027-01-20") + age)
    )
    far = whole_orchard(trees, frame)
    (far, close_in(far, 0, trees[0], frame, 1.0))
  })

  expect views[0] == views[1]
}
