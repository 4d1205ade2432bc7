import messages
import ./calendar { date_of }
import ./fixtures { kept, on }
import ./layout { close_in, whole_orchard }
import ./tree { grow }

with Intl = messages.English {}

const life_size = Plot { base: Point { x: 1000.0, y: 1000.0 }, scale: 1.0 }
const reach = Point { x: 18.0, y: 9.0 }

test "each limb has one tag, even if it has only one twig" {
  tree = grow(kept("2026-11-25", 3, ""), on("2027-03-01"))
  expect month_tags(tree, life_size).map(tag => tag.label)
    == ["Nov", "Dec", "Jan 2027", "Feb", "Mar"]
}

test "each year's tag is on its first limb" {
  tree = grow(kept("2024-02-25", 3, ""), on("2027-03-01"))
  months = month_tags(tree, life_size)
  years = year_tags(tree, life_size, Frame { width: 2000.0, height: 2000.0 }, reach)
  expect years.map(tag => tag.label) == ["2024", "2025", "2026", "2027"]
  expect years.map(tag => tag.at) == [0, 11, 23, 35].map(limb => months[limb].at)
}

type Age = Int where 0 <= it <= 3653

test "on a small phone, every year's tag is in the picture, and none covers another" (
  id: Int,
  age: Age,
) {
  (today, frame) = (on("2027-03-01"), Frame { width: 296.0, height: 320.0 })
  tree = grow(kept("{date_of(today - age)}", 3, "", id: id), today)
  plot = close_in(whole_orchard([tree], frame), 0, tree, frame, 1.0)[0]
  tags = year_tags(tree, plot, frame, reach)
  expect tags.size == 2028 - first_of(month_of(tree.twigs[0].week)).year
  for i, tag in tags {
    expect 18.0 <= tag.at.x <= 278.0 and 9.0 <= tag.at.y <= 311.0
    for other in tags[..i] {
      expect (tag.at.x - other.at.x).abs() >= 36.0 or (tag.at.y - other.at.y).abs() >= 18.0
    }
  }
}
