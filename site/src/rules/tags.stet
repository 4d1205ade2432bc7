// The tags that name a tree's limbs in a close-up.
import locale
import ./calendar { first_of, month_of }
import ./geometry { Point }
import ./layout { Frame, Plot }
import ./shape { Twig }
import ./tree { Tree }

// `at` is the tag's middle, in pixels.
pub data Tag { label: Text, at: Point }

// A tag is tied halfway along its limb, or at the tip until the limb has grown that far.
fn tagged_twigs(tree: Tree) -> List<Twig> {
  var tagged = List<Twig>()
  for i, twig in tree.twigs {
    halfway = twig.depths.0.floor() + 0.55
    is_newest = i == tree.twigs.size - 1
    if twig.depths.0 < halfway and (twig.depths.1 >= halfway or is_newest) { tagged.push(twig) }
  }

  tagged
}

pub fn month_tags(tree: Tree, plot: Plot) -> List<Tag> {
  tagged_twigs(tree)
    .map(twig => Tag { label: label_of(month_of(twig.week)), at: plot.place(twig.wood.to) })
}

fn label_of(month: Int) -> Text {
  first = first_of(month)
  name = locale.month_name(first.month, short: true)
  if first.month == 1 { "{name} {first.year}" } else { name }
}

// A tag for each year's first limb. Its board reaches `reach` across and down from its middle.
pub fn year_tags(tree: Tree, plot: Plot, frame: Frame, reach: Point) -> List<Tag> {
  var tags = List<Tag>()
  for twig in tagged_twigs(tree) {
    label = "{first_of(month_of(twig.week)).year}"
    if tags.last()?.label == label { continue }
    knot = plot.place(twig.wood.to)
    in_frame = Point { ..knot, x: min(max(knot.x, reach.x), frame.width - reach.x) }
    tags.push(Tag { label, at: nearest_clear(in_frame, tags, reach) })
  }

  tags
}

// Looks further and further above and below `wanted`, for a place that none of `tags` covers.
fn nearest_clear(wanted: Point, tags: [Tag], reach: Point) -> Point {
  var shift = 0.0
  loop {
    at = wanted + Point { y: shift }
    is_covered = tags.any(
      tag => (tag.at.x - at.x).abs() < 2.0 * reach.x and (tag.at.y - at.y).abs() < 2.0 * reach.y
    )

    if not is_covered { return at }
    shift = if shift < 0.0 { -shift } else { -shift - 2.0 }
  }
}
