// What the pointer is over.
import ./calendar { Week }
import ./charms { Charm, charms_on }
import ./geometry { Point }
import ./layout { Plot }
import ./shape { Twig, trunk }
import ./tree { Tree }

// A charm tells of its own week, whatever lies over or under it. Of several, the one whose middle
// is nearest does.
pub fn week_at(tree: Tree, point: Point) -> Week? {
  var covering = List<Charm>()
  for i, twig in tree.twigs {
    covering.append(charms_on(twig, tree.verdicts[i]).filter(charm => charm.covers(point)))
  }

  // A key has to be a whole number, so this one counts millionths.
  nearest = covering.min_by(charm => ((charm.middle() - point).length() * 1e6).to_int_clamped())
  nearest?.week else twig_near(tree, point)?.week
}

// The twig that has the nearest day to a point, unless that's out of reach.
fn twig_near(tree: Tree, point: Point) -> Twig? {
  nearest = try tree.twigs.min_by(twig => distance(twig, point))
  if distance(nearest, point) < 36 { nearest } else { none }
}

fn distance(twig: Twig, point: Point) -> Int {
  [0, 1, 2, 3, 4, 5, 6].map(weekday => (twig.spot(weekday) - point).length().to_int_clamped()).min()
    else 0
}

// The position of the tree at a pixel. Where crowns overlap, it's the one in front.
pub fn tree_at(trees: [Tree], plots: [Plot], pixel: Point) -> Int? {
  List
    .filled_by(trees.size, i => i)
    .filter(i => plots[i].opacity > 0.0 and touches(trees[i], plots[i].point_under(pixel)))
    .max_by(i => plots[i].base.y.to_int_clamped())
}

fn touches(tree: Tree, point: Point) -> Bool {
  is_by_trunk = point.x.abs() < 60.0 and trunk(tree.seed).to.y - 40.0 < point.y < 55.0
  not tree.twigs.is_empty() and (is_by_trunk or twig_near(tree, point) is not none)
}
