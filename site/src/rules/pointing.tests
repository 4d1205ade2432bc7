import ./fixtures { kept, on }
import ./geometry { toward }
import ./rest { Span }
import ./tree { grow }

type Kind = missed | met | beaten | eased | planned_rest

// A tree that lives through these weeks several times, so that its crown is crowded.
fn tree_of(id: Int, weeks: [Kind]) -> Tree {
  var habit = kept("2026-01-05", 2, "", id: id), monday = on("2026-01-05")
  for kind in [1, 2, 3, 4].flat_map(_ => weeks) {
    (checks, rest_days) = match kind {
      :missed => (0, 0)
      :met => (2, 0)
      :beaten => (3, 0)
      :eased => (monday % 4, 2)
      :planned_rest => (0, 7)
    }

    for day in monday..monday + checks { habit.set_check(day, true, day) }
    for day in monday..monday + rest_days {
      habit.set_rest(Span { first: day, last: day }, true, monday)
    }

    monday += 7
  }

  grow(habit, monday)
}

// The middles of the snowflake, fan and lantern that a twig has.
fn middles(tree: Tree, i: Int) -> List<Point> {
  (twig, verdict) = (tree.twigs[i], tree.verdicts[i])
  [
    (verdict.outcome == :frosted, twig.shoot.at(1.2)),
    (verdict.outcome == :planned_rest, twig.shoot.at(0.75) + Point { y: 15.0 }),
    (verdict.is_eased(), twig.shoot.at(0.6) + twig.beside()),
    (verdict.fan != :unearned, twig.shoot.at(1.1) + toward(twig.shoot.angle_at(1.0), 13.5)),
  ].filter_map(((has_one, middle)) => if has_one { middle } else { none })
}

test "on any tree, the middle of each snowflake, fan and lantern tells of its own week" (
  id: Int,
  weeks: List<Kind>,
) {
  tree = tree_of(id, weeks)
  for i, twig in tree.twigs {
    for middle in middles(tree, i) { expect week_at(tree, middle) == twig.week }
  }
}

test "near a charm, the nearest one that covers the point answers, or else the nearest twig" (
  id: Int,
  weeks: List<Kind>,
  which: u8,
  turn: u8,
  reach: u8,
) {
  tree = tree_of(id, weeks)
  charms = tree.twigs.flat_map(it => charms_on(it, tree.verdicts[it.week - tree.twigs[0].week]))
  if charms.is_empty() { return }
  point = charms[which % charms.size].middle() + toward(F64(turn), F64(reach % 25))
  var (week, nearest) = (twig_near(tree, point)?.week, 1000.0)
  for charm in charms {
    gap = (charm.middle() - point).length()
    if charm.covers(point) and gap < nearest {
      (week, nearest) = (charm.week, gap)

      // The page asks for a week only where the pointer is over the tree.
      expect touches(tree, point)
    }
  }

  expect week_at(tree, point) == week
}
