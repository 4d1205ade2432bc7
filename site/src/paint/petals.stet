// The petals that have been shaken loose, in the air or in their piles.
import browser
import math { tau }
import ../rules/geometry { Point, wobble }
import ../rules/piles { in_flight, resting_place, spacing }
import ./brush { Pen, fill_with }
import ./ornaments { paint_petal }
import ./scene { Scene }

// Each petal is in the air for this share of the whole fall.
const flight = 0.5

pub fn paint_petals(pen: Pen, scene: Scene) {
  largest = scene.piles.map(pile => pile.size).max() else return
  gap = spacing(largest, scene.frame)
  for weekday, pile in scene.piles {
    paint_shade(
      pen,
      resting_place(weekday, 0, gap, scene.frame),
      gap * (F64(pile.size).sqrt() + 1.0) * scene.fall,
      gap,
    )
    for rank, petal in pile {
      // The petals at the bottom of a pile set out first.
      share = min((scene.fall - (1.0 - flight) * F64(rank) / F64(largest)) / flight, 1.0)
      if share <= 0.0 { break }
      place = scene.trees.find_where(tree => tree.id == petal.tree_id) else continue
      plot = scene.plots[place]
      at = in_flight(
        plot.place(petal.from),
        resting_place(weekday, rank, gap, scene.frame),
        share,
        petal.day,
      )
      size = 4.0 * plot.scale * (1.0 - share) + max(gap * 1.15, 2.0) * share
      paint_petal(
        pen,
        at,
        3.0 * wobble(weekday, rank, 3) + 8.0 * share,
        size,
        scene.trees[place].variety,
      )
    }
  }
}

fn paint_shade(pen: Pen, foot: Point, reach: F64, gap: F64) {
  pen.begin_path()
  pen.ellipse(foot.x, foot.y + gap, reach, reach * 0.13, 0, 0, tau)
  fill_with(pen, "rgb(50 30 60 / 0.2)")
}
