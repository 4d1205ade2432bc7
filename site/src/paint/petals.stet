// The petals that have been shaken loose, in the air or in their piles.
import browser
import math { tau }
import ../rules/geometry { Point }
import ../rules/piles { in_flight, resting_place, spacing }
import ./brush { Pen, fill_with }
import ./scene { Scene }
import ./stamps { stamp_for }

// Each petal is in the air for this share of the whole fall.
const flight = 0.5

pub fn paint_petals(pen: Pen, scene: Scene) {
  largest = scene.piles.map(pile => pile.size).max() else return
  gap = spacing(largest, scene.frame)
  landed_size = max(gap * 1.15, 2.0)
  stamps = scene.trees.map(tree => stamp_for(pen, :petal, tree.variety, landed_size))
  for weekday, pile in scene.piles {
    reach = gap * (F64(pile.size).sqrt() + 1.0) * scene.fall
    paint_shade(pen, resting_place(weekday, 0, gap, scene.frame) + Point { y: gap }, reach)
    for rank, petal in pile {
      // The petals at the bottom of a pile set out first.
      share = min((scene.fall - (1.0 - flight) * F64(rank) / F64(largest)) / flight, 1.0)
      if share <= 0.0 { break }
      place =
        scene.trees.find_where(tree => tree.id == petal.tree_id) else panic("a petal has a tree")
      plot = scene.plots[place]
      to = resting_place(weekday, rank, gap, scene.frame)
      size = 4.0 * plot.scale * (1.0 - share) + landed_size * share
      turn = rank * 5 + (share * 30.0).to_int_clamped()
      stamps[place].press(pen, in_flight(plot.place(petal.from), to, share, petal.day), size, turn)
    }
  }
}

fn paint_shade(pen: Pen, middle: Point, reach: F64) {
  pen.begin_path()
  pen.ellipse(middle.x, middle.y, reach, reach * 0.13, 0, 0, tau)
  fill_with(pen, "rgb(50 30 60 / 0.2)")
}
