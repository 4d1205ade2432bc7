// A tree's trunk, limbs and twigs. Wood thickens with age, around a line that never moves.
import browser
import math { pi }
import ../rules/geometry { Curve, Point, toward }
import ../rules/shape { trunk }
import ../rules/tree { Tree }
import ./brush { Pen, add_circle, curve_to, fill_with }

const bark = "#54362f"

// Half the thickness of wood that's `weeks` old, and `depth` limbs out from the trunk.
fn girth(weeks: Int, depth: F64) -> F64 { 1.3 + 1.15 * F64(weeks).sqrt() / (1.0 + 0.8 * depth) }

pub fn paint_wood(pen: Pen, tree: Tree) {
  age = tree.twigs.size
  paint_trunk(pen, trunk(tree.seed), girth(age, 0.0))
  for i, twig in tree.twigs {
    end = girth(age - i - 1, twig.depths.1)
    paint_bough(pen, twig.wood, girth(age - i, twig.depths.0), end, bark)
    paint_bough(pen, twig.shoot, min(end, 2.3), 0.7, bark)
  }
}

fn paint_trunk(pen: Pen, line: Curve, girth_at_fork: F64) {
  paint_bough(pen, line.part(0.25, 1.0), girth_at_fork * 1.26, girth_at_fork * 1.1, bark)

  // The roots flare out where the trunk meets the ground.
  (knee, across) = (line.at(0.3), Point { x: girth_at_fork * 1.25 })
  pen.begin_path()
  pen.move_to(knee.x - across.x, knee.y)
  curve_to(pen, line.at(0.04) - across, across * -2.3)
  curve_to(pen, Point { y: girth_at_fork * 0.8 }, across * 2.3)
  curve_to(pen, line.at(0.04) + across, knee + across)
  fill_with(pen, bark)

  // The sun is on the right.
  lit = line.part(0.12, 0.92)
  shift = Point { x: girth_at_fork * 0.55 }
  light = Curve { from: lit.from + shift, bend: lit.bend + shift, to: lit.to + shift }
  paint_bough(pen, light, girth_at_fork * 0.3, girth_at_fork * 0.12, "#77503f")
}

// A curve that tapers from one half thickness to another, and has round ends.
pub fn paint_bough(pen: Pen, line: Curve, start: F64, end: F64, color: Str) {
  near = toward(line.angle_at(0.0) + pi / 2.0, start)
  middle = toward(line.angle_at(0.5) + pi / 2.0, (start + end) / 2.0)
  far = toward(line.angle_at(1.0) + pi / 2.0, end)
  pen.begin_path()
  pen.move_to(line.from.x - near.x, line.from.y - near.y)
  curve_to(pen, line.bend - middle, line.to - far)
  pen.line_to(line.to.x + far.x, line.to.y + far.y)
  curve_to(pen, line.bend + middle, line.from + near)
  add_circle(pen, line.from, start)
  add_circle(pen, line.to, end)
  fill_with(pen, color)
}
