// A whole tree, in its own units, with the foot of its trunk at the origin.
import browser
import math { tau }
import ../rules/charms { charms_on }
import ../rules/geometry { Point, wobble }
import ../rules/season { Palette, hex }
import ../rules/shape { Twig, trunk }
import ../rules/tree { Tree }
import ../rules/weather { Verdict }
import ./brush { Pen, add_circle, add_line, fill_with, glow, placed, stroke_with }
import ./ornaments {
  add_leaf, blossom_radius, paint_fan, paint_lantern, paint_peach, paint_shelter,
  paint_small_lantern, paint_snowflake,
}
import ./stamps { stamp_for }
import ./wood { paint_bough, paint_wood }

pub fn paint_shadow(pen: Pen, tree: Tree, palette: Palette) {
  reach = 40.0 + 26.0 * F64(tree.twigs.size).sqrt()
  pen.begin_path()
  pen.ellipse(-reach * 0.12, 2, reach, reach * 0.09, 0, 0, tau)
  fill_with(pen, palette.ground.blend(hex(0x30305a), 0.7).css(opacity: 0.18))
}

// Everything that goes behind the blossoms.
pub fn paint_branches(pen: Pen, tree: Tree, palette: Palette) {
  paint_haze(pen, tree, palette)
  paint_leaves(pen, tree, palette)
  paint_nursling(pen, tree, palette)
  paint_wood(pen, tree)
  for i, twig in tree.twigs { paint_weather(pen, twig, tree.verdicts[i]) }
  for twig in tree.fruiting_twigs() { placed(pen, twig.wood.to, 0.0, 1.35, () => paint_peach(pen)) }
}

pub fn paint_blossoms(pen: Pen, tree: Tree) {
  stamp = stamp_for(pen, :blossom, tree.variety, blossom_radius)
  for blossom in tree.blossoms { stamp.press(pen, blossom.at, blossom_radius, blossom.day) }
}

// A wash of color behind the twigs gives the crown some body, except in winter.
fn paint_haze(pen: Pen, tree: Tree, palette: Palette) {
  for radius in [42.0, 29.0] {
    pen.begin_path()
    for twig in tree.twigs {
      add_circle(pen, twig.shoot.at(0.55), radius + 7.0 * wobble(tree.seed, twig.week, 7))
    }

    fill_with(pen, palette.leaf.css(opacity: 0.55 * (palette.leafiness - 0.55)))
  }
}

fn paint_leaves(pen: Pen, tree: Tree, palette: Palette) {
  for layer, color in [palette.leaf, palette.leaf.blend(hex(0xf4f0a0), 0.3)] {
    pen.begin_path()
    for i, twig in tree.twigs {
      if tree.verdicts[i].outcome == :frosted { continue }
      for leaf in 0..4 {
        t = 0.25 * F64(leaf + 1) - 0.12 * F64(layer)
        side = if (leaf + layer) % 2 == 0 { 1.0 } else { -1.0 }
        chance = wobble(tree.seed, twig.week, u32(10 + 4 * layer + leaf))
        angle = twig.shoot.angle_at(t) + side * (1.25 - 0.8 * t) + 0.3 * chance
        add_leaf(pen, twig.shoot.at(t), angle, (29.0 + 5.0 * chance) * palette.leafiness)
      }
    }

    fill_with(pen, color.css())
  }
}

// A tree in its first season has little crown, so it has a stake to lean on and leaves at its fork.
fn paint_nursling(pen: Pen, tree: Tree, palette: Palette) {
  if tree.twigs.size > 13 { return }
  stem = trunk(tree.seed)
  tie = stem.at(0.55)
  pen.begin_path()
  add_line(pen, Point { x: tie.x - 20.0, y: 2.0 }, tie + Point { x: -14.0, y: -16.0 })
  stroke_with(pen, "#c49a62", 3.4)
  pen.begin_path()
  add_line(pen, tie + Point { x: -17.0 }, tie + Point { y: -2.0 })
  stroke_with(pen, "#c8436b", 2.0)
  pen.begin_path()
  for (t, angle) in [(0.7, 1.1), (0.84, -1.0), (0.95, 0.8)] {
    add_leaf(pen, stem.at(t), angle, 12.0 + 16.0 * palette.leafiness)
  }

  fill_with(pen, palette.leaf.css())
}

// What a twig wears tells how its week turned out.
fn paint_weather(pen: Pen, twig: Twig, verdict: Verdict) {
  (shoot, middle) = (twig.shoot, twig.middle())
  match verdict.outcome {
    :sheltered => placed(pen, middle, 0.0, 0.9, () => paint_shelter(pen))
    :frosted => {
      glow(pen, middle, 38.0, "rgb(215 242 255 / 0.95)", "rgb(215 242 255 / 0)")
      paint_bough(pen, shoot, 3.2, 1.8, "#4a90c9")
      paint_bough(pen, shoot, 2.0, 0.8, "#f2fbff")
    }
    :met | :planned_rest | :unfinished | :settling => {}
  }

  for charm in charms_on(twig, verdict) {
    placed(pen, charm.origin, charm.angle, 1.0, () => match charm.kind {
      :snowflake => paint_snowflake(pen)
      :lantern => paint_lantern(pen)
      :small_lantern(offset) => paint_small_lantern(pen, offset)
      :fan(openness) => paint_fan(pen, openness)
    })
  }
}
