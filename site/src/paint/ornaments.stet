// The small things that hang on a tree. Each is drawn around the origin, in the tree's own units.
import browser
import math { pi, tau }
import ../rules/charms {
  cap_height, cap_offset, cap_width, fan_inner_radius, fan_radius, fan_spread, lantern_drop,
  lantern_radius, rib_tail, rib_width, small_lantern_scale, snowflake_line_width, snowflake_radius,
}
import ../rules/geometry { Point, toward }
import ../rules/habit { Variety }
import ./brush { Pen, add_circle, add_line, curve_to, disc, fill_with, glow, placed, stroke_with }

pub const blossom_radius = 7.5

pub data Tint { petal: Literal, edge: Literal }

pub table tint_of(variety: Variety) -> Tint {
  :blush   => Tint { petal: "#ffc2d4", edge: "#d9678f" }
  :crimson => Tint { petal: "#f2648a", edge: "#a82652" }
  :ivory   => Tint { petal: "#fffaf3", edge: "#c9909a" }
  :coral   => Tint { petal: "#ffab8f", edge: "#cf5f45" }
  :lilac   => Tint { petal: "#dcc0f7", edge: "#8f62bf" }
}

pub fn paint_blossom(pen: Pen, at: Point, turn: F64, scale: F64, variety: Variety) {
  radius = blossom_radius * scale
  pen.begin_path()
  for petal in 0..5 {
    add_circle(pen, at + toward(turn + tau * F64(petal) / 5.0, radius * 0.55), radius * 0.42)
  }

  // The fill covers the inner half of the line, which leaves an outline round the whole flower.
  stroke_with(pen, tint_of(variety).edge, radius * 0.17)
  fill_with(pen, tint_of(variety).petal)
  disc(pen, at, radius * 0.27, "#f5b731")
}

pub fn paint_petal(pen: Pen, at: Point, turn: F64, size: F64, variety: Variety) {
  (stalk, notch) = (at - toward(turn, size), at + toward(turn, size * 0.7))
  pen.begin_path()
  pen.move_to(stalk.x, stalk.y)
  for (near, far, end) in [(-1.7, -0.4, notch), (0.4, 1.7, stalk)] {
    (a, b) = (at + toward(turn + near, size * 1.4), at + toward(turn + far, size * 1.4))
    pen.bezier_curve_to(a.x, a.y, b.x, b.y, end.x, end.y)
  }

  stroke_with(pen, tint_of(variety).edge, size * 0.2)
  fill_with(pen, tint_of(variety).petal)
}

// Adds a long, pointed leaf to the path.
pub fn add_leaf(pen: Pen, stalk: Point, angle: F64, length: F64) {
  pen.move_to(stalk.x, stalk.y)
  curve_to(pen, stalk + toward(angle - 0.55, length * 0.6), stalk + toward(angle, length))
  curve_to(pen, stalk + toward(angle + 0.45, length * 0.5), stalk)
}

pub fn paint_sprig(pen: Pen) {
  pen.begin_path()
  add_leaf(pen, Point { x: -4.0 }, 0.6, 30.0)
  add_leaf(pen, Point { x: -4.0 }, -0.55, 17.0)
  fill_with(pen, "#5d9e4b")
}

pub fn paint_peach(pen: Pen) {
  skin = pen.create_linear_gradient(-6, 3, 7, 17)
  skin.add_color_stop(0, "#ffd884")
  skin.add_color_stop(0.55, "#ff9d5c")
  skin.add_color_stop(1, "#e8544a")
  pen.begin_path()
  pen.move_to(0, 4)
  pen.bezier_curve_to(-10, -1, -12, 15, 0, 19)
  pen.bezier_curve_to(12, 15, 10, -1, 0, 4)
  pen.fill_style = skin
  pen.fill()
  pen.begin_path()
  pen.move_to(0, 0)
  pen.quadratic_curve_to(-0.5, 5, 2.2, 13)
  stroke_with(pen, "rgb(170 70 40 / 0.55)", 0.9)
}

// A folding fan, with its pivot at the origin. `openness` is from 0 to 1.
pub fn paint_fan(pen: Pen, openness: F64) {
  half = fan_spread(openness)
  pen.begin_path()
  pen.arc(0, 0, fan_radius, -pi / 2.0 - half, -pi / 2.0 + half)
  pen.arc(0, 0, fan_inner_radius, -pi / 2.0 + half, -pi / 2.0 - half, true)
  pen.close_path()
  fill_with(pen, "#149c93")
  pen.begin_path()
  pen.arc(0, 0, fan_radius - rib_width / 2.0, -pi / 2.0 - half, -pi / 2.0 + half)
  ribs = if openness < 0.5 { 1 } else { 5 }
  for rib in 0..=ribs {
    angle = half * (2.0 * F64(rib) / F64(ribs) - 1.0)
    add_line(pen, toward(angle, -rib_tail), toward(angle, fan_radius))
  }

  stroke_with(pen, "#ffe39a", rib_width)
}

// The warm breeze that fans leave round the twig that they sheltered.
pub fn paint_shelter(pen: Pen) {
  glow(pen, Point {}, 36.0, "rgb(90 225 205 / 0.7)", "rgb(90 225 205 / 0)")
  pen.begin_path()
  for gust in 0..3 {
    angle = tau * F64(gust) / 3.0
    start = toward(angle, 17.0)
    pen.move_to(start.x, start.y)
    curve_to(pen, toward(angle + 0.9, 33.0), toward(angle + 1.75, 26.0))
  }

  stroke_with(pen, "#149c93", 1.8)
}

pub fn paint_lantern(pen: Pen, is_lit: Bool = true) {
  middle = Point { y: lantern_drop }
  if is_lit {
    glow(pen, middle, 22.0, "rgb(255 226 140 / 0.8)", "rgb(255 226 140 / 0)")
  }

  pen.begin_path()
  add_line(pen, Point {}, Point { y: 28.0 })
  stroke_with(pen, "#5b3a35", 1.0)
  disc(pen, middle, lantern_radius, "#4f4a9e")

  // A crescent moon is a pale disc, with most of it painted over.
  disc(pen, middle, 5.2, "#ffeab0")
  disc(pen, middle + Point { x: 2.6, y: -1.4 }, 4.4, "#4f4a9e")
  pen.fill_style = "#d9a441"
  pen.fill_rect(-cap_width / 2.0, middle.y - cap_offset - cap_height, cap_width, cap_height)
  pen.fill_rect(-cap_width / 2.0, middle.y + cap_offset, cap_width, cap_height)
}

// A small lantern, on a cord from the origin. `middle` is where its moon is.
pub fn paint_small_lantern(pen: Pen, middle: Point, is_lit: Bool = true) {
  scale = small_lantern_scale
  hook = middle - Point { y: lantern_drop * scale }
  pen.begin_path()
  add_line(pen, Point {}, hook)
  stroke_with(pen, "#5b3a35", scale)
  placed(pen, hook, 0.0, scale, () => paint_lantern(pen, is_lit: is_lit))
}

pub fn paint_snowflake(pen: Pen) {
  pen.begin_path()
  for arm in 0..6 {
    angle = tau * F64(arm) / 6.0
    add_line(pen, Point {}, toward(angle, snowflake_radius))
    for barb in [-0.9, 0.9] {
      add_line(pen, toward(angle, 6.0), toward(angle, 6.0) + toward(angle + barb, 3.2))
    }
  }

  stroke_with(pen, "#4a90c9", snowflake_line_width)
  stroke_with(pen, "#f2fbff", 1.3)
}
