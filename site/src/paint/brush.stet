// Small strokes that every painter uses.
import browser
import math { tau }
import ../rules/geometry { Point }

pub type Pen = CanvasRenderingContext2D

// Adds a circle to the path, without a line from where the pen was.
pub fn add_circle(pen: Pen, center: Point, radius: F64) {
  pen.move_to(center.x + radius, center.y)
  pen.arc(center.x, center.y, radius, 0, tau)
}

pub fn add_line(pen: Pen, from: Point, to: Point) {
  pen.move_to(from.x, from.y)
  pen.line_to(to.x, to.y)
}

pub fn curve_to(pen: Pen, bend: Point, to: Point) {
  pen.quadratic_curve_to(bend.x, bend.y, to.x, to.y)
}

pub fn fill_with(pen: Pen, color: Str) {
  pen.fill_style = color
  pen.fill()
}

pub fn stroke_with(pen: Pen, color: Str, width: F64) {
  pen.stroke_style = color
  pen.line_width = width
  pen.line_cap = :round
  pen.stroke()
}

pub fn disc(pen: Pen, center: Point, radius: F64, color: Str) {
  pen.begin_path()
  add_circle(pen, center, radius)
  fill_with(pen, color)
}

// A disc that fades out toward its edge. `color` and `clear` differ only in their opacity.
pub fn glow(pen: Pen, center: Point, radius: F64, color: Str, clear: Str) {
  light = pen.create_radial_gradient(center.x, center.y, 0, center.x, center.y, radius)
  light.add_color_stop(0, color)
  light.add_color_stop(1, clear)
  pen.begin_path()
  add_circle(pen, center, radius)
  pen.fill_style = light
  pen.fill()
}

// Paints around an origin that has been moved, turned and scaled.
pub fn placed(pen: Pen, origin: Point, angle: F64, scale: F64, paint: fn()) {
  pen.save()
  pen.translate(origin.x, origin.y)
  pen.rotate(angle)
  pen.scale(scale, scale)
  paint()
  pen.restore()
}
