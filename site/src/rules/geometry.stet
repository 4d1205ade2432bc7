// Points and curves, with y pointing down as it does on a canvas.

pub data Point { x: F64 = 0.0, y: F64 = 0.0 }
pub Point is vector

// The point at `distance` from the origin, where an angle of 0 is straight up and more is
// clockwise.
pub fn toward(angle: F64, distance: F64) -> Point {
  Point { x: angle.sin() * distance, y: -angle.cos() * distance }
}

pub fn Point.length(self) -> F64 { (@x * @x + @y * @y).sqrt() }
pub fn Point.angle(self) -> F64 { @x.atan2(-@y) }
pub fn Point.blend(self, other: Point, share: F64) -> Point { self + (other - self) * share }

// A quadratic Bézier curve, along which `t` runs from 0 to 1.
pub data Curve { from: Point, bend: Point, to: Point }

pub fn Curve.at(self, t: F64) -> Point { @from.blend(@bend, t).blend(@bend.blend(@to, t), t) }

pub fn Curve.angle_at(self, t: F64) -> F64 { (@bend.blend(@to, t) - @from.blend(@bend, t)).angle() }

pub fn Curve.part(self, start: F64, end: F64) -> Curve {
  Curve {
    from: @at(start),
    bend: @from.blend(@bend, start).blend(@bend.blend(@to, start), end),
    to: @at(end),
  }
}

// A number from -1 to 1 that looks random, but is always the same for the same arguments. The
// `salt` tells apart several that are wanted for one thing.
pub fn wobble(seed: Int, index: Int, salt: u32) -> F64 {
  var bits = (u32.wrap(seed) *% 0x9e3779b1) ^ (u32.wrap(index) *% 0x85ebca6b) ^ (salt *% 0xc2b2ae35)
  bits = (bits ^ (bits >> 16)) *% 0x7feb352d
  bits = (bits ^ (bits >> 15)) *% 0x846ca68b
  F64(bits ^ (bits >> 16)) / 2147483648.0 - 1.0
}

// Turns steady progress from 0 to 1 into a move that starts and stops gently.
pub fn ease(t: F64) -> F64 { t * t * (3.0 - 2.0 * t) }
