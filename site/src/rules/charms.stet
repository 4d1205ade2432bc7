// The snowflakes, fans and lanterns that tell how a week turned out. Painting and pointing both go
// by the places and sizes here.
import ./calendar { Week }
import ./geometry { Point, toward }
import ./shape { Twig }
import ./weather { Verdict }

pub const snowflake_radius = 10.0
pub const snowflake_line_width = 3.0

// A fan's paper runs from its inner radius to its full one. Its ribs cross at its pivot, and stick
// out behind it by their tail.
pub const fan_radius = 20.0
pub const fan_inner_radius = 7.0
pub const rib_tail = 3.0
pub const rib_width = 1.0

// A lantern is a globe, with a cap above and below. Each begins `cap_offset` from its middle.
pub const lantern_radius = 8.5
pub const cap_offset = 7.6
pub const cap_width = 7.0
pub const cap_height = 2.2
pub const small_lantern_scale = 0.65

// How far below its hook a lantern's middle is.
pub const lantern_drop = 15.0

// The angle from a fan's middle to either edge. `openness` is from 0 to 1.
pub fn fan_spread(openness: F64) -> F64 { 0.16 + 0.95 * openness }

pub type Kind = snowflake | lantern | small_lantern(offset: Point) | fan(openness: F64)

// `origin` is a snowflake's middle, the top of a lantern's cord or a fan's pivot.
pub data Charm { week: Week, kind: Kind, origin: Point, angle: F64 = 0.0 }

pub fn charms_on(twig: Twig, verdict: Verdict) -> List<Charm> {
  (week, shoot) = (twig.week, twig.shoot)
  var charms = List<Charm>()
  match verdict.outcome {
    :frosted => charms.push(Charm { week, kind: :snowflake, origin: shoot.at(1.2) })
    :planned_rest => charms.push(Charm { week, kind: :lantern, origin: shoot.at(0.75) })
    :met | :unfinished | :settling | :sheltered => {}
  }

  if verdict.is_eased() {
    charms.push(Charm { week, kind: :small_lantern(twig.beside()), origin: twig.middle() })
  }

  if verdict.fan != :unearned {
    kind = Kind.fan(if verdict.fan == :waiting { 1.0 } else { 0.0 })
    charms.push(Charm { week, kind, origin: shoot.at(1.1), angle: shoot.angle_at(1.0) })
  }

  charms
}

pub fn Charm.middle(self) -> Point {
  match @kind {
    :snowflake => @origin
    :lantern => @origin + Point { y: lantern_drop }
    :small_lantern(offset) => @origin + offset
    :fan(_) => @origin + toward(@angle, (fan_inner_radius + fan_radius) / 2.0)
  }
}

// Whether a point is within its outline, which takes in the width of its lines, but no cord or
// glow.
pub fn Charm.covers(self, point: Point) -> Bool {
  match @kind {
    :snowflake => (point - @middle()).length() <= snowflake_radius + snowflake_line_width / 2.0
    :lantern => is_on_lantern(point - @middle())
    :small_lantern(_) => is_on_lantern((point - @middle()) / small_lantern_scale)
    :fan(openness) => is_on_fan(point - @origin, @angle, fan_spread(openness))
  }
}

fn is_on_lantern(offset: Point) -> Bool {
  is_within_caps = offset.x.abs() <= cap_width / 2.0 and offset.y.abs() <= cap_offset + cap_height
  offset.length() <= lantern_radius or is_within_caps
}

fn is_on_fan(offset: Point, angle: F64, spread: F64) -> Bool {
  upright = toward(offset.angle() - angle, offset.length())
  reach = if upright.y < 0.0 { fan_radius } else { rib_tail }
  past_edge = upright.x.abs() * spread.cos() - upright.y.abs() * spread.sin()
  max(offset.length() - reach, past_edge) <= rib_width / 2.0
}
