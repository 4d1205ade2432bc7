// Where a tree's wood and blossoms go. Nothing here is given a check mark or today's date, which is
// why growth never moves.
//
// The crown grows outward in rings of 3, 5, 7 and more limbs, with one limb for each month. Each
// week lengthens its month's limb, and adds a twig that has a place for each of its seven days.
import ./calendar { Week, Weekday, first_week_of, month_of }
import ./geometry { Curve, Point, toward, wobble }

const trunk_height = 120.0
const ring_width = 94.0
const twig_length = 56.0

// How far along its shoot a twig's middle is. That's past halfway, among its blossoms.
const twig_middle = 0.6

// Don't make this exactly pi / 2. No shape is saved, and each tree is worked out afresh from the
// numbers in this file, so that would move everyone's twigs and blossoms.
const quarter_turn = 1.57

pub data Twig {
  week: Week,
  // The stretch of limb that grew this week, and the shoot at the end of it.
  wood: Curve,
  shoot: Curve,
  // How far that stretch's two ends are from the trunk, counted in limbs.
  depths: (F64, F64),
}

// A limb's ring counts from 1, and its side from the middle of that ring. Ring 0 is the trunk.
data Seat { ring: Int, side: Int }

// A ring fills from the middle outward, on each side in turn, so that the crown stays balanced.
fn seat_of(seed: Int, limb: Int) -> Seat {
  ring = (limb + 1).isqrt()
  order = limb + 1 - ring * ring
  distance = (order + 1) / 2
  is_left = (order % 2 == 0) == (wobble(seed, ring, 1) < 0.0)
  Seat { ring, side: if is_left { -distance } else { distance } }
}

// The nearest seat in the ring before.
fn Seat.parent(self) -> Seat {
  side = F64(@side * (@ring - 1)) / F64(@ring)
  Seat { ring: @ring - 1, side: side.round().to_int_clamped() }
}

fn Seat.wobble(self, seed: Int, salt: u32) -> F64 {
  // The seat's number is only hashed, so it may wrap.
  wobble(seed, (@ring * (@ring + 1)) +% @side, salt)
}

pub fn trunk(seed: Int) -> Curve {
  lean = wobble(seed, 0, 2)
  Curve {
    from: Point {},
    bend: Point { x: -22.0 * lean, y: -trunk_height * 0.55 },
    to: Point { x: 12.0 * lean, y: -trunk_height },
  }
}

fn tip(seed: Int, seat: Seat) -> Point {
  fork = trunk(seed).to
  if seat.ring == 0 { return fork }
  ring = F64(seat.ring)
  spread = 1.22 - 0.46 / ring
  angle = spread * (F64(seat.side) + 0.24 * seat.wobble(seed, 3)) / ring
  fork + toward(angle, ring_width * (ring + 0.25 + 0.14 * seat.wobble(seed, 4)))
}

fn limb_at(seed: Int, seat: Seat) -> Curve {
  (from, to) = (tip(seed, seat.parent()), tip(seed, seat))
  heading = (to - from).angle()

  // A limb sets out sideways, and then turns up toward the light.
  bow = 16.0 * heading.sin() + 18.0 * seat.wobble(seed, 5)
  Curve { from, bend: from.blend(to, 0.5) + toward(heading + quarter_turn, bow), to }
}

// A limb's two ends stay on its line, since other limbs join it there.
fn joint(limb: Curve, t: F64, side: F64) -> Point {
  limb.at(t) + toward(limb.angle_at(t) + side * quarter_turn, 12.0 * t * (1.0 - t))
}

pub fn twig_of(seed: Int, planted: Week, week: Week) -> Twig {
  require planted <= week

  month = month_of(week)
  seat = seat_of(seed, month - month_of(planted))
  first = max(first_week_of(month), planted)
  weeks = F64(first_week_of(month + 1) - first)
  (start, end) = (F64(week - first) / weeks, F64(week - first + 1) / weeks)
  limb = limb_at(seed, seat)

  // Twigs take each side in turn, and the limb kinks toward each one.
  side = if week % 2 == 0 { 1.0 } else { -1.0 }
  wood = Curve {
    ..limb.part(start, end),
    from: joint(limb, start, -side),
    to: joint(limb, end, side),
  }

  heading = limb.angle_at(end) + side * (0.95 + 0.2 * wobble(seed, week, 6))
  bend = wood.to + toward(heading, twig_length * 0.5)
  shoot = Curve { from: wood.to, bend, to: bend + toward(heading - side * 0.4, twig_length * 0.5) }
  Twig { week, wood, shoot, depths: (F64(seat.ring - 1) + start, F64(seat.ring - 1) + end) }
}

pub fn Twig.middle(self) -> Point { @shoot.at(twig_middle) }

// A place under the twig that's clear of its blossoms, as an offset from its middle.
pub fn Twig.beside(self) -> Point {
  across = toward(@shoot.angle_at(twig_middle) + quarter_turn, 21.0)
  if across.y < 0.0 { across * -1.0 } else { across }
}

// Monday blooms at the foot of the twig and Sunday at its tip, with the days on alternate sides.
pub fn Twig.spot(self, weekday: Weekday) -> Point {
  t = 0.22 + 0.13 * F64(weekday)
  side = if weekday % 2 == 0 { quarter_turn } else { -quarter_turn }
  @shoot.at(t) + toward(@shoot.angle_at(t) + side, 5.5)
}
