// There can be thousands of blossoms and petals in a frame. Copying a small picture is much quicker
// than outlining each one, so each kind is painted once, at a few turns, and then stamped.
import browser
import math { tau }
import ../rules/geometry { Point }
import ../rules/habit { Variety }
import ./brush { Pen }
import ./ornaments { blossom_radius, paint_blossom, paint_petal }

pub type Shape = blossom | petal

const turns = 12

// Each cell has a margin, so that its neighbor doesn't bleed in when it's scaled.
const cell_per_radius = 2.6

// A row of square cells, with the shape at a different turn in each.
pub type Stamp { sheet: HTMLCanvasElement, cell: Int }

var made = Map<(Shape, Variety, Int), Stamp>()

// How many sheets have been wiped by a restart of the browser's graphics. Whatever was stamped
// meanwhile has to be painted again.
pub var wipes = 0

// A stamp that's sharp at up to `radius`, in the pen's present units.
pub fn stamp_for(pen: Pen, shape: Shape, variety: Variety, radius: F64) -> Stamp {
  pixels = radius * cell_per_radius * pen.get_transform().a
  cell = [16, 32, 64, 128].first_where(size => F64(size) >= pixels) else 256
  if @made.get((shape, variety, cell)) is some(stamp) { return stamp }
  stamp = make(shape, variety, cell)
  @made[(shape, variety, cell)] = stamp
  discard_once_wiped(stamp.sheet, (shape, variety, cell))
  stamp
}

action discard_once_wiped(sheet: HTMLCanvasElement, key: (Shape, Variety, Int)) {
  overlap if running

  _ = await sheet.next_contextrestored()
  _ = @made.swap_remove(key)
  @wipes += 1
}

fn make(shape: Shape, variety: Variety, cell: Int) -> Stamp {
  sheet = document.create_element("canvas")
  sheet.width = cell * turns
  sheet.height = cell
  pen = sheet.get_context("2d") else panic("a new canvas has a 2D context")
  radius = F64(cell) / cell_per_radius
  for turn in 0..turns {
    middle = Point { x: F64(turn) + 0.5, y: 0.5 } * F64(cell)
    angle = tau * F64(turn) / F64(turns)
    match shape {
      :blossom => paint_blossom(pen, middle, angle, radius / blossom_radius, variety)
      :petal => paint_petal(pen, middle, angle, radius, variety)
    }
  }

  Stamp { sheet, cell }
}

// `turn` counts twelfths of a circle.
pub fn Stamp.press(self, pen: Pen, at: Point, radius: F64, turn: Int) {
  side = radius * cell_per_radius
  pen.draw_image(
    @sheet,
    turn.floor_mod(turns) * @cell,
    0,
    @cell,
    @cell,
    at.x - side / 2.0,
    at.y - side / 2.0,
    side,
    side,
  )
}
