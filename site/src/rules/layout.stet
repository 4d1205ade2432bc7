// Where each tree stands in the picture, and how large it's drawn.
import ./geometry { Point }
import ./tree { Tree }

// The picture's size, in CSS pixels.
pub data Frame { width: F64 = 0.0, height: F64 = 0.0 }
pub Frame is vector

// The meadow begins this far down the frame.
pub const horizon = 0.5

pub data Plot { base: Point, scale: F64, opacity: F64 = 1.0 }

pub fn Plot.place(self, point: Point) -> Point { @base + point * @scale }
pub fn Plot.point_under(self, pixel: Point) -> Point { (pixel - @base) / @scale }

// The room that a tree needs, in its own units. It goes by the twigs, so a check mark can't change
// it.
fn room_for(tree: Tree) -> Frame {
  var room = Frame { width: 330.0, height: 290.0 }
  for twig in tree.twigs {
    for end in [twig.wood.to, twig.shoot.to] {
      room.width = max(room.width, 2.0 * (end.x.abs() + 22.0))
      room.height = max(room.height, 30.0 - end.y)
    }
  }

  room
}

fn fit(tree: Tree, base: Point, cell: Frame) -> Plot {
  room = room_for(tree)
  Plot { base, scale: min(cell.width / room.width, cell.height / room.height) }
}

// Trees take the rows in turn, so that each one behind shows through a gap in the row before it.
// The other columns are shares of the frame's height.
table Rows | count: Int | front: F64 | step: F64 | tree_height: F64 {
  one      | 1          | 0.8        | 0.0       | 0.72
  two      | 2          | 0.88       | 0.32      | 0.44
  three    | 3          | 0.89       | 0.18      | 0.28
}

fn Rows.cell(self, trees: Int, frame: Frame) -> Frame {
  width = frame.width * 0.96 / (1.0 + F64(trees - 1) / F64(@count))
  Frame { width, height: frame.height * @tree_height }
}

pub fn whole_orchard(trees: [Tree], frame: Frame) -> List<Plot> {
  if trees.is_empty() { return [] }
  rows = roomiest_rows(trees.size, frame)
  cell = rows.cell(trees.size, frame)
  List.filled_by(trees.size, i => {
    x = frame.width * 0.02 + cell.width * (0.5 + F64(i) / F64(rows.count))
    y = frame.height * (rows.front - rows.step * F64(i % rows.count))

    // A tree that has the back row to itself can spread into the sky.
    is_alone = trees.size == 3 and rows == :two and i == 1
    fit(trees[i], Point { x, y }, if is_alone { cell * 1.22 } else { cell })
  })
}

fn roomiest_rows(trees: Int, frame: Frame) -> Rows {
  roomiest = Rows.all.filter(rows => rows.count == 1 or rows.count < trees).max_by(rows => {
    cell = rows.cell(trees, frame)
    min(cell.width / 1.3, cell.height).to_int_clamped()
  })

  roomiest else panic("one row always fits")
}
