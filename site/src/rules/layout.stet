// Where each tree stands in the picture, and how large it's drawn.
import ./geometry { Point }
import ./tree { Tree }

// The picture's size, in CSS pixels.
pub data Frame { width: F64 = 0.0, height: F64 = 0.0 }
pub Frame is vector

// The meadow begins this far down the frame.
pub const horizon = 0.5

pub data Plot { base: Point, scale: F64, opacity: F64 = 1.0 }

pub fn Plot.place(self, point: Point) -> Point { @base + point * @scale }
pub fn Plot.point_under(self, pixel: Point) -> Point { (pixel - @base) / @scale }

// The room that a tree needs, in its own units. It goes by the twigs, so a check mark can't change
// it.
fn room_for(tree: Tree) -> Frame {
  var room = Frame { width: 330.0, height: 290.0 }
  for twig in tree.twigs {
    for end in [twig.wood.to, twig.shoot.to] {
      room.width = max(room.width, 2.0 * (end.x.abs() + 22.0))
      room.height = max(room.height, 30.0 - end.y)
    }
  }

  room
}

fn fit(tree: Tree, base: Point, cell: Frame) -> Plot {
  room = room_for(tree)
  Plot { base, scale: min(cell.width / room.width, cell.height / room.height) }
}

// Trees take the rows in turn, so that each one behind shows through a gap in the row before it.
// The other columns are shares of the frame's height.
table Rows | count: Int | front: F64 | step: F64 | tree_height: F64 {
  one      | 1          | 0.8        | 0.0       | 0.72
  two      | 2          | 0.88       | 0.32      | 0.44
  three    | 3          | 0.89       | 0.18      | 0.28
}

fn Rows.cell(self, trees: Int, frame: Frame) -> Frame {
  width = frame.width * 0.96 / (1.0 + F64(trees - 1) / F64(@count))
  Frame { width, height: frame.height * @tree_height }
}

pub fn whole_orchard(trees: [Tree], frame: Frame) -> List<Plot> {
  if trees.is_empty() { return [] }
  rows = roomiest_rows(trees.size, frame)
  cell = rows.cell(trees.size, frame)
  plots = List.filled_by(trees.size, i => {
    x = frame.width * 0.02 + cell.width * (0.5 + F64(i) / F64(rows.count))
    y = frame.height * (rows.front - rows.step * F64(i % rows.count))

    // A tree that has the back row to itself can spread into the sky.
    is_alone = trees.size == 3 and rows == :two and i == 1
    fit(trees[i], Point { x, y }, if is_alone { cell * 1.22 } else { cell })
  })

  // If each tree filled its cell, a sapling would stand as tall as its elders.
  smallest = plots.map(plot => plot.scale).min() else panic("there's a tree")
  plots.map(plot => Plot { ..plot, scale: (smallest * 1.3).clamp(plot.scale * 0.68, plot.scale) })
}

fn roomiest_rows(trees: Int, frame: Frame) -> Rows {
  roomiest = Rows.all.filter(rows => rows.count == 1 or rows.count < trees).max_by(rows => {
    cell = rows.cell(trees, frame)
    min(cell.width / 1.3, cell.height).to_int_clamped()
  })

  roomiest else panic("one row always fits")
}

// The plots on the way from the whole orchard, at a `closeness` of 0, to a close-up of the tree at
// `place`. The other trees swing out of the way and fade.
pub fn close_in(plots: [Plot], place: Int, tree: Tree, frame: Frame, closeness: F64) -> List<Plot> {
  far = plots[place]
  if closeness == 0.0 or far.scale <= 0.0 { return plots }
  near = fit(
    tree,
    Point { x: frame.width / 2.0, y: frame.height * 0.86 },
    Frame { width: frame.width * 0.96, height: frame.height * 0.8 },
  )
  zoom = 1.0 + (near.scale / far.scale - 1.0) * closeness
  base = far.base.blend(near.base, closeness)
  List.filled_by(plots.size, i => Plot {
    base: base + (plots[i].base - far.base) * zoom,
    scale: plots[i].scale * zoom,
    opacity: if i == place { 1.0 } else { max(0.0, 1.0 - 1.5 * closeness) },
  })
}
