// The words in the picture.
import browser
import ../rules/geometry { Point }
import ../rules/layout { Frame, Plot }
import ../rules/tags { month_tags, year_tags }
import ../rules/tree { Tree }
import ./brush { Pen, fill_with }

pub type Sign { text: Text, middle: Point, size: F64 }

fn lettering_for(frame: Frame) -> F64 { (min(frame.width, frame.height) / 48.0).clamp(10.0, 15.0) }

pub fn name_sign(tree: Tree, plot: Plot, frame: Frame) -> Sign {
  size = lettering_for(frame)
  Sign { text: shortened(tree.name), middle: plot.base + Point { y: size * 1.7 }, size }
}

fn shortened(name: Str) -> Text {
  if name.char_count() <= 22 { return name }
  var start = ""
  for letter in name.chars {
    if start.char_count() < 20 { start.push_char(letter) }
  }

  "{start.trim()}…"
}

// Where the months' tags would be too small to read, the years have tags instead.
pub fn paint_tags(pen: Pen, tree: Tree, plot: Plot, frame: Frame) {
  size = min(9.0 * plot.scale, 12.0)
  if size >= 7.5 {
    for tag in month_tags(tree, plot) { Sign { text: tag.label, middle: tag.at, size }.paint(pen) }
  } else if plot.opacity == 1.0 {
    // Years are kept inside the frame, so a tree that's fading out of it has none.
    paint_years(pen, tree, plot, frame)
  }
}

fn paint_years(pen: Pen, tree: Tree, plot: Plot, frame: Frame) {
  size = lettering_for(frame)

  // No digit is wider than 0, and the boards keep a gap between them.
  reach = Sign { text: "0000", middle: Point {}, size }.measure(pen) + Point { x: 1.0, y: 1.0 }
  for tag in year_tags(tree, plot, frame, reach) {
    Sign { text: tag.label, middle: tag.at, size }.paint(pen)
  }
}

// Gives the pen the sign's lettering, and returns how far its board reaches across and down.
fn Sign.measure(self, pen: Pen) -> Point {
  pen.font = "italic {@size}px Georgia, serif"
  Point { x: pen.measure_text(@text).width / 2.0 + @size * 0.6, y: @size * 0.8 }
}

pub fn Sign.covers(self, pen: Pen, pixel: Point) -> Bool {
  (reach, offset) = (@measure(pen), pixel - @middle)
  offset.x.abs() <= reach.x and offset.y.abs() <= reach.y
}

pub fn Sign.paint(self, pen: Pen) {
  reach = @measure(pen)
  pen.text_align = :center
  pen.text_baseline = :middle
  pen.begin_path()
  pen.round_rect(@middle.x - reach.x, @middle.y - reach.y, 2.0 * reach.x, 2.0 * reach.y, @size)
  fill_with(pen, "rgb(70 44 42 / 0.9)")
  pen.fill_style = "#fff6ea"
  pen.fill_text(@text, @middle.x, @middle.y + 0.5)
}
