// The words in the picture.
import browser
import ../rules/geometry { Point }
import ../rules/layout { Frame, Plot }
import ../rules/tags { month_tags }
import ../rules/tree { Tree }
import ./brush { Pen, fill_with }

pub fn paint_name(pen: Pen, tree: Tree, plot: Plot, frame: Frame) {
  size = (min(frame.width, frame.height) / 48.0).clamp(10.0, 15.0)
  paint_sign(pen, shortened(tree.name), plot.base + Point { y: size * 1.7 }, size)
}

fn shortened(name: Str) -> Text {
  if name.char_count() <= 22 { return name }
  var start = ""
  for letter in name.chars {
    if start.char_count() < 20 { start.push_char(letter) }
  }

  "{start.trim()}…"
}

// Tags that would be too small to read are left out.
pub fn paint_months(pen: Pen, tree: Tree, plot: Plot) {
  size = min(9.0 * plot.scale, 12.0)
  if size < 7.5 { return }
  for tag in month_tags(tree) { paint_sign(pen, tag.label, plot.place(tag.at), size) }
}

fn paint_sign(pen: Pen, text: Str, middle: Point, size: F64) {
  pen.font = "italic {size}px Georgia, serif"
  pen.text_align = :center
  pen.text_baseline = :middle
  width = pen.measure_text(text).width + size * 1.2
  pen.begin_path()
  pen.round_rect(middle.x - width / 2.0, middle.y - size * 0.8, width, size * 1.6, size)
  fill_with(pen, "rgb(70 44 42 / 0.9)")
  pen.fill_style = "#fff6ea"
  pen.fill_text(text, middle.x, middle.y + 0.5)
}
