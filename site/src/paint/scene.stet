// Paints the whole picture, from the back to the front.
import browser
import ../rules/calendar { Day }
import ../rules/layout { Frame, Plot }
import ../rules/season { Palette, palette_on }
import ../rules/tree { Tree }
import ./brush { Pen, fill_with, placed }
import ./crown { paint_blossoms, paint_branches, paint_shadow }
import ./land { paint_land }

// There's a plot for each tree, in the same order.
pub data Scene { frame: Frame, day: Day, trees: [Tree], plots: [Plot] }

pub fn paint_scene(pen: Pen, scene: Scene) {
  palette = palette_on(scene.day)
  paint_land(pen, scene.frame, palette, scene.day)
  standing = scene.standing()
  for i in standing { paint_tree(pen, scene.trees[i], scene.plots[i], palette) }
  for i in standing { paint_sign(pen, scene.trees[i].name, scene.plots[i]) }
}

// The positions of the trees that show, with the furthest first.
fn Scene.standing(self) -> List<Int> {
  List
    .filled_by(@trees.size, i => i)
    .filter(i => not @trees[i].twigs.is_empty())
    .sorted_by(i => @plots[i].base.y.to_int_clamped())
}

fn paint_tree(pen: Pen, tree: Tree, plot: Plot, palette: Palette) {
  placed(pen, plot.base, 0.0, plot.scale, () => {
    paint_shadow(pen, tree, palette)
    paint_branches(pen, tree, palette)
    paint_blossoms(pen, tree)
  })
}

fn paint_sign(pen: Pen, name: Str, plot: Plot) {
  size = (9.0 + 8.0 * plot.scale).clamp(10.0, 15.0)
  pen.font = "italic {size}px Georgia, serif"
  pen.text_align = :center
  pen.text_baseline = :middle
  width = min(pen.measure_text(name).width, 330.0 * plot.scale)
  middle = plot.base.y + size * 1.7
  pen.begin_path()
  pen.round_rect(
    plot.base.x - width / 2.0 - size * 0.7,
    middle - size * 0.85,
    width + size * 1.4,
    size * 1.7,
    size,
  )
  fill_with(pen, "rgb(70 44 42 / 0.86)")
  pen.fill_style = "#fff6ea"
  pen.fill_text(name, plot.base.x, middle + 0.5, width)
}
