// Paints the whole picture, from the back to the front.
import browser
import ../rules/calendar { Day }
import ../rules/geometry { Point }
import ../rules/layout { Frame, Plot }
import ../rules/piles { Petal }
import ../rules/season { Palette, palette_on }
import ../rules/tree { Tree }
import ./brush { Pen, placed }
import ./crown { paint_blossoms, paint_branches, paint_shadow }
import ./land { paint_land }
import ./petals { paint_petals }
import ./signs { name_sign, paint_tags }

// There's a plot for each tree, in the same order.
pub data Scene {
  frame: Frame,
  day: Day,
  trees: [Tree],
  plots: [Plot],
  closeness: F64,
  lean: F64,
  piles: [List<Petal>],
  fall: F64,
}

pub fn paint_scene(pen: Pen, scene: Scene) {
  palette = palette_on(scene.day)
  paint_land(pen, scene.frame, palette, scene.day)
  standing = scene.standing()
  for i in standing {
    pen.global_alpha = scene.plots[i].opacity
    paint_tree(pen, scene.trees[i], scene.plots[i], palette, scene.lean)
  }

  // Signs go over all the trees. A close-up names the limbs instead, and piles need their room.
  for i in standing {
    pen.global_alpha = scene.plots[i].opacity * scene.name_opacity()
    name_sign(scene.trees[i], scene.plots[i], scene.frame).paint(pen)
    pen.global_alpha = scene.plots[i].opacity * scene.closeness
    if scene.closeness > 0.0 { paint_tags(pen, scene.trees[i], scene.plots[i], scene.frame) }
  }

  pen.global_alpha = 1.0
  if scene.fall > 0.0 { paint_petals(pen, scene) }
}

fn Scene.name_opacity(self) -> F64 { (1.0 - @closeness) * (1.0 - @fall) }

// The position of the tree whose name shows at a pixel.
pub fn Scene.named_at(self, pen: Pen, pixel: Point) -> Int? {
  if @name_opacity() == 0.0 { return none }
  @standing().last_where(i => name_sign(@trees[i], @plots[i], @frame).covers(pen, pixel))
}

// The positions of the trees that show, with the furthest first.
fn Scene.standing(self) -> List<Int> {
  List
    .filled_by(@trees.size, i => i)
    .filter(i => @plots[i].opacity > 0.0 and not @trees[i].twigs.is_empty())
    .sorted_by(i => @plots[i].base.y.to_int_clamped())
}

fn paint_tree(pen: Pen, tree: Tree, plot: Plot, palette: Palette, lean: F64) {
  placed(pen, plot.base, 0.0, plot.scale, () => {
    paint_shadow(pen, tree, palette)
    pen.transform(1, 0, -lean, 1, 0, 0)
    paint_branches(pen, tree, palette)
    paint_blossoms(pen, tree)
  })
}
