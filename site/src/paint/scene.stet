// Paints the whole picture, from the back to the front.
import browser
import ../rules/calendar { Day }
import ../rules/layout { Frame }
import ../rules/season { palette_on }
import ./brush { Pen }
import ./land { paint_land }

pub data Scene { frame: Frame, day: Day }

pub fn paint_scene(pen: Pen, scene: Scene) {
  paint_land(pen, scene.frame, palette_on(scene.day), scene.day)
}
