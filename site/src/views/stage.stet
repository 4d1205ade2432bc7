// The picture of the orchard.
import browser
import ../paint/brush { Pen }
import ../paint/scene { Scene, paint_scene }
import ../rules/layout { Frame, whole_orchard }
import ../rules/tree { grow }
import ../state/clock
import ../state/keeper

var frame = Frame {}

live trees = keeper.orchard.habits.map(habit => grow(habit, clock.today))
live plots = whole_orchard(@trees, @frame)

// The picture is painted only when something in it has changed.
task repaint {
  restart on @frame, @trees, clock.today

  await next_draw()
  pen = pen_for(document.element("canvas#orchard")) else return
  paint_scene(pen, Scene { frame: @frame, day: clock.today, trees: @trees, plots: @plots })
}

fn measure(canvas: HTMLCanvasElement) {
  ResizeObserver(_ => {
    @frame = Frame { width: F64(canvas.client_width), height: F64(canvas.client_height) }
  }).observe(canvas)
}

// Gives the canvas a pixel for each of the screen's, and returns a pen that counts in CSS pixels.
fn pen_for(canvas: HTMLCanvasElement) -> Pen? {
  if @frame.width < 1.0 or @frame.height < 1.0 { return none }
  ratio = min(window.device_pixel_ratio, 2.0)
  (width, height) =
    ((@frame.width * ratio).to_int_clamped(), (@frame.height * ratio).to_int_clamped())
  if (canvas.width, canvas.height) != (width, height) {
    canvas.width = width
    canvas.height = height
  }

  pen = try canvas.get_context("2d")
  pen.set_transform(ratio, 0, 0, ratio, 0, 0)
  pen
}

pub view Stage() {
  <div class="stage">
    <canvas id="orchard" role="img" aria-label="The orchard" on.mount={measure(element)}></canvas>
  </div>
}
