// Sizes a canvas to the picture's frame.
import browser
import ../paint/brush { Pen }
import ../rules/layout { Frame }

// Gives the canvas a pixel for each of the screen's, and returns a pen that counts in CSS pixels.
pub fn pen_for(canvas: HTMLCanvasElement, frame: Frame) -> Pen? {
  if frame.width < 1.0 or frame.height < 1.0 { return none }
  ratio = min(window.device_pixel_ratio, 3.0)
  size = ((frame.width * ratio).to_int_clamped(), (frame.height * ratio).to_int_clamped())
  if (canvas.width, canvas.height) != size {
    canvas.width = size.0
    canvas.height = size.1
  }

  pen = try canvas.get_context("2d")
  pen.set_transform(ratio, 0, 0, ratio, 0, 0)
  pen
}
