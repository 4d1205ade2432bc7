// Shaking the orchard, by a button or by dragging it to and fro.
import ./motion

// A drag shakes the petals loose once it has gone this many pixels, counting both ways.
const enough_travel = 280.0

const furthest_lean = 0.09

pub var is_shaken = false

// This goes from 0, with every petal on its tree, to 1, with every petal in its pile.
pub var fall = 0.0

// How far the trees lean to the right, as a share of their height.
pub var lean = 0.0
var travel = 0.0

task move_petals {
  restart on @is_shaken

  (to, speed) = if @is_shaken { (1.0, 0.28) } else { (0.0, 0.8) }
  await motion.animate(@fall, to, speed, at => @fall = at)
}

action sway(from: F64) {
  restart if running

  await motion.animate(0.0, 1.0, 0.6, t => @lean = from * (t * 30.0).cos() * (1.0 - t) * (1.0 - t))
}

pub fn shake_or_gather() {
  @is_shaken = not @is_shaken
  if @is_shaken { sway(furthest_lean) }
}

pub fn gather() { @is_shaken = false }

pub fn tug(pixels: F64) {
  sway.stop()
  @lean = (@lean + pixels * 0.0012).clamp(-furthest_lean, furthest_lean)
  @travel += pixels.abs()
  if @travel > enough_travel { @is_shaken = true }
}

pub fn let_go() {
  if @travel > 0.0 or @lean != 0.0 { sway(@lean) }
  @travel = 0.0
}
