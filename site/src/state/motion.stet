// Animations, which are skipped for someone who has asked their device for less motion.

pub fn is_reduced() -> Bool { Window.matches_media("(prefers-reduced-motion: reduce)") }

// Calls `show` on each frame, with a number that goes from `from` to `to` at `speed` a second.
pub fn glide(from: F64, to: F64, speed: F64, show: fn(F64)) {
  var at = from
  var last_frame = await Window.next_frame()
  while at != to {
    now = await Window.next_frame()

    // A hidden tab gets no frames, so a long gap counts as a short one.
    step = speed * min(now - last_frame, 250.0) / 1000.0
    at = if (to - at).abs() <= step { to } else { at + step * (to - at).sign() }
    last_frame = now
    show(at)
  }
}

pub fn animate(from: F64, to: F64, speed: F64, show: fn(F64)) {
  if is_reduced() { show(to) } else { await glide(from, to, speed, show) }
}
