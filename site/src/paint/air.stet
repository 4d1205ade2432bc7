// What drifts past in each season. Everything's place is worked out from the time alone.
import browser
import math { tau }
import ../rules/geometry { Point, toward, wobble }
import ../rules/layout { Frame }
import ../rules/season { Season }
import ./brush { Pen, add_circle, fill_with, placed }
import ./ornaments { add_leaf }

pub fn paint_air(pen: Pen, frame: Frame, season: Season, seconds: F64) {
  pen.clear_rect(0, 0, frame.width, frame.height)
  match season {
    :winter => paint_snow(pen, frame, seconds)
    :spring | :summer => for index in 0..4 { paint_butterfly(pen, frame, index, seconds) }
    :autumn => paint_falling_leaves(pen, frame, seconds)
  }
}

// Something that sinks through the frame, swaying, and then starts again from the top.
fn sinking(frame: Frame, index: Int, seconds: F64) -> Point {
  speed = 0.045 + 0.02 * wobble(0, index, 21)
  across = wobble(0, index, 22) + seconds * 0.008 + 0.015 * (seconds + F64(index)).sin()
  down = wobble(0, index, 23) + seconds * speed
  Point {
    x: (across.floor_mod(1.1) - 0.05) * frame.width,
    y: (down.floor_mod(1.1) - 0.05) * frame.height,
  }
}

fn paint_snow(pen: Pen, frame: Frame, seconds: F64) {
  pen.begin_path()
  for index in 0..(frame.width / 14.0).to_int_clamped(0, 120) {
    add_circle(pen, sinking(frame, index, seconds), 1.5 + 0.8 * wobble(0, index, 21))
  }

  fill_with(pen, "rgb(255 255 255 / 0.8)")
}

fn paint_falling_leaves(pen: Pen, frame: Frame, seconds: F64) {
  pen.begin_path()
  for index in 0..12 {
    add_leaf(pen, sinking(frame, index, seconds), seconds + F64(index), 14.0)
  }

  fill_with(pen, "#c8652b")
}

fn paint_butterfly(pen: Pen, frame: Frame, index: Int, seconds: F64) {
  time = seconds * (1.0 + 0.2 * wobble(0, index, 24)) + 40.0 * F64(index)
  roaming = Point {
    x: frame.width * (0.5 + 0.5 * (time * 0.09).sin()),
    y: frame.height * (0.58 + 0.22 * (time * 0.17).sin()),
  }

  spread = 1.0 + 3.0 * (time * 11.0).sin().abs()
  placed(
    pen,
    roaming + toward(time * 1.9, 9.0),
    0.7 * (time * 0.09).cos(),
    frame.height / 760.0,
    () => {
      for side in [-1.0, 1.0] {
        pen.begin_path()
        pen.ellipse(side * spread, -2, spread, 3.6, side * 0.4, 0, tau)
        pen.ellipse(side * spread * 0.7, 3, spread * 0.7, 2.4, -side * 0.4, 0, tau)
        fill_with(pen, if index % 2 == 0 { "#f08a24" } else { "#4d7fe0" })
      }
    },
  )
}
