// The sky, the hills and the meadow.
import browser
import math { tau }
import ../rules/calendar { Day }
import ../rules/geometry { Point, wobble }
import ../rules/layout { Frame, horizon }
import ../rules/season { Color, Palette, hex }
import ./brush { Pen, add_line, disc, fill_with, glow, stroke_with }

const white = hex(0xffffff)

pub fn paint_land(pen: Pen, frame: Frame, palette: Palette, day: Day) {
  paint_sky(pen, frame, palette, day)
  paint_clouds(pen, frame, day)
  haze = palette.peaks.blend(palette.low, 0.45)
  paint_ridge(pen, frame, 1, horizon - 0.11, 0.06, haze, palette.low)
  paint_ridge(pen, frame, 2, horizon - 0.05, 0.04, palette.peaks, haze)
  paint_copses(pen, frame, palette)
  paint_ridge(pen, frame, 3, horizon + 0.01, 0.016, palette.hills, palette.ground)
  paint_ridge(
    pen,
    frame,
    4,
    0.7,
    0.02,
    palette.ground.blend(palette.hills, 0.6).blend(white, 0.14),
    palette.ground,
  )
  paint_grass(pen, frame, palette)
}

fn paint_sky(pen: Pen, frame: Frame, palette: Palette, day: Day) {
  sky = pen.create_linear_gradient(0, 0, 0, frame.height * horizon)
  sky.add_color_stop(0, palette.high.css())
  sky.add_color_stop(0.48, palette.middle.css())
  sky.add_color_stop(0.9, palette.low.css())
  pen.fill_style = sky
  pen.fill_rect(0, 0, frame.width, frame.height)

  // The sun is lowest in late December, which is ten days before day 0.
  lowness = (F64(day + 10) / 365.25 * tau).cos()
  sun = Point { x: frame.width * 0.86, y: frame.height * (0.19 + 0.09 * lowness) }
  glow(pen, sun, frame.height * 0.2, "rgb(255 232 215 / 0.7)", "rgb(255 232 215 / 0)")
  disc(pen, sun, frame.height * 0.04, "#fff8e4")
}

// The clouds move on a little each day, so they sail by in a replay.
fn paint_clouds(pen: Pen, frame: Frame, day: Day) {
  for cloud in 0..5 {
    drift = F64(day) * (0.0016 + 0.0005 * wobble(0, cloud, 1)) + F64(cloud) * 0.37
    x = frame.width * (drift.floor_mod(1.4) - 0.25)
    y = frame.height * (0.06 + 0.055 * F64(cloud))
    length = frame.height * (0.2 + 0.06 * wobble(0, cloud, 2))
    pen.begin_path()
    add_line(pen, Point { x, y }, Point { x: x + length, y })
    upper = Point { x: x + length * 0.3, y: y - length * 0.075 }
    add_line(pen, upper, upper + Point { x: length * 0.36 })
    stroke_with(pen, "rgb(255 255 255 / 0.24)", length * 0.12)
  }
}

// A wavy skyline, filled to the bottom of the frame. `level` and `swell` are shares of its height.
fn paint_ridge(pen: Pen, frame: Frame, seed: Int, level: F64, swell: F64, top: Color, foot: Color) {
  steps = 80
  pen.begin_path()
  pen.move_to(0, frame.height)
  for step in 0..=steps {
    x = frame.width * F64(step) / F64(steps)
    along = 5.0 * x / frame.height
    wave = (along + 3.0 * wobble(seed, 0, 3)).sin() + 0.4 * (along * 2.3 + F64(seed)).sin()
    pen.line_to(x, frame.height * (level + swell * wave * 0.7))
  }

  pen.line_to(frame.width, frame.height)
  shade =
    pen.create_linear_gradient(0, frame.height * (level - swell), 0, frame.height * (level + 0.22))
  shade.add_color_stop(0, top.css())
  shade.add_color_stop(1, foot.css())
  pen.fill_style = shade
  pen.fill()
}

// Far-off trees, whose feet the meadow then covers.
fn paint_copses(pen: Pen, frame: Frame, palette: Palette) {
  pen.begin_path()
  for index in 0..46 {
    x = frame.width * (F64(index / 7) / 6.0 + 0.03 + 0.06 * wobble(0, index, 6))
    size = frame.height * (0.013 + 0.005 * wobble(0, index, 7))
    foot = frame.height * (horizon + 0.03)
    pen.move_to(x - size, foot)
    pen.quadratic_curve_to(x - size, foot - size * 2.0, x, foot - size * 4.4)
    pen.quadratic_curve_to(x + size, foot - size * 2.0, x + size, foot)
  }

  fill_with(pen, palette.peaks.blend(palette.leaf, 0.35).blend(palette.high, 0.15).css())
}

fn paint_grass(pen: Pen, frame: Frame, palette: Palette) {
  pen.begin_path()
  for tuft in 0..70 {
    nearness = (wobble(0, tuft, 4) + 1.0) / 2.0
    foot = Point {
      x: frame.width * (wobble(0, tuft, 5) + 1.0) / 2.0,
      y: frame.height * (horizon + 0.06 + 0.44 * nearness),
    }

    height = frame.height * (0.004 + 0.01 * nearness)
    for lean in [-0.6, 0.1, 0.7] {
      add_line(
        pen,
        foot + Point { x: lean * 3.0 },
        foot + Point { x: lean * (3.0 + height), y: -height },
      )
    }
  }

  stroke_with(pen, palette.ground.blend(palette.leaf, 0.7).css(opacity: 0.5), 1.1)
}
