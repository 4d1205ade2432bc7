// The colors of the year, in the northern hemisphere.
import ./calendar { Day, date_of }

pub type Season = winter | spring | summer | autumn

pub data Color { red: F64, green: F64, blue: F64 }
pub Color is vector

pub fn Color.blend(self, other: Color, share: F64) -> Color { self + (other - self) * share }

pub fn Color.css(self, opacity: F64 = 1.0) -> Text {
  "rgb({@red.round()} {@green.round()} {@blue.round()} / {opacity})"
}

pub fn hex(rgb: Int) -> Color {
  Color { red: F64(rgb >> 16), green: F64((rgb >> 8) & 255), blue: F64(rgb & 255) }
}

// `high`, `middle` and `low` are the sky's, and `leafiness` is from 0 to 1.
pub data Palette {
  high: Color,
  middle: Color,
  low: Color,
  peaks: Color,
  hills: Color,
  ground: Color,
  leaf: Color,
  leafiness: F64,
}

fn palette_of(season: Season) -> Palette {
  match season {
    :winter => Palette {
      high: hex(0x4c5aa3),
      middle: hex(0xa795cf),
      low: hex(0xfbcdb4),
      peaks: hex(0x9d92bd),
      hills: hex(0xe2dcf0),
      ground: hex(0xc4c6e6),
      leaf: hex(0x7f9a8b),
      leafiness: 0.55,
    }
    :spring => Palette {
      high: hex(0x62b0e2),
      middle: hex(0xb4dcf2),
      low: hex(0xfdeedd),
      peaks: hex(0xa9c5cf),
      hills: hex(0xbcd99b),
      ground: hex(0x93c078),
      leaf: hex(0x6fae52),
      leafiness: 0.8,
    }
    :summer => Palette {
      high: hex(0x2f8fd8),
      middle: hex(0x8fd0f0),
      low: hex(0xe6f5e4),
      peaks: hex(0x7fb3b5),
      hills: hex(0xb4cf72),
      ground: hex(0x7fae55),
      leaf: hex(0x2f7d45),
      leafiness: 1.0,
    }
    :autumn => Palette {
      high: hex(0x5793b8),
      middle: hex(0xb5cfd4),
      low: hex(0xffdfa8),
      peaks: hex(0xc2a195),
      hills: hex(0xe3c180),
      ground: hex(0xc9a25c),
      leaf: hex(0xc2702a),
      leafiness: 0.9,
    }
  }
}

// Winter is December to February, and so on round the year.
pub fn season_of(day: Day) -> Season { Season.all[date_of(day).month / 3 % 4] }

// Each season's colors give way to the next's in the weeks around its end.
pub fn palette_on(day: Day) -> Palette {
  since_midwinter = (F64(date_of(day).day_of_year() - 15) / 365.25 * 4.0).floor_mod(4.0)
  passing = since_midwinter.floor().to_int_clamped(0, 3)
  share = ((since_midwinter - F64(passing) - 0.5) * 3.0 + 0.5).clamp(0.0, 1.0)
  (from, to) = (palette_of(Season.all[passing]), palette_of(Season.all[(passing + 1) % 4]))
  Palette {
    high: from.high.blend(to.high, share),
    middle: from.middle.blend(to.middle, share),
    low: from.low.blend(to.low, share),
    peaks: from.peaks.blend(to.peaks, share),
    hills: from.hills.blend(to.hills, share),
    ground: from.ground.blend(to.ground, share),
    leaf: from.leaf.blend(to.leaf, share),
    leafiness: from.leafiness + (to.leafiness - from.leafiness) * share,
  }
}
