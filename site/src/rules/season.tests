import ./fixtures { on }

test "the middle of each season has that season's own colors" {
  for i, date in ["2027-01-15", "2027-04-15", "2027-07-15", "2027-10-15"] {
    expect season_of(on(date)) == Season.all[i]
    expect palette_on(on(date)).high.css() == palette_of(Season.all[i]).high.css()
  }

  expect season_of(on("2026-12-01")) == :winter and season_of(on("2026-11-30")) == :autumn
}

test "the sky never jumps from one day to the next, even at the new year" {
  for day in on("2027-01-01")..on("2029-01-10") {
    expect (palette_on(day).high.red - palette_on(day + 1).high.red).abs() < 3.0
  }
}
