import test_tabs { BrowserTab, TestColor, css, open_tab, wait }
import ../rules/calendar { week_of, weekday_of }
import ../rules/fixtures { kept, numbered, on, span, week_old_run }
import ../rules/geometry { Point, toward }
import ../rules/habit { Habit }
import ../rules/layout { Plot }
import ../rules/rest { Span }
import ../rules/sample
import ../steps {
  click_at, color_on, days_later, dig_up, double_click_at, frame_of, is_pollen, names, open_with,
  plot_of, restore, saved_text,
}
import ../rules/shape { Twig, twig_of }
import ../rules/tree { grow }
import ../rules/weather { Verdict }

with test_tabs

fn month_old_run() -> Habit { kept("2027-02-01", 2, "x.x...x ....... .x..... ...xx..") }

fn spot(habit: Habit, day: Int) -> Point {
  twig_of(habit.id, week_of(habit.planted), week_of(day)).spot(weekday_of(day))
}

test "the canvas has a blossom for each check mark, and none for any other day" {
  tab = open_with([month_old_run()])
  plot = plot_of(tab, [month_old_run()], 0)
  days = List.filled_by(29, offset => on("2027-02-01") + offset)
  blooming = days.filter(day => is_pollen(color_on(tab, plot, spot(month_old_run(), day))))
  expect blooming.map(day => day - on("2027-01-31")) == [1, 3, 7, 16, 25, 26]
}

// The days, counting the planting as 0, whose spots have a blossom on the canvas.
fn blooming(tab: BrowserTab, plot: Plot, habit: Habit, days: [Int]) -> List<Int> {
  days.filter(offset => is_pollen(color_on(tab, plot, spot(habit, habit.planted + offset))))
}

test "each tree is painted with its own blossoms" {
  habits = [week_old_run("x.x"), kept("2027-02-22", 2, ".x..x", name: "Read", id: 2)]
  tab = open_with(habits)
  painted = [0, 1].map(i => blooming(tab, plot_of(tab, habits, i), habits[i], [0, 1, 2, 3, 4]))
  expect painted == [[0, 2], [1, 4]]
}

test "a tree that Undo brings back beside a copy is painted just as it was" {
  habits = [month_old_run(), kept("2027-02-01", 2, "x")]
  tab = open_with([month_old_run()])
  tab.click("Run")
  dig_up(tab)
  restore(tab, saved_text([habits[1]]))
  for label in ["Replace", "Undo"] { tab.click(label) }
  wait(1s)
  painted = [0, 1].map(i => blooming(tab, plot_of(tab, habits, i), habits[i], [0, 1, 2, 6, 15]))
  expect painted == [[0, 2, 6, 15], [0]]
}

test "a replay paints the blossoms up to its day, just where they are today" {
  habit = kept("2026-09-07", 1, "x.x...x .x.....")
  tab = open_with([habit])
  plot = plot_of(tab, [habit], 0)
  expect blooming(tab, plot, habit, [0, 1, 2, 6, 8]) == [0, 2, 6, 8]
  tab.type("Day shown", "{on("2026-09-09") - on("2027-03-01")}")
  expect blooming(tab, plot, habit, [0, 1, 2, 6, 8]) == [0, 2]
}

test "checking today paints its blossom, and leaves the older limb as it was" {
  tab = open_with([month_old_run()])
  plot = plot_of(tab, [month_old_run()], 0)
  older = List.filled_by(28, offset => spot(month_old_run(), on("2027-02-01") + offset))
  before = older.map(point => color_on(tab, plot, point))
  tab.click("Run, today")
  expect is_pollen(color_on(tab, plot, spot(month_old_run(), on("2027-03-01"))))
  expect older.map(point => color_on(tab, plot, point)) == before
}

test "a ripple shows for a moment where the new blossom opened" {
  tab = open_with([month_old_run()])
  at = plot_of(tab, [month_old_run()], 0).place(spot(month_old_run(), on("2027-03-01")))
  tab.click("Run, today")
  (ripple, stage) = (tab.bounding_box(css(".bloom")), tab.bounding_box(css("#orchard")))
  expect (Point { x: ripple.x - stage.x, y: ripple.y - stage.y } - at).length() < 2.0
  wait(2s)
  expect tab.count(css(".bloom")) == 0
}

fn is_icy(color: TestColor) -> Bool { color.b > 240 and color.g > 235 and color.r < color.b }

test "only the twig of the week that had frost is iced" {
  tab = open_with([month_old_run()])
  plot = plot_of(tab, [month_old_run()], 0)
  first = week_of(month_old_run().planted)
  iced = [0, 1, 2, 3, 4].filter(
    n => is_icy(color_on(tab, plot, twig_of(1, first, first + n).shoot.at(0.08)))
  )
  expect iced == [2]
}

test "a click on a tree opens it, and one on the sky goes back" {
  habits = [kept("2027-03-01", 1, "", name: "Read", id: 2), month_old_run()]
  tab = open_with(habits)
  click_at(tab, plot_of(tab, habits, 1).place(Point { y: -60.0 }))
  expect names(tab) == "Run"
  wait(1s)
  click_at(tab, Point { x: 20.0, y: 20.0 })
  expect names(tab) == "Read, Run"
}

// The middle of the sign that has a tree's name.
fn sign_of(tab: BrowserTab, habits: [Habit], place: Int) -> Point {
  frame = frame_of(tab)
  drop = 1.7 * (min(frame.width, frame.height) / 48.0).clamp(10.0, 15.0)
  plot_of(tab, habits, place).base + Point { y: drop }
}

test "a click on a tree's sign opens that tree, and not the one whose crown is behind it" {
  tab = open_with(numbered(8))
  click_at(tab, sign_of(tab, numbered(8), 1))
  expect names(tab) == "Habit 1"
}

test "each sign opens its own tree from either end, in any orchard and on any screen" {
  set_time_limit(3m)
  (count, width) = each((1, 1280), (4, 360), (9, 1280), (9, 360))
  habits = numbered(count)
  tab = open_with(habits)
  tab.set_reduced_motion(true)
  tab.resize(width, 800)
  for place, habit in habits {
    end = Point { x: if place % 2 == 0 { -18.0 } else { 18.0 } }
    click_at(tab, sign_of(tab, habits, place) + end)
    expect names(tab) == habit.name
    tab.press("escape")
    wait(1s)
  }
}

test "a double click on a crown opens its tree at this month" {
  tab = open_with(numbered(3))
  double_click_at(tab, plot_of(tab, numbered(3), 0).place(Point { y: -200.0 }))
  wait(1s)
  expect tab.texts(css(".habit h3, .month h3")) == ["Habit 0", "March 2027"]
}

test "a double click on the picture does just what a click does, with or without motion" {
  set_time_limit(3m)
  (is_reduced, is_open, height) = (each(false, true), each(false, true), each(60.0, 200.0))
  tab = open_with(numbered(3))
  tab.set_reduced_motion(is_reduced)
  pixel = plot_of(tab, numbered(3), 0).place(Point { y: -height })
  screens = [false, true].map(is_double => {
    tab.reload()
    if is_open { tab.click("Habit 1") }
    wait(1s)
    if is_double { double_click_at(tab, pixel) } else { click_at(tab, pixel) }
    wait(1s)
    tab.texts(css(".habit h3, .month h3"))
  })

  expect screens[1] == screens[0]
}

test "a click on a twig tells its story, and turns the calendar to its month" {
  tab = open_with([month_old_run()])
  tab.click("Run")
  wait(1s)
  click_at(
    tab,
    plot_of(tab, [month_old_run()], 0, closeness: 1.0)
      .place(spot(month_old_run(), on("2027-02-13"))),
  )
  expect tab.texts(css(".story")) == ["Week of Feb 8, 2027: 0 of 2. Sheltered by 1 fan."]
  expect tab.texts(css(".month h3")) == ["February 2027"]
  expect tab.texts(css(".pointed .day"))[0] == "8"
}

// Opens a tree of the sample on Thursday, March 18, and gives the pixel of a point on each twig
// that has such a week.
fn open_sample(
  place: Int,
  has: fn(Verdict) -> Bool,
  point: fn(Twig) -> Point,
) -> (BrowserTab, List<Point>) {
  habits = sample.orchard_until(on("2027-03-18")).habits
  tab = days_later(open_tab("/"), 17)
  tab.click(habits[place].name)
  wait(1s)
  plot = plot_of(tab, habits, place, closeness: 1.0, today: "2027-03-18")
  tree = grow(habits[place], on("2027-03-18"))
  twigs = tree.twigs.filter(twig => tree.verdicts.any(it => it.week == twig.week and has(it)))
  (tab, twigs.map(twig => plot.place(point(twig))))
}

fn stories_at(tab: BrowserTab, pixels: [Point]) -> List<Text> {
  pixels.flat_map(pixel => {
    tab.point_at(css("#orchard"), pixel.x, pixel.y)
    tab.texts(css(".story"))
  })
}

test "a snowflake tells of its own frost, though it lies over another week's twig" {
  (tab, flakes) = open_sample(2, it => it.outcome == :frosted, twig => twig.shoot.at(1.2))
  expect stories_at(tab, flakes)
    == ["Week of Aug 24, 2026: 2 of 5. Frost, with no fan to keep it off."]
  if each(true, false) {
    click_at(tab, flakes[0])
  } else {
    tab.finger_down(css("#orchard"), flakes[0].x, flakes[0].y)
    tab.finger_up()
  }

  expect tab.texts(css(".month h3")) == ["August 2026"]
}

test "each of three snowflakes tells of a different frost" {
  (tab, flakes) = open_sample(1, it => it.outcome == :frosted, twig => twig.shoot.at(1.2))
  stories = stories_at(tab, flakes)
  expect Set.of(stories).size == 3 and stories.all(story => story.contains("Frost, with no fan"))
}

test "each open fan tells of the week that earned it, even with a lantern in front of it" {
  (tab, fans) = open_sample(
    2,
    it => it.fan == :waiting,
    twig => twig.shoot.at(1.1) + toward(twig.shoot.angle_at(1.0), 13.5),
  )

  stories = stories_at(tab, fans)
  expect Set.of(stories).size == 4
  expect stories.all(story => story.contains("It earned a fan, which is ready for a lean week."))
}

test "that lantern tells of its own week" {
  (tab, lanterns) = open_sample(2, it => it.is_eased(), twig => twig.shoot.at(0.6) + twig.beside())
  expect stories_at(tab, lanterns) == [
    "Week of Jan 11, 2027: 3 of 3. Goal met. Eased from 5 by 2 rest days.",
    "Week of Mar 15, 2027: 3 of 3. Goal met. Eased from 5 by 2 rest days.",
  ]
}

fn is_teal(color: TestColor) -> Bool { color.r < 60 and color.g > 140 and color.b > 130 }

test "a fan is open while it waits, and folded once it's spent" {
  habit = kept("2027-02-08", 1, "xx..... ....... xx.....")
  tab = open_with([habit])
  plot = plot_of(tab, [habit], 0)
  first = week_of(habit.planted)
  shows_fan = [(0, 0.0), (0, 0.89), (2, 0.0), (2, 0.89), (3, 0.0)].map(((week, angle)) => {
    shoot = twig_of(1, first, first + week).shoot
    is_teal(color_on(tab, plot, shoot.at(1.1) + toward(shoot.angle_at(1.0) + angle, 16.0)))
  })

  expect shows_fan == [true, false, true, true, false]
}

test "a week of rest has a lantern, and a month without frost has a peach" {
  var habit = kept("2027-02-01", 1, "x...... x...... ....... x......")
  first = week_of(habit.planted)
  habit.set_rest(Span.of_week(first + 2), true, habit.planted)
  tab = open_with([habit])
  plot = plot_of(tab, [habit], 0)
  lantern =
    color_on(tab, plot, twig_of(1, first, first + 2).shoot.at(0.75) + Point { x: 4.0, y: 14.0 })
  expect (lantern.r, lantern.g, lantern.b) == (79, 74, 158)
  peach = color_on(tab, plot, twig_of(1, first, first + 3).wood.to + Point { x: -5.0, y: 15.0 })
  expect is_peach(peach)
}

test "an eased week has a small lantern that its blossoms don't hide, however it turned out" {
  // Its weeks are eased and met, met, eased and frosted, resting, and eased and unfinished.
  var habit = kept("2027-02-01", 7, "xxxxxxx xxxxxxx")
  for days in [span("2027-02-03", "2027-02-03"), span("2027-02-20", "2027-03-02")] {
    habit.set_rest(days, true, habit.planted)
  }

  tab = open_with([habit])
  plot = plot_of(tab, [habit], 0)
  first = week_of(habit.planted)
  lit = [0, 1, 2, 3, 4].filter(n => {
    twig = twig_of(1, first, first + n)
    paper = color_on(tab, plot, twig.shoot.at(0.6) + twig.beside() + Point { x: 2.6, y: -0.7 })
    (paper.r, paper.g, paper.b) == (79, 74, 158)
  })

  expect lit == [0, 2, 4]
  expect tab.has_text(css(".legend"), "A small lantern for a goal eased by rest days.")
}

fn is_peach(color: TestColor) -> Bool { color.r > 240 and 120 < color.g < 200 and color.b < 130 }

test "of all the ways that a week can turn out, only a miss with no fan is painted with frost" {
  // Its weeks are settling, frosted, met with a fan, resting, sheltered, met and unfinished.
  var habit = kept("2027-01-20", 1, "..... ....... xx..... ....... ....... x......")
  first = week_of(habit.planted)
  habit.set_rest(Span.of_week(first + 3), true, habit.planted)
  tab = open_with([habit])
  plot = plot_of(tab, [habit], 0)
  weeks = [0, 1, 2, 3, 4, 5, 6]
  twigs = weeks.map(n => twig_of(1, first, first + n))
  expect weeks.filter(n => is_icy(color_on(tab, plot, twigs[n].shoot.at(0.08)))) == [1]

  // Only the sheltered week has a breeze, and only February a peach.
  gust = Point { y: -15.3 }
  expect weeks.filter(n => is_teal(color_on(tab, plot, twigs[n].shoot.at(0.6) + gust))) == [4]
  cheek = Point { x: -5.0, y: 15.0 }
  expect weeks.filter(n => is_peach(color_on(tab, plot, twigs[n].wood.to + cheek))) == [5]
}
