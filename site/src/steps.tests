// Steps that several files of page tests share. A test's clock starts on Monday, March 1, 2027.
import json
import test_tabs { BrowserTab, TestColor, css, open_blank_tab, open_tab, wait }
import ./rules/fixtures { kept, on }
import ./rules/geometry { Point }
import ./rules/habit { Habit }
import ./rules/layout { Frame, Plot, close_in, whole_orchard }
import ./rules/orchard { Orchard }
import ./rules/tree { grow }

// What a browser keeps for an orchard of these habits.
pub fn saved_text(habits: [Habit]) -> Text {
  var orchard = Orchard()
  for place, habit in habits { orchard.plant(habit, place) }
  json.encode(orchard)
}

// What this tab's browser keeps now.
pub fn saved(tab: BrowserTab) -> Text? { tab.stored(:unsent, "orchard") }

// Another tab saves this text.
pub fn save_elsewhere(tab: BrowserTab, text: Text?, is_heard: Bool = true) {
  tab.store(:unsent, "orchard", text, is_heard: is_heard)
}

// Another tab saves these habits, a moment before this one hears of it.
pub fn save_unheard(tab: BrowserTab, habits: [Habit]) {
  save_elsewhere(tab, saved_text(habits), is_heard: false)
}

// Opens the page in a browser where these habits are saved.
pub fn open_with(habits: [Habit]) -> BrowserTab {
  tab = open_blank_tab()
  tab.set_frame_rate(10)
  visit_with(tab, habits)
  tab
}

// Only a page that's open can be given what's in `:unsent`, so it's loaded twice.
pub fn visit_with(tab: BrowserTab, habits: [Habit]) {
  tab.visit("/")
  save_elsewhere(tab, saved_text(habits))
  tab.reload()
}

pub fn plant_named(tab: BrowserTab, name: Str) {
  tab.click("Plant a habit")
  tab.type("Name", name)
  tab.click("Plant it")
}

// Digs up the tree that's open.
pub fn dig_up(tab: BrowserTab) {
  tab.click("Dig up")
  tab.click("Dig it up")
}

pub fn choose(tab: BrowserTab, item: Str) {
  tab.click("More")
  tab.click(item)
}

// Goes as far as the question, and leaves it open.
pub fn restore(tab: BrowserTab, contents: [u8]) {
  choose(tab, "Back up or restore…")
  tab.add_file("backup.json", "application/json", contents)
  tab.type(css("[type=file]"), "backup.json")
}

pub fn blossoms(tab: BrowserTab) -> Text { tab.name_of(css("#orchard")) }

// The names on the cards, in order.
pub fn names(tab: BrowserTab) -> Text { tab.texts(css(".habit h3")).join(", ") }

pub fn progress(tab: BrowserTab) -> List<Text> { tab.texts(css(".progress")) }

pub fn endless_rests(tab: BrowserTab) -> List<Text> { tab.texts(css(".endless-rest span")) }

// The open tree's blossoms, goals met, sheltered weeks and frosts.
pub fn figures(tab: BrowserTab) -> Text { tab.texts(css(".figures dd")).join(" ") }

// The reason that the open form gives for refusing, if it gives one.
pub fn advice(tab: BrowserTab) -> List<Text> { tab.texts(css("form .alert")) }

pub fn frame_of(tab: BrowserTab) -> Frame {
  box = tab.bounding_box(css("#orchard"))
  Frame { width: box.width.round(), height: box.height.round() }
}

// Where the habit at `place` should stand.
pub fn plot_of(
  tab: BrowserTab,
  habits: [Habit],
  place: Int,
  closeness: F64 = 0.0,
  today: Str = "2027-03-01",
) -> Plot {
  trees = habits.map(habit => grow(habit, on(today)))
  frame = frame_of(tab)
  close_in(whole_orchard(trees, frame), place, trees[place], frame, closeness)[place]
}

pub fn color_on(tab: BrowserTab, plot: Plot, point: Point) -> TestColor {
  tab.color_at(css("#orchard"), plot.place(point).x, plot.place(point).y)
}

// The middle of a blossom is the only thing that has this color.
pub fn is_pollen(color: TestColor) -> Bool { (color.r, color.g, color.b) == (245, 183, 49) }

pub fn double_click_at(tab: BrowserTab, pixel: Point) {
  tab.point_at(css("#orchard"), pixel.x, pixel.y)
  tab.double_click(css("#orchard"))
}

pub fn click_at(tab: BrowserTab, pixel: Point) {
  tab.point_at(css("#orchard"), pixel.x, pixel.y)
  tab.pointer_down()
  tab.pointer_up()
}

// Closes the page, and opens it again some days later.
pub fn days_later(tab: BrowserTab, days: Int) -> BrowserTab {
  tab.close()
  wait(24h * days)
  later = open_tab("/")
  later.set_frame_rate(10)
  later
}

// Opens the page with these habits on Thursday, March 18.
pub fn open_on_march_18(habits: [Habit]) -> BrowserTab { days_later(open_with(habits), 17) }

// The story of the calendar's week, counting its rows from 1.
pub fn story(tab: BrowserTab, row: Int) -> Text {
  tab.name_of(css(".week:nth-child({row + 2}) .verdict"))
}

// The days that the calendar marks as rest.
pub fn rest_days(tab: BrowserTab) -> Text { tab.texts(css(".month .rest-day")).join(" ") }

// Opens the form for rest and fills in its days.
pub fn enter_rest(tab: BrowserTab, first: Str, last: Str) {
  tab.click("Plan rest")
  tab.type("First day", first)
  tab.type("Last day", last)
}

pub fn rest_with_no_end(tab: BrowserTab, first: Str) {
  enter_rest(tab, first, "")
  for label in ["No end", "Plan it"] { tab.click(label) }
}

// Sends the form for rest, for Run alone. With no last day, it ticks No end.
pub fn send_rest_for_run(tab: BrowserTab, button: Str, first: Str, last: Str = "") {
  tab.click("Run")
  enter_rest(tab, first, last)
  if last.is_empty() { tab.click("No end") }
  for label in [button, "Whole orchard"] { tab.click(label) }
}

// Opens the page of a Run that has had fans, shelter and frost. Read stands beside it.
pub fn open_weathered_run() -> BrowserTab {
  habit = kept("2027-01-20", 2, "x.... xxx.... xxxx... x...... ....... xx.....")
  tab = open_with([habit, kept("2027-03-01", 1, "", name: "Read", id: 2)])
  tab.click("Run")
  tab
}
