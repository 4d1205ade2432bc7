// Which tree is being looked at, and which page of its calendar.
import browser
import ../rules/calendar { Week, month_holding }
import ../rules/habit { Habit }
import ./clock
import ./keeper

var chosen: Int? = none

// This is none for the whole orchard, and also once the chosen tree has gone, as by another tab.
pub live focus: Habit? = keeper.orchard.habits.first_where(habit => @chosen == habit.id)

pub var month = 0

// The week that's being pointed at, on the tree or in the calendar.
pub var week: Week? = none

// How far the list was scrolled when the tree was opened. On a narrow screen it's the page that
// scrolls, and on a wide one the panel.
data Scroll { page: Int = 0, panel: Int = 0 }

var list_scroll = Scroll {}

pub fn open(id: Int) {
  @list_scroll = Scroll {
    page: window.scroll_y.round().to_int_clamped(),
    panel: document.element("aside#panel").scroll_top.round().to_int_clamped(),
  }

  @chosen = id
  @week = none
  @month = month_holding(clock.today)
  Window.focus("back")
  Window.scroll_into_view("orchard")
}

// Closes the tree, and returns to where the list was left.
pub fn go_back() {
  if @focus is none { return }
  close()
  Window.scroll("html", 0, @list_scroll.page)
  Window.scroll("panel", 0, @list_scroll.panel)
}

pub fn close() {
  if @focus is some(habit) { Window.focus("open-{habit.id}") }
  @chosen = none
}

pub fn turn_to(page: Int) { @month = page }

pub fn point_at(pointed: Week?) { @week = pointed }
