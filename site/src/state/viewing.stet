// Which tree is being looked at, and which page of its calendar.
import ../rules/calendar { Week, month_holding }
import ../rules/habit { Habit }
import ./clock
import ./keeper

var chosen: Int? = none

// This is none for the whole orchard, and also once the chosen tree has gone, as by another tab.
pub live focus: Habit? = keeper.orchard.habits.first_where(habit => @chosen == habit.id)

pub var month = 0

// The week that's being pointed at, on the tree or in the calendar.
pub var week: Week? = none

pub fn open(id: Int) {
  @chosen = id
  @week = none
  @month = month_holding(clock.today)
  Window.focus("back")
}

pub fn close() {
  if @focus is some(habit) { Window.focus("open-{habit.id}") }
  @chosen = none
}

pub fn turn_to(page: Int) { @month = page }

pub fn point_at(pointed: Week?) { @week = pointed }
