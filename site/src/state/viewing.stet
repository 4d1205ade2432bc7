// Which tree is being looked at, and which page of its calendar.
import ../rules/calendar { month_holding }
import ../rules/habit { Habit }
import ./clock
import ./keeper

var chosen: Int? = none

// This is none for the whole orchard, and also once the chosen tree has gone, as by another tab.
pub live focus: Habit? = keeper.orchard.habits.first_where(habit => @chosen == habit.id)

pub var month = 0

pub fn open(id: Int) {
  @chosen = id
  @month = month_holding(clock.today)
  Window.focus("back")
}

pub fn close() {
  if @focus is some(habit) { Window.focus("open-{habit.id}") }
  @chosen = none
}

pub fn turn_to(page: Int) { @month = page }
