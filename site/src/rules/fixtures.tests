// Helpers that several files of tests share.
import time
import ./calendar { Day, day_of }
import ./habit { Goal, Habit }
import ./rest { Span }

pub fn on(date: Str) -> Day {
  day_of(time.Date.parse(date) else panic("not a date")) else panic("out of range")
}

pub fn span(first: Str, last: Str) -> Span { Span { first: on(first), last: on(last) } }

// A habit from a diary that begins on `planted`, with an x for each day that was done and a dot for
// each that wasn't. Spaces are only there to set the weeks apart.
pub fn kept(planted: Str, goal: Goal, diary: Str, name: Str = "Run", id: Int = 1) -> Habit {
  var habit = Habit(id, name, :blush, on(planted), goal)
  for offset, mark in diary.replace(" ", "").bytes {
    day = on(planted) + offset
    habit.set_check(day, mark == 'x', day)
  }

  habit
}

// The habit with a rest that has no end, planned on the day of its planting.
pub fn paused(take habit: Habit, from: Str) -> Habit {
  habit.set_rest(Span { first: on(from), last: none }, true, habit.planted)
  habit
}

pub fn numbered(count: Int) -> List<Habit> {
  List.filled_by(count, id => kept("2026-03-02", 2, "", name: "Habit {id}", id: id))
}
