// Helpers that several files of tests share.
import time
import ./calendar { Day, day_of }
import ./habit { Goal, Habit }
import ./orchard { Orchard }
import ./rest { Span }

pub fn on(date: Str) -> Day {
  day_of(time.Date.parse(date) else panic("not a date")) else panic("out of range")
}

pub fn span(first: Str, last: Str) -> Span { Span { first: on(first), last: on(last) } }

// A habit from a diary that begins on `planted`, with an x for each day that was done and a dot for
// each that wasn't. Spaces are only there to set the weeks apart.
pub fn kept(planted: Str, goal: Goal, diary: Str, name: Str = "Run", id: Int = 1) -> Habit {
  var habit = Habit(id, name, :blush, on(planted), goal)
  for offset, mark in diary.replace(" ", "").bytes {
    day = on(planted) + offset
    habit.set_check(day, mark == 'x', day)
  }

  habit
}

// The habit with a rest that has no end, planned on the day of its planting.
pub fn with_endless_rest(take habit: Habit, from: Str) -> Habit {
  habit.set_rest(Span { first: on(from), last: none }, true, habit.planted)
  habit
}

pub fn numbered(count: Int) -> List<Habit> {
  List.filled_by(count, id => kept("2026-03-02", 2, "", name: "Habit {id}", id: id))
}

// These are planted on Monday, March 1, when a page test's clock starts, and have no check marks.
pub fn run() -> Habit { kept("2027-03-01", 3, "") }
pub fn stretch() -> Habit { kept("2027-03-01", 3, "", name: "Stretch", id: 2) }
pub fn daily_stretch() -> Habit { kept("2027-03-01", 7, "", name: "Stretch", id: 2) }

pub fn mixed_goals() -> List<Habit> {
  [run(), daily_stretch(), kept("2027-03-01", 1, "", name: "Call home", id: 3)]
}

// Their ids count down, so that the order of their planting isn't that of their ids.
pub fn run_stretch_read() -> List<Habit> {
  List.filled_by(3, i => kept("2027-03-01", 3, "", name: ["Run", "Stretch", "Read"][i], id: 9 - i))
}

// The same three, where Run rests from March 17 with no end.
pub fn resting_run_stretch_read() -> List<Habit> {
  var habits = run_stretch_read()
  habits[0] = with_endless_rest(habits[0], "2027-03-17")
  habits
}

// These were planted a week earlier.
pub fn week_old_run(diary: Str) -> Habit { kept("2027-02-22", 2, diary) }
pub fn week_old_read(diary: Str) -> Habit { kept("2027-02-22", 1, diary, name: "Read", id: 2) }

pub fn three_trees() -> Orchard {
  var orchard = Orchard()
  for id, name in ["Run", "Read", "Élan"] {
    orchard.plant(kept("2027-02-01", 3, "x.x", name: name, id: id), id)
  }

  orchard
}
