// A habit, and all that its keeper has entered. Everything else is worked out from this.
import json { Json }
import ./calendar { Day, Week, monday_of, start_of_week, week_of }
import ./rest { DayBack, RestDay, Span, week_holding }

pub const longest_name = 40

pub type Name = Text where not it.is_blank() and it.char_count() <= longest_name

// Check marks wanted in a week. A day takes one check mark at most.
pub type Goal = Int where 1 <= it <= 7

// The color of a tree's blossoms.
pub type Variety = blush | crimson | ivory | coral | lilac

pub data GoalChange { from: Week, goal: Goal }

pub type Habit {
  pub readonly id: Int,
  pub name: Name,
  pub variety: Variety,
  pub readonly planted: Day,
  pub readonly first_goal: Goal,
  pub readonly goal_changes: List<GoalChange> = [],
  pub readonly checks: Set<Day> = Set(),
  // Versions from before rest days planned whole weeks. Those are saved as they were, so that a
  // tab which still runs one can read the save, and doesn't take it for a damaged one.
  rest_weeks: Set<Week> = Set(),
  rest_days: Set<RestDay> = Set(),
  // The start of a rest that has no end. It's kept apart from the dated rest, which outlasts it.
  pub readonly endless_rest_from: RestDay? = none,
}
  // A check mark from before the planting would have no twig to bloom on.
  claim every day in @checks { day >= @planted }

// Saves and backups keep the names that these fields first had.
pub Habit is Json { rest_weeks as "rests", endless_rest_from as "resting_from" }

pub fn Habit.new(id: Int, name: Name, variety: Variety, planted: Day, goal: Goal) -> Habit {
  claim (result.id, result.name, result.variety, result.planted) == (id, name, variety, planted)
  claim result.checks.is_empty() and every day: RestDay { not result.rests_on(day) }
  claim every week: Week { result.goal_in(week) == goal }

  Habit { id, name, variety, planted, first_goal: goal }
}

// A tree's shape comes from its id's low 32 bits.
pub fn seed_of(id: Int) -> u32 { u32.wrap(id) }

pub fn Habit.seed(self) -> u32 { seed_of(@id) }

// The seed stays, so that a tree can stand beside a copy of itself without either changing shape.
pub fn Habit.take_next_id(edit self) { @id = @id +% (1 << 32) }

pub fn Habit.goal_in(self, week: Week) -> Goal {
  @goal_changes.last_where(change => change.from <= week)?.goal else @first_goal
}

// A new goal counts from this week on, so raising it can't bring frost to the past.
pub fn Habit.set_goal(edit self, goal: Goal, today: Day) {
  claim every week: Week {
    @goal_in(week) == if week < week_of(today) { (old self).goal_in(week) } else { goal }
  }

  claim identical(self, Habit { ..old self, goal_changes: @goal_changes })

  @goal_changes.push(GoalChange { from: week_of(today), goal })
}

pub fn Habit.can_check(self, day: Day, today: Day) -> Bool { @planted <= day <= today }

pub fn Habit.set_check(edit self, day: Day, is_done: Bool, today: Day) {
  claim if @planted <= day <= today {
    @checks.has(day) == is_done
  } else {
    identical(self, old self)
  }

  claim every other: Day {
    other == day or @checks.has(other) == (old @checks).has(other)
  }

  claim identical(self, Habit { ..old self, checks: @checks })

  if not @can_check(day, today) { return }
  if is_done { @checks.add(day) } else { @checks.swap_remove(day) }
}

pub fn Habit.has_dated_rest(self, day: RestDay) -> Bool {
  @rest_days.has(day) or @rest_weeks.has(week_holding(day))
}

// Whether a rest with no end has begun by that day.
pub fn Habit.has_endless_rest(self, day: Int) -> Bool {
  @endless_rest_from is some(from) and from <= day
}

pub fn Habit.rests_on(self, day: RestDay) -> Bool { @has_dated_rest(day) or @has_endless_rest(day) }

pub fn Habit.rest_days_in(self, week: Week) -> Int {
  claim result == range_list(monday_of(week), monday_of(week) + 7).count(day => @rests_on(day))

  [0, 1, 2, 3, 4, 5, 6].count(weekday => @rests_on(monday_of(week) + weekday))
}

// Rest is planned ahead. It can't be added to a week that's over, or taken away from one.
pub fn Habit.set_rest(edit self, span: Span, is_rest: Bool, today: Day) {
  claim if span.first < monday_of(week_of(today)) {
    identical(self, old self)
  } else {
    @has_rest_set(span, is_rest, old self)
  }

  if span.first < start_of_week(today) { return }
  if not is_rest {
    @split_rest_weeks(week_of(today))
    @rest_days.retain(day => not span.has(day))
  } else if span.last is some(last) {
    add_days(edit @rest_days, span.first, last + 1)
  } else if not @has_endless_rest(span.first) {
    @endless_rest_from = span.first
  }
}

// Ends a rest that has no end. Its days before the first day back become dated rest.
pub fn Habit.resume(edit self, back: DayBack) {
  claim @has_resumed(back, old self)

  from = @endless_rest_from else return
  add_days(edit @rest_days, from, back)
  @endless_rest_from = none
}

// Whether being back on that day would take a rest day from a week that's over.
pub fn Habit.would_lose_past_rest(self, back: DayBack, today: Day) -> Bool {
  claim result == not @keeps_past_rest(back, today)

  from = @endless_rest_from else return false
  for day in max(from, back)..start_of_week(today) {
    if not @has_dated_rest(day) { return true }
  }

  false
}

// Turns the whole weeks from `from` on into their days, so that some of those can be cleared.
fn Habit.split_rest_weeks(edit self, from: Week) {
  claim every day: RestDay { @has_dated_rest(day) == (old self).has_dated_rest(day) }
  claim every week in @rest_weeks { week < from }
  claim identical(self, Habit { ..old self, rest_weeks: @rest_weeks, rest_days: @rest_days })

  for week in @rest_weeks {
    invariant every day: RestDay {
      holder = week_holding(day)
      is_split = holder >= from and @rest_weeks.has(holder) and not _rest.has(holder)
      @rest_days.has(day) == (is_split or (old @rest_days).has(day))
    }

    if week >= from {
      add_days(edit @rest_days, monday_of(week), monday_of(week) + 7)
    }
  }

  @rest_weeks.retain(week => week < from)
}

fn add_days(edit days: Set<RestDay>, from: RestDay, until: Int) {
  claim every day: RestDay {
    days.has(day) == (from <= day < until or (old days).has(day))
  }

  for day in from..until { days.add(day) }
}

// They're the same but for the check mark of one day, which either may have.
pub spec fn Habit.differs_only_on(self, day: Day, other: Habit) -> Bool {
  identical(self, Habit { ..other, checks: @checks })
    and every kept: Day { kept == day or @checks.has(kept) == other.checks.has(kept) }
}

pub spec fn Habit.differs_only_in_rest(self, other: Habit) -> Bool {
  identical(self, Habit {
    ..other,
    rest_weeks: @rest_weeks,
    rest_days: @rest_days,
    endless_rest_from: @endless_rest_from,
  })
}

// It's as it `was`, but that the span's days have been set or cleared. Of two rests with no end the
// earlier start stands, and clearing touches only dated rest.
pub spec fn Habit.has_rest_set(self, span: Span, is_rest: Bool, was: Habit) -> Bool {
  is_endless = is_rest and span.last is none
  start = if is_endless {
    min(span.first, was.endless_rest_from else span.first)
  } else {
    was.endless_rest_from
  }

  @differs_only_in_rest(was) and @endless_rest_from == start and every day: RestDay {
    is_touched = not is_endless and span.first <= day <= (span.last else day)
    @has_dated_rest(day) == if is_touched { is_rest } else { was.has_dated_rest(day) }
  }
}

// It's as it `was` until the first day back, and from then on it has only its dated rest.
pub spec fn Habit.has_resumed(self, back: DayBack, was: Habit) -> Bool {
  @differs_only_in_rest(was) and @endless_rest_from is none and every day: RestDay {
    @rests_on(day) == if day < back { was.rests_on(day) } else { was.has_dated_rest(day) }
  }
}

// From the first day back until this week, any rest that it has is dated, and so would stay.
pub spec fn Habit.keeps_past_rest(self, back: DayBack, today: Day) -> Bool {
  every day: RestDay {
    if back <= day < monday_of(week_of(today)) { @rests_on(day) == @has_dated_rest(day) }
  }
}

pub spec fn Habit.differs_only_in_id(self, other: Habit) -> Bool {
  identical(self, Habit { ..other, id: @id })
}

pub spec fn Habit.differs_only_in_name(self, other: Habit) -> Bool {
  identical(self, Habit { ..other, name: @name })
}

pub spec fn Habit.differs_only_in_color(self, other: Habit) -> Bool {
  identical(self, Habit { ..other, variety: @variety })
}

pub spec fn Habit.differs_only_in_goals(self, other: Habit) -> Bool {
  identical(self, Habit { ..other, goal_changes: @goal_changes })
}

// They have the same check marks, rest and goals until `week` begins.
pub spec fn Habit.agrees_before(self, week: Week, other: Habit) -> Bool {
  @planted == other.planted
    and (every day: Day {
      day >= monday_of(week) or @checks.has(day) == other.checks.has(day)
    })
    and (every day: RestDay {
      day >= monday_of(week) or @rests_on(day) == other.rests_on(day)
    })
    and every past: Week { past >= week or @goal_in(past) == other.goal_in(past) }
}

// It has only the rest that a version from before rest days could save, which is these whole weeks.
pub spec fn Habit.rests_only_in(self, weeks: Set<Week>) -> Bool {
  identical(@rest_weeks, weeks) and @rest_days.is_empty() and @endless_rest_from is none
}
