// A habit, and all that its keeper has entered. Everything else is worked out from this.
import json { Json }
import ./calendar { Day, Week, monday_of, week_of }

pub const longest_name = 40

pub type Name = Text where not it.is_blank() and it.char_count() <= longest_name

// Check marks wanted in a week. A day takes one check mark at most.
pub type Goal = Int where 1 <= it <= 7

// The color of a tree's blossoms.
pub type Variety = blush | crimson | ivory | coral | lilac

pub data GoalChange { from: Week, goal: Goal }

pub type Habit {
  pub readonly id: Int,
  pub name: Name,
  pub variety: Variety,
  pub readonly planted: Day,
  pub readonly first_goal: Goal,
  pub readonly goal_changes: List<GoalChange> = [],
  pub readonly checks: Set<Day> = Set(),
  pub readonly rests: Set<Week> = Set(),
}
  // A check mark from before the planting would have no twig to bloom on.
  claim every day in @checks { day >= @planted }

pub Habit is Json

pub fn Habit.new(id: Int, name: Name, variety: Variety, planted: Day, goal: Goal) -> Habit {
  claim (result.id, result.name, result.variety, result.planted) == (id, name, variety, planted)
  claim result.checks.is_empty() and result.rests.is_empty()
  claim every week: Week { result.goal_in(week) == goal }

  Habit { id, name, variety, planted, first_goal: goal }
}

// A tree's shape comes from its id's low 32 bits.
pub fn Habit.seed(self) -> u32 { u32.wrap(@id) }

// The seed stays, so that a tree can stand beside a copy of itself without either changing shape.
pub fn Habit.take_next_id(edit self) { @id = @id +% (1 << 32) }

pub fn Habit.goal_in(self, week: Week) -> Goal {
  @goal_changes.last_where(change => change.from <= week)?.goal else @first_goal
}

pub fn Habit.can_check(self, day: Day, today: Day) -> Bool { @planted <= day <= today }

pub fn Habit.set_check(edit self, day: Day, is_done: Bool, today: Day) {
  claim if @planted <= day <= today {
    @checks.has(day) == is_done
  } else {
    identical(self, old self)
  }

  claim every other: Day {
    other == day or @checks.has(other) == (old @checks).has(other)
  }

  claim identical(self, Habit { ..old self, checks: @checks })

  if not @can_check(day, today) { return }
  if is_done { @checks.add(day) } else { @checks.swap_remove(day) }
}

// Rest is planned ahead. It can't be added to a week that's over, or taken away from one.
pub fn Habit.set_rest(edit self, week: Week, is_rest: Bool, today: Day) {
  claim if monday_of(week) + 6 < today {
    identical(self, old self)
  } else {
    @rests.has(week) == is_rest
  }

  claim every other: Week {
    other == week or @rests.has(other) == (old @rests).has(other)
  }

  claim identical(self, Habit { ..old self, rests: @rests })

  if week < week_of(today) { return }
  if is_rest { @rests.add(week) } else { @rests.swap_remove(week) }
}

// A new goal counts from this week on, so raising it can't bring frost to the past.
pub fn Habit.set_goal(edit self, goal: Goal, today: Day) {
  claim every week: Week {
    @goal_in(week) == if week < week_of(today) { (old self).goal_in(week) } else { goal }
  }

  claim identical(self, Habit { ..old self, goal_changes: @goal_changes })

  @goal_changes.push(GoalChange { from: week_of(today), goal })
}

// They're the same but for the check mark of one day, which either may have.
pub spec fn Habit.differs_only_on(self, day: Day, other: Habit) -> Bool {
  identical(self, Habit { ..other, checks: @checks })
    and every kept: Day { kept == day or @checks.has(kept) == other.checks.has(kept) }
}

// They're the same but for whether one week is a week of rest.
pub spec fn Habit.differs_only_in_rest(self, week: Week, other: Habit) -> Bool {
  identical(self, Habit { ..other, rests: @rests })
    and every kept: Week { kept == week or @rests.has(kept) == other.rests.has(kept) }
}

pub spec fn Habit.differs_only_in_id(self, other: Habit) -> Bool {
  identical(self, Habit { ..other, id: @id })
}

pub spec fn Habit.differs_only_in_name(self, other: Habit) -> Bool {
  identical(self, Habit { ..other, name: @name })
}

pub spec fn Habit.differs_only_in_color(self, other: Habit) -> Bool {
  identical(self, Habit { ..other, variety: @variety })
}

pub spec fn Habit.differs_only_in_goals(self, other: Habit) -> Bool {
  identical(self, Habit { ..other, goal_changes: @goal_changes })
}

// They have the same check marks, rest and goals until `week` begins.
pub spec fn Habit.agrees_before(self, week: Week, other: Habit) -> Bool {
  @planted == other.planted
    and (every day: Day {
      day >= monday_of(week) or @checks.has(day) == other.checks.has(day)
    })
    and every past: Week {
      past >= week
        or @rests.has(past) == other.rests.has(past) and @goal_in(past) == other.goal_in(past)
    }
}
