// The changes that tend one habit, and what each has to do.
import ./calendar { Day, Week, monday_of, week_of }
import ./habit { Goal, Habit, Name, Variety }
import ./rest { Span }

// A change says what should be so, and doesn't toggle. Making it twice then does no harm. Each is
// about one thing, so it can't put back what another tab has done to the rest.
pub type Change =
  | check(day: Day, is_done: Bool)
  | rest(span: Span, is_rest: Bool)
  | resume
  | rename(Name)
  | recolor(Variety)
  | aim_for(Goal)

// `Orchard.tend` is proved against this, so it doesn't call the code that makes a change.
pub spec fn follows_change(was: Habit, now: Habit, change: Change, today: Day) -> Bool {
  match change {
    :check(day, is_done) => if was.planted <= day <= today {
      now.checks.has(day) == is_done and now.differs_only_on(day, was)
    } else {
      identical(now, was)
    }
    :rest(span, is_rest) => if span.first >= monday_of(week_of(today)) {
      now.has_rest_set(span, is_rest, was)
    } else {
      identical(now, was)
    }
    :resume => now.has_resumed(today, was)
    :rename(name) => now.name == name and now.differs_only_in_name(was)
    :recolor(variety) => now.variety == variety and now.differs_only_in_color(was)
    :aim_for(goal) => now.differs_only_in_goals(was) and every week: Week {
      now.goal_in(week) == if today <= monday_of(week) + 6 { goal } else { was.goal_in(week) }
    }
  }
}
