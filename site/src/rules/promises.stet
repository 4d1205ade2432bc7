// What follows, for a tree and its weather, from the claims about each change in orchard.stet.
// These are only proved, and never run.
import ./calendar { Day, week_of }
import ./change { Change, follows_change }
import ./habit { Habit }
import ./orchard { Orchard }
import ./rest { Comeback, DayBack, RestDay, Span }
import ./tree { grow, growth_stays, is_part_of }
import ./weather {
  finished_weeks_stay, is_no_harsher, judge, more_rest_brings_no_frost, same_weather_before,
}

// No change that tending makes, and no time that has passed since `earlier`, moves a twig or a
// blossom. A blossom goes only if its own check mark is taken back.
pub proof fn tending_moves_nothing(
  was: Habit,
  now: Habit,
  change: Change,
  earlier: Day,
  today: Day,
) {
  require earlier <= today and follows_change(was, now, change, today)

  spec unchecked = if change is :check(day, false) { day } else { none }
  claim if grow(was, earlier) returns before {
    if grow(now, today) returns after { is_part_of(before, after, unchecked) }
  }

  growth_stays(was, now, earlier, today, unchecked)
}

// Nor does it change how a finished week turned out. Only correcting a past day can do that, and
// only from that day's week on.
pub proof fn tending_keeps_the_past(
  was: Habit,
  now: Habit,
  change: Change,
  earlier: Day,
  today: Day,
) {
  require earlier <= today and follows_change(was, now, change, today)

  spec week = week_of(if change is :check(day, _) { min(day, earlier) } else { earlier })
  claim if judge(was, earlier) returns before {
    if judge(now, today) returns after { same_weather_before(week, before, after) }
  }

  finished_weeks_stay(was, now, earlier, today, week)
}

// Nor does a first day back that's accepted move anything, or change how a finished week turned
// out.
pub proof fn coming_back_keeps_the_past(
  was: Habit,
  now: Habit,
  back: DayBack,
  earlier: Day,
  today: Day,
) {
  require earlier <= today and was.keeps_past_rest(back, today) and now.has_resumed(back, was)

  claim if grow(was, earlier) returns before {
    if grow(now, today) returns after { is_part_of(before, after, none) }
  }

  claim if judge(was, earlier) returns before {
    if judge(now, today) returns after { same_weather_before(week_of(earlier), before, after) }
  }

  growth_stays(was, now, earlier, today, none)
  finished_weeks_stay(was, now, earlier, today, week_of(earlier))
}

// Giving today as the first day back is never refused, and leaves the orchard just as Resume does.
pub proof fn back_today_is_resume(orchard: Orchard, id: Int, from: RestDay, today: Day) {
  require any habit in orchard.habits { habit.id == id and habit.endless_rest_from == from }
  claim after_coming_back(orchard, Comeback { id, from, day: today }, today) is some(back)
    and identical(back, after_resuming(orchard, id, today))
}

spec fn after_coming_back(orchard: Orchard, comeback: Comeback, today: Day) -> Orchard? {
  var changed = orchard
  changed.come_back(comeback, today) catch _ { return none }
  changed
}

spec fn after_resuming(orchard: Orchard, id: Int, today: Day) -> Orchard {
  var changed = orchard
  changed.tend(id, :resume, today)
  changed
}

// Planning rest brings no frost, then or on any other day, and the same weeks earn a fan.
pub proof fn planning_brings_no_frost(was: Habit, now: Habit, span: Span, today: Day, shown: Day) {
  require follows_change(was, now, :rest(span, true), today)

  claim if judge(was, shown) returns before {
    if judge(now, shown) returns after { is_no_harsher(before, after) }
  }

  more_rest_brings_no_frost(was, now, shown)
}
