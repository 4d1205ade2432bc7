// All of someone's habits. This is what's saved.
import json { Json }
import unicode
import ./calendar { Day, Week, monday_of, week_of }
import ./habit { Goal, Habit, Name, Variety }
import ./lineup { Lineup }
import ./rest {
  Comeback, ComebackRefusal, DayBack, Plan, PlanRefusal, RestDay, Span, furthest_ahead,
}
import ./tree { grow, growth_stays, is_part_of }
import ./weather {
  finished_weeks_stay, is_no_harsher, judge, more_rest_brings_no_frost, same_weather_before,
}

pub type Orchard { pub readonly habits: List<Habit> }
  // allow(slow-guard): a person keeps only a few habits.
  claim every later in 0..@habits.size {
    every earlier in 0..later { @habits[earlier].id != @habits[later].id }
  }

pub Orchard is Json

// A change says what should be so, and doesn't toggle. Making it twice then does no harm. Each is
// about one thing, so it can't put back what another tab has done to the rest.
pub type Change =
  | check(day: Day, is_done: Bool)
  | rest(span: Span, is_rest: Bool)
  | resume
  | rename(Name)
  | recolor(Variety)
  | aim_for(Goal)

pub fn Orchard.new() -> Orchard { Orchard { habits: [] } }

pub fn Orchard.find(self, id: Int) -> read Habit? { @habits.first_where(habit => habit.id == id) }

pub fn Orchard.ids(self) -> List<Int> { @habits.map(habit => habit.id) }

// Whether a habit other than `except` has this name, whatever its case.
pub fn Orchard.has_name(self, name: Str, except: Int?) -> Bool {
  @habits.any(
    habit => except != habit.id and unicode.name_key(habit.name) == unicode.name_key(name)
  )
}

// Puts the habit at `place`, or last if there are fewer than that. A copy that's there already
// stays too, as a separate tree, unless it's just the same.
pub fn Orchard.plant(edit self, take habit: Habit, place: Size) {
  claim never panics

  // Whatever the orchard holds, the whole tree goes in, and no other is lost or changed.
  spec others = (old @habits).filter(other => other != old habit)
  spec at = min(place, others.size)
  claim @habits.size == others.size + 1 and @habits[at].differs_only_in_id(habit)
  claim identical(@habits, others[..at] + [@habits[at]] + others[at..])
  claim others.any(other => other.id == habit.id) or identical(@habits[at], habit)

  // Even under another id it has the same seed, so by `growth_stays` nothing on it moves.
  claim @habits[at].seed() == habit.seed()

  @habits.retain(other => other != habit)
  while @habits.any(other => other.id == habit.id) {
    invariant habit.seed() == (old habit).seed()

    habit.take_next_id()
  }

  @habits.insert(min(place, @habits.size), habit)
}

// Returns the habit, and the ids of the trees as they stood with it.
pub fn Orchard.remove(edit self, id: Int) -> (Habit, List<Int>)? {
  claim never panics
  claim identical(@habits, (old @habits).filter(habit => habit.id != id))
  claim match result {
    some((habit, ids)) => ids == (old @habits).map(it => it.id) and any place in 0..=@habits.size {
      identical(old @habits, @habits[..place] + [habit] + @habits[place..])
    }
    none => identical(self, old self)
  }

  place = try @habits.find_where(habit => habit.id == id)
  ids = @ids()
  (@habits.remove(place), ids)
}

// Plants a habit that was dug up, just after the last tree that's ahead of it in the lineup.
pub fn Orchard.put_back(edit self, habit: Habit, lineup: Lineup) {
  claim never panics

  // The whole tree goes in, and no other is lost, changed or moved.
  spec others = (old @habits).filter(other => other != habit)
  claim @habits.size == others.size + 1 and any at in 0..=others.size {
    @habits[at].differs_only_in_id(habit)
      and @habits[at].seed() == habit.seed()
      and identical(@habits, others[..at] + [@habits[at]] + others[at..])
  }

  // Whichever trees have gone, come back or been planted since, it doesn't shuffle them.
  claim if lineup.is_kept_by(others) and not others.any(other => other.id == habit.id) {
    lineup.is_kept_by(@habits)
  }

  ahead = @habits
    .filter(other => other != habit)
    .find_last_where(other => lineup.rank(other) < lineup.rank(habit))
  @plant(habit, if ahead is some(place) { place + 1 } else { 0 })
}

pub fn Orchard.tend(edit self, id: Int, change: Change, today: Day) {
  claim never panics

  // Tending one tree leaves the others as they were.
  claim @habits.size == old @habits.size
  claim every i, habit in old @habits { habit.id == id or identical(@habits[i], habit) }

  // The tree that's tended takes the change, if it's allowed, and nothing else about it changes.
  claim every i, habit in old @habits {
    if habit.id == id { follows_change(habit, @habits[i], change, today) }
  }

  // Whatever the change is, it can't check a day that hasn't come, or excuse or spoil a week that's
  // over by its rest or its goal.
  claim every i, habit in old @habits {
    every day: Day {
      day <= today or @habits[i].checks.has(day) == habit.checks.has(day)
    }
  }

  claim every i, habit in old @habits {
    every day: RestDay {
      day >= monday_of(week_of(today)) or @habits[i].rests_on(day) == habit.rests_on(day)
    }
  }

  claim every i, habit in old @habits {
    every week: Week {
      today <= monday_of(week) + 6 or @habits[i].goal_in(week) == habit.goal_in(week)
    }
  }

  // Only resuming ends a rest that has no end.
  claim every i, habit in old @habits {
    every day: RestDay {
      change == :resume or not habit.has_endless_rest(day) or @habits[i].has_endless_rest(day)
    }
  }

  place = @habits.find_where(habit => habit.id == id) else return
  edit habit = @habits[place]
  match change {
    :check(day, is_done) => habit.set_check(day, is_done, today)
    :rest(span, is_rest) => habit.set_rest(span, is_rest, today)
    :resume => habit.resume(today)
    :rename(name) => habit.name = name
    :recolor(variety) => habit.variety = variety
    :aim_for(goal) => habit.set_goal(goal, today)
  }
}

// Sets or clears the days for all of the plan's habits, or else refuses it and changes nothing.
pub fn Orchard.plan_rest(edit self, plan: Plan, today: Day) {
  claim never panics

  // A chosen tree has a rest with no end from another day, and the later start is after today.
  spec has_rival = any habit in old @habits {
    plan.ids.has(habit.id)
      and habit.endless_rest_from is some(from)
      and (from < plan.first and today < plan.first or plan.first < from and today < from)
  }

  claim succeeds
    == (monday_of(week_of(today)) <= plan.first <= (plan.last else plan.first) <= today + 365
      and not (plan.is_rest and plan.last is none and has_rival)
      and any habit in old @habits { plan.ids.has(habit.id) })

  claim if fails { identical(self, old self) }

  // Each chosen tree changes just as if it had been tended, and the others stay as they were.
  claim @habits.size == old @habits.size
  claim every i, habit in old @habits { plan.ids.has(habit.id) or identical(@habits[i], habit) }
  claim every i, habit in old @habits {
    if succeeds and plan.ids.has(habit.id) {
      span = Span { first: plan.first, last: plan.last }
      follows_change(habit, @habits[i], :rest(span, plan.is_rest), today)
    }
  }

  // No rest that's still to come is swallowed by another, whose Resume would then take it away.
  // That goes for one that the habit had, and for one that's planned now.
  claim every i, habit in old @habits {
    if habit.endless_rest_from is some(from) and from > today {
      @habits[i].endless_rest_from == from
    }
  }

  claim every habit in @habits {
    is_planned = succeeds and plan.ids.has(habit.id) and plan.is_rest and plan.last is none
    if is_planned and plan.first > today { habit.endless_rest_from == plan.first }
  }

  span = plan.span(today)
  if not @habits.any(habit => plan.ids.has(habit.id)) { fail PlanRefusal.no_habits }
  names = @habits
    .filter(habit => plan.ids.has(habit.id) and plan.clashes_with(habit.endless_rest_from, today))
    .map(habit => habit.name)
  if not names.is_empty() { fail PlanRefusal.second_endless_rest(names) }
  for edit habit in @habits {
    if plan.ids.has(habit.id) { habit.set_rest(span, plan.is_rest, today) }
  }
}

// Ends a habit's rest on the day that's given, or else refuses it and changes nothing.
pub fn Orchard.come_back(edit self, comeback: Comeback, today: Day) {
  claim never panics
  claim succeeds
    == (comeback.day <= today + 365 and any habit in old @habits {
      habit.id == comeback.id
        and habit.endless_rest_from == comeback.from
        and habit.keeps_past_rest(comeback.day, today)
    })

  claim if fails { identical(self, old self) }

  // That tree resumes on that day, and the others stay as they were.
  claim @habits.size == old @habits.size
  claim every i, habit in old @habits { habit.id == comeback.id or identical(@habits[i], habit) }
  claim every i, habit in old @habits {
    if succeeds and habit.id == comeback.id { @habits[i].has_resumed(comeback.day, habit) }
  }

  // A tree changes only if its rest with no end has the start that it had when the day was asked.
  claim every i, habit in old @habits {
    habit.endless_rest_from == comeback.from or identical(@habits[i], habit)
  }

  // Whatever the day is, no check mark changes, no dated rest is lost, and a week that's over has
  // the rest and the goal that it had.
  claim every i, habit in old @habits { identical(@habits[i].checks, habit.checks) }
  claim every i, habit in old @habits {
    every day: RestDay {
      @habits[i].has_dated_rest(day) or not habit.has_dated_rest(day)
    }
  }

  claim every i, habit in old @habits { @habits[i].agrees_before(week_of(today), habit) }

  place = @habits.find_where(it => it.id == comeback.id) else fail ComebackRefusal.rest_has_ended
  edit habit = @habits[place]

  // Planning only moves a start earlier, so a later one is a new rest. An earlier one may be too.
  if not habit.has_endless_rest(comeback.from) { fail ComebackRefusal.rest_has_ended }
  if habit.endless_rest_from != comeback.from { fail ComebackRefusal.start_has_moved }
  if comeback.day > today + furthest_ahead { fail ComebackRefusal.too_far_ahead }
  if habit.would_lose_past_rest(comeback.day, today) { fail ComebackRefusal.week_is_over }
  habit.resume(comeback.day)
}

spec fn follows_change(was: Habit, now: Habit, change: Change, today: Day) -> Bool {
  match change {
    :check(day, is_done) => if was.planted <= day <= today {
      now.checks.has(day) == is_done and now.differs_only_on(day, was)
    } else {
      identical(now, was)
    }
    :rest(span, is_rest) => if span.first >= monday_of(week_of(today)) {
      now.has_rest_set(span, is_rest, was)
    } else {
      identical(now, was)
    }
    :resume => now.has_resumed(today, was)
    :rename(name) => now.name == name and now.differs_only_in_name(was)
    :recolor(variety) => now.variety == variety and now.differs_only_in_color(was)
    :aim_for(goal) => now.differs_only_in_goals(was) and every week: Week {
      now.goal_in(week) == if today <= monday_of(week) + 6 { goal } else { was.goal_in(week) }
    }
  }
}

// No change that tending makes, and no time that has passed since `earlier`, moves a twig or a
// blossom. A blossom goes only if its own check mark is taken back.
pub proof fn tending_moves_nothing(
  was: Habit,
  now: Habit,
  change: Change,
  earlier: Day,
  today: Day,
) {
  require earlier <= today and follows_change(was, now, change, today)

  spec unchecked = if change is :check(day, false) { day } else { none }
  claim if grow(was, earlier) returns before {
    if grow(now, today) returns after { is_part_of(before, after, unchecked) }
  }

  growth_stays(was, now, earlier, today, unchecked)
}

// Nor does it change how a finished week turned out. Only correcting a past day can do that, and
// only from that day's week on.
pub proof fn tending_keeps_the_past(
  was: Habit,
  now: Habit,
  change: Change,
  earlier: Day,
  today: Day,
) {
  require earlier <= today and follows_change(was, now, change, today)

  spec week = week_of(if change is :check(day, _) { min(day, earlier) } else { earlier })
  claim if judge(was, earlier) returns before {
    if judge(now, today) returns after { same_weather_before(week, before, after) }
  }

  finished_weeks_stay(was, now, earlier, today, week)
}

// Nor does a first day back that's accepted move anything, or change how a finished week turned
// out.
pub proof fn coming_back_keeps_the_past(
  was: Habit,
  now: Habit,
  back: DayBack,
  earlier: Day,
  today: Day,
) {
  require earlier <= today and was.keeps_past_rest(back, today) and now.has_resumed(back, was)

  claim if grow(was, earlier) returns before {
    if grow(now, today) returns after { is_part_of(before, after, none) }
  }

  claim if judge(was, earlier) returns before {
    if judge(now, today) returns after { same_weather_before(week_of(earlier), before, after) }
  }

  growth_stays(was, now, earlier, today, none)
  finished_weeks_stay(was, now, earlier, today, week_of(earlier))
}

// Giving today as the first day back is never refused, and leaves the orchard just as Resume does.
pub proof fn back_today_is_resume(orchard: Orchard, id: Int, from: RestDay, today: Day) {
  require any habit in orchard.habits { habit.id == id and habit.endless_rest_from == from }
  claim after_coming_back(orchard, Comeback { id, from, day: today }, today) is some(back)
    and identical(back, after_resuming(orchard, id, today))
}

spec fn after_coming_back(orchard: Orchard, comeback: Comeback, today: Day) -> Orchard? {
  var changed = orchard
  changed.come_back(comeback, today) catch _ { return none }
  changed
}

spec fn after_resuming(orchard: Orchard, id: Int, today: Day) -> Orchard {
  var changed = orchard
  changed.tend(id, :resume, today)
  changed
}

// Planning rest brings no frost, then or on any other day, and the same weeks earn a fan.
pub proof fn planning_brings_no_frost(was: Habit, now: Habit, span: Span, today: Day, shown: Day) {
  require follows_change(was, now, :rest(span, true), today)

  claim if judge(was, shown) returns before {
    if judge(now, shown) returns after { is_no_harsher(before, after) }
  }

  more_rest_brings_no_frost(was, now, shown)
}
