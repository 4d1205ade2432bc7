// All of someone's habits. This is what's saved. Only the functions here can write to the habits,
// so their claims cover every way that an orchard changes.
import json { Json }
import unicode
import ./calendar { Day, Week, monday_of, week_of }
import ./change { Change, follows_change }
import ./habit { Habit }
import ./rest { Comeback, ComebackRefusal, Plan, PlanRefusal, RestDay, Span, furthest_ahead }

pub type Orchard { pub readonly habits: List<Habit> }
  // allow(slow-guard): a person keeps only a few habits.
  claim every later in 0..@habits.size {
    every earlier in 0..later { @habits[earlier].id != @habits[later].id }
  }

pub Orchard is Json

pub fn Orchard.new() -> Orchard { Orchard { habits: [] } }

pub fn Orchard.find(self, id: Int) -> read Habit? { @habits.first_where(habit => habit.id == id) }

pub fn Orchard.ids(self) -> List<Int> { @habits.map(habit => habit.id) }

// Whether a habit other than `except` has this name, whatever its case.
pub fn Orchard.has_name(self, name: Str, except: Int?) -> Bool {
  @habits.any(
    habit => except != habit.id and unicode.name_key(habit.name) == unicode.name_key(name)
  )
}

// Puts the habit at `place`, or last if there are fewer than that. A copy that's there already
// stays too, as a separate tree, unless it's just the same.
pub fn Orchard.plant(edit self, take habit: Habit, place: Size) {
  claim never panics

  // Whatever the orchard holds, the whole tree goes in, and no other is lost or changed.
  spec others = (old @habits).filter(other => other != old habit)
  spec at = min(place, others.size)
  claim @habits.size == others.size + 1 and @habits[at].differs_only_in_id(habit)
  claim identical(@habits, others[..at] + [@habits[at]] + others[at..])
  claim others.any(other => other.id == habit.id) or identical(@habits[at], habit)

  // Even under another id it has the same seed, so by `growth_stays` nothing on it moves.
  claim @habits[at].seed() == habit.seed()

  @habits.retain(other => other != habit)
  while @habits.any(other => other.id == habit.id) {
    invariant habit.seed() == (old habit).seed()

    habit.take_next_id()
  }

  @habits.insert(min(place, @habits.size), habit)
}

// Returns the habit, and the ids of the trees as they stood with it.
pub fn Orchard.remove(edit self, id: Int) -> (Habit, List<Int>)? {
  claim never panics
  claim identical(@habits, (old @habits).filter(habit => habit.id != id))
  claim match result {
    some((habit, ids)) => ids == (old @habits).map(it => it.id) and any place in 0..=@habits.size {
      identical(old @habits, @habits[..place] + [habit] + @habits[place..])
    }
    none => identical(self, old self)
  }

  place = try @habits.find_where(habit => habit.id == id)
  ids = @ids()
  (@habits.remove(place), ids)
}

pub fn Orchard.tend(edit self, id: Int, change: Change, today: Day) {
  claim never panics

  // Tending one tree leaves the others as they were.
  claim @habits.size == old @habits.size
  claim every i, habit in old @habits { habit.id == id or identical(@habits[i], habit) }

  // The tree that's tended takes the change, if it's allowed, and nothing else about it changes.
  claim every i, habit in old @habits {
    if habit.id == id { follows_change(habit, @habits[i], change, today) }
  }

  // Whatever the change is, it can't check a day that hasn't come, or excuse or spoil a week that's
  // over by its rest or its goal.
  claim every i, habit in old @habits {
    every day: Day {
      day <= today or @habits[i].checks.has(day) == habit.checks.has(day)
    }
  }

  claim every i, habit in old @habits {
    every day: RestDay {
      day >= monday_of(week_of(today)) or @habits[i].rests_on(day) == habit.rests_on(day)
    }
  }

  claim every i, habit in old @habits {
    every week: Week {
      today <= monday_of(week) + 6 or @habits[i].goal_in(week) == habit.goal_in(week)
    }
  }

  // Only resuming ends a rest that has no end.
  claim every i, habit in old @habits {
    every day: RestDay {
      change == :resume or not habit.has_endless_rest(day) or @habits[i].has_endless_rest(day)
    }
  }

  place = @habits.find_where(habit => habit.id == id) else return
  edit habit = @habits[place]
  match change {
    :check(day, is_done) => habit.set_check(day, is_done, today)
    :rest(span, is_rest) => habit.set_rest(span, is_rest, today)
    :resume => habit.resume(today)
    :rename(name) => habit.name = name
    :recolor(variety) => habit.variety = variety
    :aim_for(goal) => habit.set_goal(goal, today)
  }
}

// Sets or clears the days for all of the plan's habits, or else refuses it and changes nothing.
pub fn Orchard.plan_rest(edit self, plan: Plan, today: Day) {
  claim never panics

  // A chosen tree has a rest with no end from another day, and the later start is after today.
  spec has_rival = any habit in old @habits {
    plan.ids.has(habit.id)
      and habit.endless_rest_from is some(from)
      and (from < plan.first and today < plan.first or plan.first < from and today < from)
  }

  claim succeeds
    == (monday_of(week_of(today)) <= plan.first <= (plan.last else plan.first) <= today + 365
      and not (plan.is_rest and plan.last is none and has_rival)
      and any habit in old @habits { plan.ids.has(habit.id) })

  claim if fails { identical(self, old self) }

  // Each chosen tree changes just as if it had been tended, and the others stay as they were.
  claim @habits.size == old @habits.size
  claim every i, habit in old @habits { plan.ids.has(habit.id) or identical(@habits[i], habit) }
  claim every i, habit in old @habits {
    if succeeds and plan.ids.has(habit.id) {
      span = Span { first: plan.first, last: plan.last }
      follows_change(habit, @habits[i], :rest(span, plan.is_rest), today)
    }
  }

  // No rest that's still to come is swallowed by another, whose Resume would then take it away.
  // That goes for one that the habit had, and for one that's planned now.
  claim every i, habit in old @habits {
    if habit.endless_rest_from is some(from) and from > today {
      @habits[i].endless_rest_from == from
    }
  }

  claim every habit in @habits {
    is_planned = succeeds and plan.ids.has(habit.id) and plan.is_rest and plan.last is none
    if is_planned and plan.first > today { habit.endless_rest_from == plan.first }
  }

  span = plan.span(today)
  if not @habits.any(habit => plan.ids.has(habit.id)) { fail PlanRefusal.no_habits }
  names = @habits
    .filter(habit => plan.ids.has(habit.id) and plan.clashes_with(habit.endless_rest_from, today))
    .map(habit => habit.name)
  if not names.is_empty() { fail PlanRefusal.second_endless_rest(names) }
  for edit habit in @habits {
    if plan.ids.has(habit.id) { habit.set_rest(span, plan.is_rest, today) }
  }
}

// Ends a habit's rest on the day that's given, or else refuses it and changes nothing.
pub fn Orchard.come_back(edit self, comeback: Comeback, today: Day) {
  claim never panics
  claim succeeds
    == (comeback.day <= today + 365 and any habit in old @habits {
      habit.id == comeback.id
        and habit.endless_rest_from == comeback.from
        and habit.keeps_past_rest(comeback.day, today)
    })

  claim if fails { identical(self, old self) }

  // That tree resumes on that day, and the others stay as they were.
  claim @habits.size == old @habits.size
  claim every i, habit in old @habits { habit.id == comeback.id or identical(@habits[i], habit) }
  claim every i, habit in old @habits {
    if succeeds and habit.id == comeback.id { @habits[i].has_resumed(comeback.day, habit) }
  }

  // A tree changes only if its rest with no end has the start that it had when the day was asked.
  claim every i, habit in old @habits {
    habit.endless_rest_from == comeback.from or identical(@habits[i], habit)
  }

  // Whatever the day is, no check mark changes, no dated rest is lost, and a week that's over has
  // the rest and the goal that it had.
  claim every i, habit in old @habits { identical(@habits[i].checks, habit.checks) }
  claim every i, habit in old @habits {
    every day: RestDay {
      @habits[i].has_dated_rest(day) or not habit.has_dated_rest(day)
    }
  }

  claim every i, habit in old @habits { @habits[i].agrees_before(week_of(today), habit) }

  place = @habits.find_where(it => it.id == comeback.id) else fail ComebackRefusal.rest_has_ended
  edit habit = @habits[place]

  // Planning only moves a start earlier, so a later one is a new rest. An earlier one may be too.
  if not habit.has_endless_rest(comeback.from) { fail ComebackRefusal.rest_has_ended }
  if habit.endless_rest_from != comeback.from { fail ComebackRefusal.start_has_moved }
  if comeback.day > today + furthest_ahead { fail ComebackRefusal.too_far_ahead }
  if habit.would_lose_past_rest(comeback.day, today) { fail ComebackRefusal.week_is_over }
  habit.resume(comeback.day)
}
