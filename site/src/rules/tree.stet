// Grows a habit into its tree.
import ./calendar { Day, Week, month_of, months_are_in_order, week_of, weekday_of }
import ./geometry { Point }
import ./habit { Habit, Variety }
import ./shape { Twig, twig_of }
import ./weather { Verdict, judge }

pub data Blossom { day: Day, at: Point }

pub type Tree {
  pub readonly key id: Int,
  pub readonly seed: u32,
  pub readonly name: Text,
  pub readonly variety: Variety,
  pub readonly twigs: List<Twig>,
  pub readonly verdicts: List<Verdict>,
  pub readonly blossoms: List<Blossom>,
}
  // There's a twig and a verdict for each week, in order.
  claim @twigs.size == @verdicts.size
  claim every i, twig in @twigs {
    twig.week == @twigs[0].week + i and @verdicts[i].week == twig.week
  }

// The tree as it stood on `today`, which may be a day in the past.
pub fn grow(habit: Habit, today: Day) -> Tree {
  claim never panics

  // Each check mark makes exactly one blossom, and nothing else makes any.
  claim every day: Day {
    result.blossoms.count(it => it.day == day)
      == if day <= today and habit.checks.has(day) { 1 } else { 0 }
  }

  claim every blossom in result.blossoms {
    blossom.day >= habit.planted and identical(blossom.at, spot_of(habit, blossom.day))
  }

  claim (result.id, result.name, result.variety) == (habit.id, habit.name, habit.variety)
  claim result.seed == habit.seed()
  claim result.verdicts == judge(habit, today)
  claim every i, twig in result.twigs {
    identical(twig, twig_of(habit.seed(), week_of(habit.planted), result.verdicts[i].week))
  }

  first_week = week_of(habit.planted)
  verdicts = judge(habit, today)
  twigs = verdicts.map(verdict => twig_of(habit.seed(), first_week, verdict.week))
  var blossoms = List<Blossom>()
  for day in habit.planted..=today {
    invariant every other: Day {
      blossoms.count(it => it.day == other)
        == if other < day and other <= today and habit.checks.has(other) { 1 } else { 0 }
    }

    if habit.checks.has(day) {
      blossoms.push(Blossom { day, at: twigs[week_of(day) - first_week].spot(weekday_of(day)) })
    }
  }

  Tree {
    id: habit.id,
    seed: habit.seed(),
    name: habit.name,
    variety: habit.variety,
    twigs,
    verdicts,
    blossoms,
  }
}

// A month that's over bears a peach on its last twig, if it met some goal and had no frost.
pub fn Tree.fruiting_twigs(self) -> List<Twig> {
  claim never panics
  claim identical(result, @twigs.filter(twig => @bears_peach(twig.week)))

  prove every later in 0..@twigs.size {
    every earlier in 0..later {
      month_of(@twigs[earlier].week) <= month_of(@twigs[later].week)
    }
  } by {
    months_are_in_order(@twigs[earlier].week, @twigs[later].week)
  }

  var fruiting = List<Twig>(), first = 0
  for next in 1..@twigs.size {
    // `first` is the first twig of the month that's under way.
    invariant 0 <= first < next
    invariant every i in 0..next {
      i >= @twigs.size or (month_of(@twigs[i].week) == month_of(@twigs[first].week)) == (i >= first)
    }

    invariant identical(fruiting, @twigs[..next - 1].filter(twig => @bears_peach(twig.week)))

    if month_of(@twigs[next].week) == month_of(@twigs[first].week) { continue }
    outcomes = @verdicts[first..next].map(verdict => verdict.outcome)
    if outcomes.has(:met) and not outcomes.has(:frosted) { fruiting.push(@twigs[next - 1]) }
    first = next
  }

  fruiting
}

// The week is the last of its month, a later one has begun, and that month met a goal and had no
// frost.
spec fn Tree.bears_peach(self, week: Week) -> Bool {
  month = month_of(week)
  (any next in @verdicts { next.week == week + 1 and month_of(next.week) != month })
    and (any it in @verdicts { month_of(it.week) == month and it.outcome == :met })
    and every it in @verdicts { month_of(it.week) != month or it.outcome != :frosted }
}

spec fn spot_of(habit: Habit, day: Day) -> Point {
  require day >= habit.planted

  twig_of(habit.seed(), week_of(habit.planted), week_of(day)).spot(weekday_of(day))
}

// Adding today never reshapes earlier growth: all that the tree had on any earlier day is still
// there, in the same place.
pub proof fn today_moves_nothing(before: Habit, after: Habit, earlier: Day, today: Day) {
  require earlier < today and after.differs_only_on(today, before)

  claim if grow(before, earlier) returns was {
    if grow(after, today) returns now { is_part_of(was, now, none) }
  }

  growth_stays(before, after, earlier, today, none)
}

// Where things grow depends only on a tree's seed and its planting.
pub proof fn growth_stays(before: Habit, after: Habit, earlier: Day, today: Day, except: Day?) {
  require earlier <= today and after.seed() == before.seed() and after.planted == before.planted
  require every day in before.checks { day > earlier or except == day or after.checks.has(day) }
  claim if grow(before, earlier) returns was {
    if grow(after, today) returns now { is_part_of(was, now, except) }
  }

  // Each blossom's day is still checked, so it has a blossom now too, which is on the same spot.
  spec was = grow(before, earlier)
  spec now = grow(after, today)
  prove every blossom in was.blossoms { blossom.day <= earlier and before.checks.has(blossom.day) }
  prove every blossom in was.blossoms {
    except == blossom.day or any kept in now.blossoms { kept.day == blossom.day }
  }
}

// All of `was` is in the same place on `now`, apart from the blossom of the day `except`.
pub spec fn is_part_of(was: Tree, now: Tree, except: Day?) -> Bool {
  was.twigs.size <= now.twigs.size
    and (every i, twig in was.twigs { identical(now.twigs[i], twig) })
    and every blossom in was.blossoms {
      except == blossom.day or any kept in now.blossoms { identical(kept, blossom) }
    }
}
