// Grows a habit into its tree.
import ./calendar { Day, month_of, week_of, weekday_of }
import ./geometry { Point }
import ./habit { Habit, Variety }
import ./shape { Twig, twig_of }
import ./weather { Verdict, judge }

pub data Blossom { day: Day, at: Point }

// There's a twig and a verdict for each week, in the same order.
pub data Tree {
  key id: Int,
  name: Text,
  variety: Variety,
  twigs: List<Twig>,
  verdicts: List<Verdict>,
  blossoms: List<Blossom>,
}

// The tree as it stood on `today`, which may be a day in the past.
pub fn grow(habit: Habit, today: Day) -> Tree {
  // Each check mark makes exactly one blossom, and nothing else makes any.
  claim every day: Day {
    result.blossoms.count(it => it.day == day)
      == if day <= today and habit.checks.has(day) { 1 } else { 0 }
  }

  claim every blossom in result.blossoms { identical(blossom.at, spot_of(habit, blossom.day)) }
  claim result.verdicts == judge(habit, today)
  claim result.twigs.size == result.verdicts.size
  claim every i, twig in result.twigs {
    identical(twig, twig_of(habit.id, week_of(habit.planted), result.verdicts[i].week))
  }

  first_week = week_of(habit.planted)
  verdicts = judge(habit, today)
  twigs = verdicts.map(verdict => twig_of(habit.id, first_week, verdict.week))
  var blossoms = List<Blossom>()
  for day in habit.planted..=today {
    invariant every other: Day {
      blossoms.count(it => it.day == other)
        == if other < day and other <= today and habit.checks.has(other) { 1 } else { 0 }
    }

    if habit.checks.has(day) {
      blossoms.push(Blossom { day, at: twigs[week_of(day) - first_week].spot(weekday_of(day)) })
    }
  }

  Tree { id: habit.id, name: habit.name, variety: habit.variety, twigs, verdicts, blossoms }
}

// A month that's over bears a peach on its last twig, if it met some goal and had no frost.
pub fn Tree.fruiting_twigs(self) -> List<Twig> {
  var fruiting = List<Twig>(), first = 0
  for next in 1..@twigs.size {
    if month_of(@twigs[next].week) == month_of(@twigs[first].week) { continue }
    outcomes = @verdicts[first..next].map(verdict => verdict.outcome)
    if outcomes.has(:met) and not outcomes.has(:frosted) { fruiting.push(@twigs[next - 1]) }
    first = next
  }

  fruiting
}

spec fn spot_of(habit: Habit, day: Day) -> Point {
  twig_of(habit.id, week_of(habit.planted), week_of(day)).spot(weekday_of(day))
}

// Adding today never reshapes earlier growth: all that the tree had on any earlier day is still
// there, in the same place.
pub proof fn today_moves_nothing(before: Habit, after: Habit, earlier: Day, today: Day) {
  require earlier < today and after.differs_only_on(today, before)

  claim if grow(before, earlier) returns was {
    if grow(after, today) returns now { is_part_of(was, now) }
  }
}

spec fn is_part_of(was: Tree, now: Tree) -> Bool {
  was.twigs.size <= now.twigs.size
    and (every i, twig in was.twigs { identical(now.twigs[i], twig) })
    and every blossom in was.blossoms {
      any kept in now.blossoms { identical(kept, blossom) }
    }
}
