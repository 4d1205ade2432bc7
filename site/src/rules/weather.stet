// How each week of a habit turned out: which weeks earn a fan, and which get frost.
import ./calendar { Day, Week, monday_of, week_of }
import ./habit { Goal, Habit }
import ./rest { RestDay }

pub type Outcome =
  | met
  // Rest days have eased the goal to nothing.
  | planned_rest
  // The goal isn't met yet, but the week isn't over.
  | unfinished
  // The tree was planted partway through this week, so it never had a whole week to meet its goal.
  | settling
  // The goal was missed, and fans kept the frost off.
  | sheltered
  | frosted

// What became of the fan that a week earned, if it earned one.
pub type Fan = unearned | waiting | spent(on: Week)

pub data Verdict {
  key week: Week,
  checks: Int,
  goal: Goal,
  rest_days: Int,
  // The check marks that count as meeting the goal. A week of planned rest keeps its full goal.
  target: Goal,
  outcome: Outcome,
  fan: Fan,
}

// The check marks of a week, as they stood on `today`.
fn checks_in(habit: Habit, week: Week, today: Day) -> Int {
  claim result == range_list(monday_of(week), monday_of(week) + 7)
    .count(day => { 0 <= day <= today and habit.checks.has(day) })

  monday = monday_of(week)
  [0, 1, 2, 3, 4, 5, 6].count(weekday => is_done(habit, monday + weekday, today))
}

fn is_done(habit: Habit, day: Int, today: Day) -> Bool {
  0 <= day <= today and habit.checks.has(day)
}

fn earns_fan(habit: Habit, week: Week, today: Day) -> Bool {
  checks_in(habit, week, today) > habit.goal_in(week)
}

// The share of its goal that a week's other days ask for. It's none in a week of planned rest.
fn eased_goal(habit: Habit, week: Week) -> Goal? {
  Goal.of(habit.goal_in(week) * (7 - habit.rest_days_in(week)) / 7)
}

fn target_in(habit: Habit, week: Week) -> Goal { eased_goal(habit, week) else habit.goal_in(week) }

// How a week turned out, leaving fans aside.
fn bare_outcome(habit: Habit, week: Week, today: Day) -> Outcome {
  if checks_in(habit, week, today) >= target_in(habit, week) { return :met }
  if eased_goal(habit, week) is none { return :planned_rest }
  if monday_of(week) < habit.planted { return :settling }
  if week >= week_of(today) { :unfinished } else { :frosted }
}

// A verdict on every week from the planting until `today`, which may be a day in the past.
pub fn judge(habit: Habit, today: Day) -> List<Verdict> {
  claim never panics
  claim result.size
    == if today < habit.planted { 0 } else { week_of(today) - week_of(habit.planted) + 1 }
  claim every i, verdict in result { verdict.week == week_of(habit.planted) + i }
  claim every verdict in result { is_fair(verdict, habit, today) }
  claim every i in 0..result.size { fan_is_spent_on_first_miss(result, i) }
  claim every verdict in result {
    (verdict.outcome == :sheltered) == any earlier in result { earlier.fan == :spent(verdict.week) }
  }

  // Planned rest and unfinished weeks never bring frost, and never use up a fan.
  claim every verdict in result {
    if habit.rest_days_in(verdict.week) == 7 or today <= monday_of(verdict.week) + 6 {
      not verdict.is_missed()
    }
  }

  // Rest days ask nothing, so nobody misses a goal who checked each of the other days.
  claim every verdict in result {
    if verdict.checks + habit.rest_days_in(verdict.week) >= 7 { not verdict.is_missed() }
  }

  var verdicts = List<Verdict>()
  if today < habit.planted { return verdicts }
  for week in week_of(habit.planted)..=week_of(today) {
    var outcome = bare_outcome(habit, week, today)
    if outcome == :frosted and verdicts.any(earlier => earlier.fan == :waiting) {
      outcome = :sheltered
      for edit earlier in verdicts {
        if earlier.fan == :waiting { earlier.fan = :spent(week) }
      }
    }

    verdicts.push(Verdict {
      week,
      checks: checks_in(habit, week, today),
      goal: habit.goal_in(week),
      rest_days: habit.rest_days_in(week),
      target: target_in(habit, week),
      outcome,
      fan: if earns_fan(habit, week, today) { :waiting } else { :unearned },
    })
  }

  verdicts
}

pub fn Verdict.is_missed(self) -> Bool { @outcome is :sheltered | :frosted }

pub fn Verdict.is_eased(self) -> Bool { @target < @goal }

// A verdict has the week's own figures. It calls the goal missed just when a whole week, which
// wasn't one of rest, has ended short of its eased goal, and it gives a fan just when the full goal
// was beaten.
spec fn is_fair(verdict: Verdict, habit: Habit, today: Day) -> Bool {
  monday = monday_of(verdict.week)
  is_whole = habit.planted <= monday and monday + 6 < today
  eased = verdict.goal * (7 - verdict.rest_days) / 7
  is_rest = eased == 0
  is_short = verdict.checks < verdict.target

  verdict.checks == checks_in(habit, verdict.week, today)
    and verdict.goal == habit.goal_in(verdict.week)
    and verdict.rest_days == habit.rest_days_in(verdict.week)
    and verdict.target == (if is_rest { verdict.goal } else { eased })
    and (verdict.outcome == :met) == not is_short
    and verdict.is_missed() == (is_short and is_whole and not is_rest)
    and (verdict.outcome == :planned_rest) == (is_short and is_rest)
    and (verdict.outcome == :settling) == (is_short and not is_rest and monday < habit.planted)
    and (verdict.fan != :unearned) == (verdict.checks > verdict.goal)
}

// A fan waits while no later goal has been missed, and is otherwise spent on the first that was.
spec fn fan_is_spent_on_first_miss(verdicts: [Verdict], earned: Int) -> Bool {
  match verdicts[earned].fan {
    :unearned => true
    :waiting => every later in earned + 1..verdicts.size { not verdicts[later].is_missed() }
    :spent(week) => {
      spent = earned + week - verdicts[earned].week
      earned < spent < verdicts.size
        and verdicts[spent].is_missed()
        and every between in earned + 1..spent { not verdicts[between].is_missed() }
    }
  }
}

// The weeks before `week` have turned out the same way, and the fans that they spent stay spent.
pub spec fn same_weather_before(week: Week, was: [Verdict], now: [Verdict]) -> Bool {
  was.size <= now.size and every i, verdict in was {
    if verdict.week < week {
      now[i] == Verdict { ..verdict, fan: now[i].fan }
        and (now[i].fan == :unearned) == (verdict.fan == :unearned)
        and every lean: Week {
          lean >= week or (now[i].fan == :spent(lean)) == (verdict.fan == :spent(lean))
        }
    }
  }
}

// Once a week is over, neither time passing nor anything that's entered for a later week changes
// how it turned out.
pub proof fn finished_weeks_stay(
  before: Habit,
  after: Habit,
  earlier: Day,
  today: Day,
  week: Week,
) {
  require earlier <= today and week <= week_of(earlier) and after.agrees_before(week, before)
  claim if judge(before, earlier) returns was {
    if judge(after, today) returns now { same_weather_before(week, was, now) }
  }

  // Those weeks have the same figures, and so the same misses, fans and shelter.
  spec was = judge(before, earlier)
  spec now = judge(after, today)
  spec over = min(was.size, week - week_of(before.planted))
  prove every i in 0..over { now[i].checks == was[i].checks }
  prove every i in 0..over { now[i].goal == was[i].goal }
  prove every i in 0..over { now[i].is_missed() == was[i].is_missed() }
  prove every i in 0..over { (now[i].fan == :unearned) == (was[i].fan == :unearned) }
  prove every i in 0..over {
    every j in 0..i {
      (now[j].fan == :spent(now[i].week)) == (was[j].fan == :spent(was[i].week))
    }
  }

  prove every i in 0..over {
    (now[i].outcome == :sheltered) == (was[i].outcome == :sheltered)
  }
}

// No week has frost `now` that had none, and the same weeks have earned a fan.
pub spec fn is_no_harsher(was: [Verdict], now: [Verdict]) -> Bool {
  was.size == now.size and every i, verdict in was {
    (now[i].outcome != :frosted or verdict.outcome == :frosted)
      and (now[i].fan == :unearned) == (verdict.fan == :unearned)
  }
}

// More rest never brings frost to any week, and never changes which weeks earn a fan.
pub proof fn more_rest_brings_no_frost(before: Habit, after: Habit, today: Day) {
  require after.differs_only_in_rest(before)
  require every day: RestDay { after.rests_on(day) or not before.rests_on(day) }
  claim if judge(before, today) returns was {
    if judge(after, today) returns now { is_no_harsher(was, now) }
  }

  // The same fans are earned and no new goal is missed, so a fan that sheltered a week still waits
  // for it.
  spec was = judge(before, today)
  spec now = judge(after, today)
  prove every i in 0..was.size { now[i].rest_days >= was[i].rest_days }
  prove every i in 0..was.size { was[i].is_missed() or not now[i].is_missed() }
  prove every i in 0..was.size { (now[i].fan == :unearned) == (was[i].fan == :unearned) }
  prove every i in 0..was.size {
    every j in 0..i {
      if was[j].fan == :spent(was[i].week) and now[i].is_missed() {
        now[j].fan == :spent(now[i].week)
      }
    }
  }
}

// With only whole weeks of rest, as in a save from before rest days, no goal is eased. A week is
// missed just when it's whole, isn't one of those, and has ended short of its full goal.
pub proof fn older_saves_are_judged_as_before(habit: Habit, weeks: Set<Week>, today: Day) {
  require habit.rests_only_in(weeks)
  claim if judge(habit, today) returns verdicts {
    every verdict in verdicts {
      monday = monday_of(verdict.week)
      is_whole = habit.planted <= monday and monday + 6 < today
      is_short = verdict.checks < habit.goal_in(verdict.week)
      is_rest = weeks.has(verdict.week)

      verdict.target == verdict.goal
        and (verdict.outcome == :met) == not is_short
        and (verdict.outcome == :planned_rest) == (is_short and is_rest)
        and (verdict.outcome == :settling) == (is_short and not is_rest and monday < habit.planted)
        and verdict.is_missed() == (is_short and is_whole and not is_rest)
    }
  }
}
