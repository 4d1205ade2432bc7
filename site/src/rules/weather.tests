import ./fixtures { kept, on }
import ./rest { Span }

// February 1, 2027 was a Monday.
fn outcomes(diary: Str, today: Str) -> List<Outcome> {
  judge(kept("2027-02-01", 2, diary), on(today)).map(verdict => verdict.outcome)
}

test "a lean week gets frost only once it's over" {
  expect outcomes("x......", "2027-02-07") == [:unfinished]
  expect outcomes("x......", "2027-02-08") == [:frosted, :unfinished]
}

test "a fan shelters the first lean week after it, and no other" {
  expect outcomes("....... xxx.... xx..... x...... x......", "2027-03-08")
    == [:frosted, :met, :met, :sheltered, :frosted, :unfinished]
}

test "every waiting fan is spent on the same lean week" {
  habit = kept("2027-02-01", 2, "xxx.... xxxxx.. ....... ....... xxx")
  verdicts = judge(habit, on("2027-03-03"))
  third = week_of(on("2027-02-15"))
  expect verdicts.map(it => it.fan)
    == [:spent(third), :spent(third), :unearned, :unearned, :waiting]
  expect verdicts[3].outcome == :frosted
}

test "a fan waits through a week of rest" {
  var habit = kept("2027-02-01", 2, "xxx....")
  habit.set_rest(Span.of_week(week_of(on("2027-02-08"))), true, on("2027-02-01"))
  expect judge(habit, on("2027-02-22")).map(it => it.outcome)
    == [:met, :planned_rest, :sheltered, :unfinished]
}

test "a tree that's planted midweek gets no frost that week" {
  expect judge(kept("2027-02-02", 7, "xxxxxx"), on("2027-02-08"))[0].outcome == :settling
}

test "a day in the past is judged without the check marks that came after it" {
  habit = kept("2027-02-01", 2, "x.x.x..")
  expect judge(habit, on("2027-02-02")).map(it => (it.checks, it.outcome)) == [(1, :unfinished)]
  expect judge(habit, on("2027-01-31")).is_empty()
}

type Count = Int where 0 <= it <= 7

// The most check marks that are no more than the other days' share of the goal.
fn share(goal: Int, rest_days: Int) -> Int {
  [1, 2, 3, 4, 5, 6, 7].count(marks => marks * 7 <= goal * (7 - rest_days))
}

// The model looks back from each lean week, where the code carries fans forward.
test "the weather matches a plain model" (weeks: List<(Count, Count)>, goal: Goal) {
  diary = weeks.map(((count, _)) => "x".repeat(count) + ".".repeat(7 - count)).join(" ")
  var habit = kept("2027-02-01", goal, diary)
  for i, (_, rest_days) in weeks {
    for nth in 0..rest_days {
      day = habit.planted + 7 * i + (i + 3 * nth) % 7
      habit.set_rest(Span { first: day, last: day }, true, habit.planted)
    }
  }

  verdicts = judge(habit, habit.planted + 7 * weeks.size)
  for i, (count, rest_days) in weeks {
    last_miss = weeks[..i].find_last_where(((done, rested)) => done < share(goal, rested)) else -1
    has_fan = weeks[last_miss + 1..i].any(((done, _)) => done > goal)
    asked = share(goal, rest_days)
    expected: Outcome = match (count >= goal or 0 < asked <= count, asked == 0, has_fan) {
      (true, _, _) => :met
      (_, true, _) => :planned_rest
      (_, _, true) => :sheltered
      else => :frosted
    }

    expect (verdicts[i].checks, verdicts[i].outcome) == (count, expected)
    expect (verdicts[i].fan != :unearned) == (count > goal)
    expect verdicts[i].is_eased() == (rest_days > 0 and asked > 0)
  }
}
