import ./fixtures { on }
import ./weather { judge }

test "on any day, the sample shows fans, frost, rest and eased weeks, and leaves today to be checked" (
  later: u8,
) {
  today = on("2027-01-01") + later
  habits = orchard_until(today).habits
  expect habits.size == 3 and not habits.any(habit => habit.checks.has(today))
  expect judge(habits[2], today).any(it => it.is_eased() and it.outcome == :met)
  for habit in habits {
    outcomes = judge(habit, today).map(verdict => verdict.outcome)
    expect outcomes.has(:sheltered) and outcomes.has(:frosted) and outcomes.has(:planned_rest)
  }
}
