import ./fixtures { kept, on, span, with_endless_rest }

test "only days from the planting until today take a check mark" {
  var habit = kept("2027-02-10", 3, "")
  for date in ["2027-02-09", "2027-02-10", "2027-02-12", "2027-02-12", "2027-02-13"] {
    habit.set_check(on(date), true, on("2027-02-12"))
  }

  expect habit.checks.keys() == [on("2027-02-10"), on("2027-02-12")]
}

test "a new goal leaves earlier weeks with the goal that they had" {
  var habit = kept("2027-02-01", 3, "")
  habit.set_goal(6, on("2027-02-10"))
  habit.set_goal(5, on("2027-02-14"))
  habit.set_goal(2, on("2027-02-22"))
  first = week_of(habit.planted)
  expect [0, 1, 2, 3, 4].map(n => habit.goal_in(first + n)) == [3, 5, 5, 2, 2]
}

test "rest can be planned until a week's last day, and not after" {
  var habit = kept("2027-02-01", 3, "")
  week = week_of(habit.planted)
  habit.set_rest(Span.of_week(week), true, on("2027-02-08"))
  expect habit.rest_days_in(week) == 0
  habit.set_rest(Span.of_week(week), true, on("2027-02-07"))
  habit.set_rest(Span.of_week(week), false, on("2027-02-08"))
  expect [-1, 0, 1].map(n => habit.rest_days_in(week + n)) == [0, 7, 0]
}

test "a saved habit with a check mark from before its planting isn't read" {
  saved = `{"id":1,"name":"Run","variety":"blush","planted":100,"first_goal":3,"checks":[100]}`
  expect json.try_decode<Habit>(saved) is not none
  expect json.try_decode<Habit>(saved.replace("[100]", "[99]")) is none
}

test "rest that reaches back into a week that's over is refused whole" {
  var habit = kept("2027-02-01", 3, "")
  habit.set_rest(span("2027-02-07", "2027-02-09"), true, on("2027-02-08"))
  expect habit == kept("2027-02-01", 3, "")
}

test "a whole week of rest in a save is seven days, which can be cleared one at a time" {
  saved = `{"id":1,"name":"Run","variety":"blush","planted":0,"first_goal":3,"rests":[0,2,3]}`
  var habit = json.decode<Habit>(saved)
  expect [0, 1, 2, 3].map(week => habit.rest_days_in(week)) == [7, 0, 7, 7]
  habit.set_rest(span("1970-01-18", "1970-01-20"), false, on("1970-01-13"))
  expect [0, 1, 2, 3].map(week => habit.rest_days_in(week)) == [7, 0, 6, 5]
}

test "a habit is saved under the names that its fields have always been saved under" {
  var habit = with_endless_rest(kept("1970-01-01", 3, "x"), "1970-01-10")
  habit.set_rest(span("1970-01-02", "1970-01-03"), true, 0)
  saved = `{"id":1,"name":"Run","variety":"blush","planted":0,"first_goal":3,"goal_changes":[],`
    + `"checks":[0],"rests":[],"rest_days":[1,2],"resting_from":9}`
  expect json.encode(habit) == saved and json.decode<Habit>(saved) == habit
}
