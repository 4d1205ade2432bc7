import ./fixtures { on }

test "a week runs from Monday to Sunday" {
  expect weekday_of(on("2027-03-01")) == 0 and weekday_of(on("2027-03-07")) == 6
  expect week_of(on("2027-03-01")) == week_of(on("2027-03-07"))
  expect week_of(on("2027-03-08")) == week_of(on("2027-03-07")) + 1
}

test "weekdays agree with the standard library's" (day: Day) {
  expect weekday_of(day) + 1 == date_of(day).weekday()
}

test "a week that straddles two months belongs to the one with most of its days" {
  expect "{first_of(month_of(week_of(on("2027-01-02"))))}" == "2026-12-01"
  expect "{first_of(month_of(week_of(on("2027-03-29"))))}" == "2027-04-01"
}

test "every week is among its own month's weeks" (week: Week) {
  month = month_of(week)
  expect first_week_of(month) <= week < first_week_of(month + 1)
}
