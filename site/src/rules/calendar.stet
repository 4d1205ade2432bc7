// Days, weeks and months as plain counts, which are easy to compare and to prove things about.
import time

// Days since January 1, 1970. The last of them leaves room to look ahead before the year 10000.
pub type Day = Int where 0 <= it <= 2_900_000

// Weeks run from Monday to Sunday. Week 0 holds day 0, which was a Thursday.
pub type Week = Int where 0 <= it <= 414_286

// Monday is 0, and Sunday is 6.
pub type Weekday = Int where 0 <= it <= 6

pub fn week_of(day: Day) -> Week {
  claim monday_of(result) <= day < monday_of(result) + 7

  (day + 3) / 7
}

pub fn weekday_of(day: Day) -> Weekday {
  claim day == monday_of(week_of(day)) + result

  (day + 3) % 7
}

pub fn monday_of(week: Week) -> Int { week * 7 - 3 }

// The Monday of the day's week. Any earlier day is in a week that's over by then.
pub fn start_of_week(day: Day) -> Int { monday_of(week_of(day)) }

pub fn date_of(day: Int) -> time.Date { time.Date.from_day_number(day) }

pub fn day_of(date: time.Date) -> Day? { Day.of(date.day_number()) }

// Months since January 1970.
pub fn month_holding(day: Int) -> Int {
  date = date_of(day)
  (date.year - 1970) * 12 + date.month - 1
}

// A week belongs to the month that has most of its days, which is the month of its Thursday.
pub fn month_of(week: Week) -> Int { month_holding(monday_of(week) + 3) }

// Months never go backward, so the weeks of one month are all next to each other.
pub proof fn months_are_in_order(earlier: Week, later: Week) {
  require earlier <= later
  claim month_of(earlier) <= month_of(later)
}

pub fn first_of(month: Int) -> time.Date {
  time.Date.of(1970 + month / 12, month % 12 + 1, 1) else panic("a month has a first day")
}

// The week of the month's first Thursday.
pub fn first_week_of(month: Int) -> Int { first_of(month).day_number().ceil_div(7) }
