// The days that rest is planned for. A habit has two kinds of rest, which may overlap:
// - Dated rest is on days that were each chosen, and can be cleared again.
// - An endless rest has only a start, and lasts until the habit is resumed. The page calls it a
//   rest with no end.
//
// habit.stet keeps both, orchard.stet accepts or refuses a change to them, and weather.stet eases
// each week's goal by them.
import ./calendar { Day, Week, monday_of, start_of_week }

// Any day of a Week. The first and last weeks run a little past the ends of Day.
pub type RestDay = Int where -3 <= it <= 2_900_005

// This is `week_of` for a RestDay, which that can't take, since it may not be a Day.
pub fn week_holding(day: RestDay) -> Week {
  claim monday_of(result) <= day < monday_of(result) + 7

  (day - monday_of(0)) / 7
}

pub const furthest_ahead = 365

// Both ends are included, and `last` is none if there's no end. The longest that has one is planned
// on a Sunday, and begins on that week's Monday.
pub data Span { first: RestDay, last: RestDay? }
  where 0 <= (last else first) - first <= 6 + furthest_ahead

pub fn Span.of_week(week: Week) -> Span {
  claim result.first == monday_of(week) and result.last == monday_of(week) + 6

  Span { first: monday_of(week), last: monday_of(week) + 6 }
}

pub fn Span.has(self, day: Int) -> Bool { @first <= day <= (@last else day) }

// Days to set or clear for the habits that have these ids, as they were entered.
pub data Plan { first: Day, last: Day?, ids: Set<Int>, is_rest: Bool }

pub type PlanRefusal =
  | week_is_over
  | too_far_ahead
  | backward
  | no_habits
  | second_endless_rest(names: List<Text>)

pub fn Plan.span(self, today: Day) -> Span {
  last_given = @last else @first
  if @first < start_of_week(today) { fail PlanRefusal.week_is_over }
  if max(@first, last_given) > today + furthest_ahead { fail PlanRefusal.too_far_ahead }
  if last_given < @first { fail PlanRefusal.backward }
  Span { first: @first, last: @last }
}

// A habit keeps just one rest with no end. Whether this plan's and the one that begins on `from`
// would become one, though the later of them is still to come.
pub fn Plan.clashes_with(self, from: RestDay?, today: Day) -> Bool {
  start = from else return false
  @is_rest and @last is none and @first != start and max(@first, start) > today
}

// A first day back has no earliest, since any day before a rest's start cancels that rest.
pub type DayBack = Int where it <= 2_900_000

// A habit's first day back from its rest with no end. That rest began on `from` when it was asked.
pub data Comeback { id: Int, from: RestDay, day: DayBack }

pub type ComebackRefusal = rest_has_ended | start_has_moved | week_is_over | too_far_ahead
