// An orchard with some history, for a visitor who has none yet.
import ./calendar { Day, monday_of, week_of }
import ./geometry { wobble }
import ./habit { Goal, Habit, Name, Variety }
import ./orchard { Orchard }
import ./rest { Span }

// `weeks` has a digit for the check marks of each past week, or an r for a week of rest. The days
// that are likeliest to get them are first in `favorite_days`, where Monday is 0.
// `weekends_away` counts weeks back from this one.
data Story {
  name: Name,
  variety: Variety,
  goal: Goal,
  weeks: Text,
  favorite_days: List<Int>,
  weekends_away: List<Int> = [],
}

const stories: List<Story> = [
  Story {
    name: "Practice piano",
    variety: :ivory,
    goal: 2,
    weeks: "22321222r223342222123222432221023222",
    favorite_days: [6, 2, 5, 0, 3, 1, 4],
  },
  Story {
    name: "Morning run",
    variety: :blush,
    goal: 4,
    weeks: "4454241445564rr44546544344546544514434rr34455644544644534465",
    favorite_days: [5, 1, 3, 6, 0, 2, 4],
  },
  Story {
    name: "Read before bed",
    variety: :crimson,
    goal: 5,
    weeks: "556553556755425556r55575545565555365565575",
    favorite_days: [6, 0, 1, 2, 3, 5, 4],
    weekends_away: [0, 9],
  },
]

pub fn orchard_until(today: Day) -> Orchard {
  var orchard = Orchard()
  for place, story in stories { orchard.plant(live_out(story, 11 + place, today), place) }
  orchard
}

fn live_out(story: Story, id: Int, today: Day) -> Habit {
  first_week = week_of(today) - story.weeks.size
  var habit = Habit(id, story.name, story.variety, monday_of(first_week), story.goal)

  // This week is under way too, but today is left for the visitor to check.
  for offset, mark in "{story.weeks}{story.goal}".bytes {
    week = first_week + offset
    monday = monday_of(week)
    if mark == 'r' { habit.set_rest(Span.of_week(week), true, monday) }
    if story.weekends_away.has(week_of(today) - week) {
      habit.set_rest(Span { first: monday + 5, last: monday + 6 }, true, monday)
    }

    free_days = likely_days(story, week).filter(weekday => not habit.rests_on(monday + weekday))
    for weekday in free_days[..(mark.to_digit(10) else 0)] {
      habit.set_check(monday + weekday, true, today - 1)
    }
  }

  habit
}

// The favorite days, a little out of order, as no two weeks go quite alike.
fn likely_days(story: Story, week: Int) -> List<Int> {
  days = story.favorite_days
  days.sorted_by(weekday => {
    rank = F64(days.find(weekday) else 0) + 3.2 * wobble(week, weekday, u32(story.goal))
    (rank * 100.0).to_int_clamped()
  })
}
