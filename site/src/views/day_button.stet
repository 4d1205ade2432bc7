import icons { Icon }
import locale
import ../rules/calendar { Day, date_of, week_of }
import ../rules/habit { Habit }
import ../rules/rest { Span }
import ../state/clock
import ../state/keeper
import ./bloom

// One day of a habit, which is checked and unchecked by pressing it.
pub view DayButton(habit: Habit, day: Day, children: view()) {
  live is_done = habit.checks.has(day)

  <Face
    habit={habit}
    day={day}
    aria-label="{habit.name}, {locale.date(date_of(day))}"
    aria-description={if habit.rests_on(day) { "Rest day" } else { none }}
    aria-pressed={@is_done}
    disabled={not habit.can_check(day, clock.today)}
    on.click={bloom.set_check(habit, day, not @is_done)}
  >
    children()
  </Face>
}

// The same day, where pressing it sets or clears its rest.
pub view RestDayButton(habit: Habit, day: Day, children: view()) {
  live is_rest = habit.rests_on(day)

  <Face
    habit={habit}
    day={day}
    aria-label="Rest on {locale.date(date_of(day))}"
    aria-pressed={@is_rest}
    disabled={week_of(day) < week_of(clock.today) or habit.has_endless_rest(day)}
    on.click={keeper.tend(habit.id, :rest(Span { first: day, last: day }, not @is_rest))}
  >
    children()
  </Face>
}

view Face(habit: Habit, day: Day, children: view(), ...button) {
  <button
    class="plain day"
    class.done={habit.checks.has(day)}
    class.rest-day={habit.rests_on(day)}
    aria-current={if day == clock.today { "date" } else { "false" }}
    ...
  >
    children()
    if habit.rests_on(day) { <Icon name={icons.moon}/> }
  </button>
}
