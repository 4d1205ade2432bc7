import locale
import ../rules/calendar { Day, date_of }
import ../rules/habit { Habit }
import ../state/clock
import ./bloom

// One day of a habit, which is checked and unchecked by pressing it.
pub view DayButton(habit: Habit, day: Day, children: view()) {
  live is_done = habit.checks.has(day)

  <button
    class="plain day"
    aria-label="{habit.name}, {locale.date(date_of(day))}"
    aria-pressed={@is_done}
    aria-current={if day == clock.today { "date" } else { "false" }}
    disabled={not habit.can_check(day, clock.today)}
    on.click={bloom.set_check(habit, day, not @is_done)}
  >
    children()
  </button>
}
