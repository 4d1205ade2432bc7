import locale
import ../rules/calendar { date_of }
import ../state/clock
import ../state/keeper
import ./habit_card { HabitCard }

pub view HabitList() {
  <h2>{locale.date(date_of(clock.today), :full)}</h2>
  <ul class="cards">
    for habit in keeper.orchard.habits key habit.id { <HabitCard habit={habit}/> }
  </ul>
}
