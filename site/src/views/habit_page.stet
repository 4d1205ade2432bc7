// All about the tree that's being looked at.
import icons { Icon }
import locale
import ../rules/calendar { date_of, week_of }
import ../rules/habit { Habit }
import ../rules/weather { judge }
import ../rules/words
import ../state/clock
import ../state/replay
import ../state/viewing
import ./dig_up { DigUp }
import ./habit_card { HabitCard }
import ./habit_form
import ./month { Month }

pub view HabitPage(habit: Habit) {
  live verdicts = judge(habit, clock.today)

  // The figures go with the picture, while the card and the calendar stay at today.
  live shown = judge(habit, replay.day)

  <div class="tools">
    <button id="back" class="ghost" on.click={viewing.go_back()}>
      <Icon name={icons.arrow_left}/>"Whole orchard"
    </button>
    <button
      class="ghost icon"
      aria-label="Change"
      data-tip="Change the name, goal or color"
      on.click={habit_form.open_for(habit)}
    >
      <Icon name={icons.pencil}/>
    </button>
    <DigUp habit={habit}/>
  </div>
  <ul class="cards"><HabitCard habit={habit} is_open={true}/></ul>
  <Month habit={habit} verdicts={@verdicts}/>
  <dl class="figures">
    <Figure label="Blossoms" count={@shown.sum(it => it.checks)}/>
    <Figure label="Goals met" count={@shown.count(it => it.outcome == :met)}/>
    <Figure label="Sheltered" count={@shown.count(it => it.outcome == :sheltered)}/>
    <Figure label="Frosts" count={@shown.count(it => it.outcome == :frosted)}/>
  </dl>
  <p class="planted">
    "{words.goal_in_words(habit.goal_in(week_of(clock.today)))}. Planted on {locale.date(date_of(habit.planted))}."
  </p>
}

view Figure(label: Str, count: Int) {
  <div><dt>{label}</dt><dd>{locale.number(count)}</dd></div>
}
