import icons { Icon }
import locale
import ../paint/ornaments { tint_of }
import ../rules/calendar { start_of_week, weekday_of }
import ../rules/habit { Habit }
import ../rules/weather { judge }
import ../rules/words
import ../state/clock
import ../state/keeper
import ../state/viewing
import ./bloom
import ./comeback_form
import ./day_button { DayButton }

// A habit's week so far, with a large button for today. On the habit's own page, where
// `is_open` is true, the calendar shows the week's days instead.
pub view HabitCard(habit: Habit, is_open: Bool = false) {
  live verdicts = judge(habit, clock.today)
  live is_done = habit.checks.has(clock.today)

  <li
    id="card-{habit.id}"
    class="habit"
    tabindex="-1"
    style.--petal={tint_of(habit.variety).petal}
    style.--edge={tint_of(habit.variety).edge}
  >
    <div class="about">
      <h3>
        if is_open {
          {habit.name}
        } else {
          <button id="open-{habit.id}" class="plain name" on.click={viewing.open(habit.id)}>
            {habit.name}
            <Icon name={icons.chevron_right}/>
          </button>
        }
      </h3>
      <p>
        if @verdicts.last() is some(verdict) {
          <span class="progress">{words.progress(verdict)}</span>
          if words.easing(verdict) is some(easing) { <span class="eased">{easing}</span> }
        }
        fans = words.fans_ready(@verdicts)
        if fans > 0 {
          <span class="fans">"{fans.with_noun("fan", "fans")} ready for one lean week"</span>
        }
      </p>
    </div>
    <button
      class="plain today"
      aria-label="{habit.name}, today"
      aria-pressed={@is_done}
      disabled={not habit.can_check(clock.today, clock.today)}
      on.click={bloom.set_check(habit, clock.look(), not @is_done)}
    >
      <Icon name={if @is_done { icons.flower } else { icons.check }}/>
      if @is_done { "Done" } else { "Today" }
    </button>
    if not is_open { <ThisWeek habit={habit}/> }
    if habit.endless_rest_from is some(from) {
      <div class="endless-rest">
        <span>{words.endless_rest(from, clock.today)}</span>
        <button class="small" aria-label="Resume {habit.name}" on.click={resume(habit.id)}>
          "Resume"
        </button>
        <button
          class="small"
          aria-label="Back on… for {habit.name}"
          on.click={comeback_form.open_for(habit)}
        >
          "Back on…"
        </button>
      </div>
    }
  </li>
}

// The button goes and the card may move, so the focus follows the card.
fn resume(id: Int) {
  keeper.tend(id, :resume)
  Window.focus("card-{id}")
}

view ThisWeek(habit: Habit) {
  // On any day but Monday, yesterday is among this week's days.
  live offers_yesterday = weekday_of(clock.today) == 0 and habit.planted < clock.today

  <div class="week" class.with-yesterday={@offers_yesterday}>
    if @offers_yesterday {
      <DayButton habit={habit} day={clock.today - 1}>"Yesterday"</DayButton>
    }
    for weekday in 0..7 {
      <DayButton habit={habit} day={start_of_week(clock.today) + weekday}>
        {locale.weekday_name(weekday + 1, short: true)}
      </DayButton>
    }
  </div>
}
