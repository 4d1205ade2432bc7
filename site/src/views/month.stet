// A month of one habit, where days are checked and rest is planned.
import icons { Icon }
import locale
import ../paint/ornaments { tint_of }
import ../rules/calendar { Week, date_of, first_of, monday_of, month_holding, week_of }
import ../rules/habit { Habit }
import ../rules/rest { Span }
import ../rules/weather { Outcome, Verdict }
import ../rules/words
import ../state/clock
import ../state/keeper
import ../state/viewing
import ./day_button { DayButton, RestDayButton }
import ./emblem { Emblem, Kind }
import ./rest_form { PlanRestButton }

// Rest can be planned this many months ahead.
const months_ahead = 12

pub view Month(habit: Habit, verdicts: [Verdict]) {
  var marks_rest = false

  live first_week = week_of(first_of(viewing.month).day_number())
  live last_week = week_of(first_of(viewing.month + 1).day_number() - 1)

  <div class="bar">
    <div class="segmented" role="group" aria-label="What pressing a day sets">
      <button class="small" aria-pressed={not @marks_rest} on.click={@marks_rest = false}>
        "Check marks"
      </button>
      <button class="small" aria-pressed={@marks_rest} on.click={@marks_rest = true}>
        "Rest days"
      </button>
    </div>
    <PlanRestButton/>
  </div>
  <div
    class="month"
    style.--petal={tint_of(habit.variety).petal}
    style.--edge={tint_of(habit.variety).edge}
  >
    <div class="turner">
      <button
        class="ghost icon"
        aria-label="Earlier month"
        disabled={viewing.month <= month_holding(habit.planted)}
        on.click={viewing.turn_to(viewing.month - 1)}
      >
        <Icon name={icons.chevron_left}/>
      </button>
      <h3 aria-live="polite">{locale.date(first_of(viewing.month), :month_and_year)}</h3>
      <button
        class="ghost icon"
        aria-label="Later month"
        disabled={viewing.month >= month_holding(clock.today) + months_ahead}
        on.click={viewing.turn_to(viewing.month + 1)}
      >
        <Icon name={icons.chevron_right}/>
      </button>
    </div>
    <div class="week names" aria-hidden="true">
      for weekday in 1..=7 { <span>{locale.weekday_name(weekday, short: true)}</span> }
    </div>
    for week in @first_week..=@last_week {
      <WeekRow habit={habit} verdicts={verdicts} week={week} marks_rest={@marks_rest}/>
    }
  </div>
}

view WeekRow(habit: Habit, verdicts: [Verdict], week: Week, marks_rest: Bool) {
  live is_rest = habit.rest_days_in(week) == 7

  <div
    class="week"
    class.resting={@is_rest}
    class.pointed={viewing.week == week}
    on.pointerenter={viewing.point_at(week)}
    on.pointerleave={if not event.touch { viewing.point_at(none) }}
    on.focusin={viewing.point_at(week)}
  >
    for day in max(0, monday_of(week))..monday_of(week) + 7 {
      if marks_rest {
        <RestDayButton habit={habit} day={day}>"{date_of(day).day}"</RestDayButton>
      } else {
        <DayButton habit={habit} day={day}>"{date_of(day).day}"</DayButton>
      }
    }
    if week >= week_of(clock.today) {
      <button
        class="small rest"
        aria-label="Rest in the week of {words.monday(week)}"
        aria-pressed={@is_rest}
        disabled={habit.has_endless_rest(monday_of(week))}
        on.click={keeper.tend(habit.id, :rest(Span.of_week(week), not @is_rest))}
      >
        <Icon name={icons.moon}/>
        "Rest"
      </button>
    } else if verdicts.first_where(it => it.week == week) is some(verdict) {
      story = words.story(verdict, verdicts)
      <span class="verdict" role="img" tabindex="0" aria-label={story} data-tip={story}>
        if emblem_of(verdict.outcome) is some(kind) { <Emblem kind={kind}/> }
        if verdict.fan != :unearned {
          <Emblem kind={if verdict.fan == :waiting { :open_fan } else { :folded_fan }}/>
        }
      </span>
    }
  </div>
}

table emblem_of(outcome: Outcome) -> Kind? {
  :met                     => :leaf
  :planned_rest            => :lantern
  :sheltered               => :shelter
  :frosted                 => :frost
  :unfinished or :settling => none
}
