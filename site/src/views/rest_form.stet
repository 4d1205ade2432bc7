// The dialog in which rest is planned or cleared, for any of the habits at once.
import icons { Icon }
import locale
import time
import widgets/toasts
import ../rules/calendar { Day, date_of, day_of }
import ../rules/rest { Plan, PlanRefusal, furthest_ahead }
import ../state/clock
import ../state/keeper
import ../state/rest_dates
import ../state/viewing
import ./form_dialog { FormDialog, Mistake }

data Draft { first: time.Date?, last: time.Date?, has_no_end: Bool = false, ids: Set<Int> }

var draft: Draft? = none

fn open() {
  today = date_of(clock.look())
  chosen = keeper.orchard.habits.filter(habit => (viewing.focus?.id else habit.id) == habit.id)
  @draft = Draft { first: today, last: today, ids: Set.of(chosen.map(habit => habit.id)) }
}

fn day_in(field: time.Date?, advice: Str) -> Day {
  date = field else fail Mistake { advice }
  day_of(date)
    else fail mistake_for(if date < rest_dates.earliest { :week_is_over } else { :too_far_ahead })
}

fn save(is_rest: Bool) {
  entered = @draft else return
  first = day_in(entered.first, "Choose a first day.")
  last: Day? = if entered.has_no_end {
    none
  } else {
    day_in(entered.last, "Choose a last day, or No end.")
  }

  plan = Plan { first, last, ids: entered.ids, is_rest }
  keeper.plan_rest(plan) catch refusal { fail mistake_for(refusal) }
  @draft = none
  toasts.show(summary(plan))
}

// Rest that's still to come changes nothing in the list, so this is the only sign of it there.
fn summary(plan: Plan) -> Text {
  habits = keeper.orchard.habits.filter(habit => plan.ids.has(habit.id))
  count = habits.size.with_noun("habit", "habits")
  if plan.is_rest { return "Rest is planned for {count}." }
  if habits.any(habit => habit.has_endless_rest(plan.last else Int.max_value())) {
    "Dated rest is cleared for {count}. Only Resume or Back on… ends a rest with no end."
  } else {
    "Rest is cleared for {count}."
  }
}

fn mistake_for(refusal: PlanRefusal) -> Mistake {
  (earliest, latest) = (locale.date(rest_dates.earliest), locale.date(rest_dates.latest))
  advice: Text = match refusal {
    :week_is_over => "A week that's over can't be changed. Start on {earliest} or later."
    :too_far_ahead => "Rest can be planned {furthest_ahead} days ahead, up to {latest}."
    :backward => "The last day is before the first."
    :no_habits => "Choose at least one habit."
    :second_endless_rest([name]) =>
      "{name} already has a rest with no end. End that rest first, or leave the habit out."
    :second_endless_rest(names) => "{locale.list(names)} already have rests with no end. End those rests first, or leave the habits out."
  }

  Mistake { advice }
}

pub view PlanRestButton() {
  <button class="small" disabled={keeper.orchard.habits.is_empty()} on.click={open()}>
    <Icon name={icons.moon}/>
    "Plan rest"
  </button>
}

pub view RestDialog() {
  if @draft is some(entered) { <Form entered={edit entered}/> }
}

view Form(edit entered: Draft) {
  <FormDialog
    title="Plan rest"
    accept="Plan it"
    alternative="Clear rest"
    send={button => save(button == :accept)}
    on.close={@draft = none}
  >
    <label>
      "First day"
      <input
        autofocus
        type="date"
        min="{rest_dates.earliest}"
        max="{rest_dates.latest}"
        value={edit @entered.first}
      />
    </label>
    <label>
      "Last day"
      <input
        type="date"
        min="{rest_dates.earliest}"
        max="{rest_dates.latest}"
        disabled={@entered.has_no_end}
        value={edit @entered.last}
      />
    </label>
    <label><input type="checkbox" checked={edit @entered.has_no_end}/>"No end"</label>
    <HabitsField ids={edit @entered.ids}/>
  </FormDialog>
}

view HabitsField(edit ids: Set<Int>) {
  <fieldset>
    <legend>"Habits"</legend>
    for habit in keeper.orchard.habits key habit.id {
      <label>
        <input
          type="checkbox"
          checked={@ids.has(habit.id)}
          on.change={if checked { @ids.add(habit.id) } else { @ids.swap_remove(habit.id) }}
        />
        {habit.name}
      </label>
    }
  </fieldset>
}
