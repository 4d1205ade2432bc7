// The dialog in which a habit is planted or changed.
import time
import unicode
import ../paint/ornaments { tint_of }
import ../rules/calendar { Day, date_of, day_of, week_of }
import ../rules/habit { Goal, Habit, Name, Variety, longest_name }
import ../rules/words
import ../state/clock
import ../state/keeper
import ../state/own
import ./form_dialog { FormDialog, Mistake }

// A start that's further back than ten years is much likelier to be a slip in typing the year.
const furthest_back = 3653

// The tree that's being changed, as the form first showed it.
data Original { id: Int, name: Name, goal: Goal, variety: Variety }

// `original` is none for a habit that's yet to be planted.
data Draft { original: Original?, name: Text, goal: Goal, variety: Variety, start: time.Date? }

var draft: Draft? = none

pub fn open_new() {
  variety = Variety.all[own.orchard.habits.size % Variety.all.size]
  @draft = Draft { original: none, name: "", goal: 3, variety, start: date_of(clock.today) }
}

pub fn open_for(habit: Habit) {
  (name, goal, variety) = (habit.name, habit.goal_in(week_of(clock.today)), habit.variety)
  original = Original { id: habit.id, name, goal, variety }
  @draft = Draft { original, name, goal, variety, start: date_of(habit.planted) }
}

fn name_in(entered: Draft) -> Name {
  typed = unicode.trim(entered.name)
  if typed.is_blank() { fail Mistake { advice: "Give the habit a name." } }
  neighbors = if entered.original is none { own.orchard } else { keeper.orchard }
  if neighbors.has_name(typed, entered.original?.id) {
    fail Mistake { advice: "Another tree has that name." }
  }

  Name.of(typed) else fail Mistake { advice: "Keep the name to {longest_name} characters." }
}

fn start_in(entered: Draft) -> Day {
  if entered.start is some(date)
      and day_of(date) is some(day)
      and clock.today - furthest_back <= day <= clock.today {
    return day
  }

  fail Mistake { advice: "Choose a first day in the last ten years, up to today." }
}

fn save() {
  entered = @draft else return
  if entered.original is some(was) {
    // Only what was edited is saved, since another tab may have changed the rest. The name comes
    // first, so that nothing is saved if it's refused.
    if entered.name != was.name { keeper.tend(was.id, :rename(name_in(entered))) }
    if entered.variety != was.variety { keeper.tend(was.id, :recolor(entered.variety)) }
    if entered.goal != was.goal { keeper.tend(was.id, :aim_for(entered.goal)) }
  } else {
    name = name_in(entered)
    keeper.plant(
      Habit(Random.below(1 << 31), name, entered.variety, start_in(entered), entered.goal)
    )
  }

  @draft = none
}

pub view HabitDialog() {
  if @draft is some(entered) { <Form entered={edit entered}/> }
}

view Form(edit entered: Draft) {
  live is_new = @entered.original is none

  <FormDialog
    title={if @is_new { "Plant a habit" } else { "Change this habit" }}
    accept={if @is_new { "Plant it" } else { "Save" }}
    send={_ => save()}
    on.close={@draft = none}
  >
    <label>
      "Name"
      <input
        autofocus
        autocomplete="off"
        placeholder="Walk, stretch, call home…"
        value={edit @entered.name}
      />
    </label>
    <GoalField goal={edit @entered.goal} is_new={@is_new}/>
    <VarietyField variety={edit @entered.variety}/>
    if @is_new {
      <label>
        "First day"
        <input type="date" max="{date_of(clock.today)}" value={edit @entered.start}/>
        <small>
          "Go back if you have history to fill in. Past weeks stay frosted until you do."
        </small>
      </label>
    }
  </FormDialog>
}

view GoalField(edit goal: Goal, is_new: Bool) {
  <fieldset>
    <legend>"Goal: {words.goal_in_words(@goal).lower_ascii()}"</legend>
    <div class="choices">
      for choice in 1..=7 {
        <label class="choice">
          <input
            type="radio"
            name="goal"
            aria-label={words.goal_in_words(choice)}
            checked={@goal == choice}
            on.change={@goal = choice}
          />
          "{choice}"
        </label>
      }
    </div>
    <small>
      if @goal == 7 {
        "There's no day to spare, so this goal can't earn fans."
      } else {
        "A week that beats the goal earns a fan."
      }
      if not is_new { " Past weeks keep the goal that they had." }
    </small>
  </fieldset>
}

view VarietyField(edit variety: Variety) {
  <fieldset>
    <legend>"Blossoms"</legend>
    <div class="choices">
      for choice in Variety.all {
        <label class="choice variety" style.--petal={tint_of(choice).petal}>
          <input
            type="radio"
            name="variety"
            checked={@variety == choice}
            on.change={@variety = choice}
          />
          {choice.name}
        </label>
      }
    </div>
  </fieldset>
}
