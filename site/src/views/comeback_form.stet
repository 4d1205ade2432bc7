// The dialog that asks for a habit's first day back from a rest with no end.
import locale
import time
import widgets/toasts
import ../rules/calendar { date_of }
import ../rules/habit { Habit, Name }
import ../rules/rest { Comeback, ComebackRefusal, DayBack, RestDay, furthest_ahead }
import ../state/clock
import ../state/keeper
import ../state/rest_dates
import ./form_dialog { FormDialog, Mistake }

data Draft {
  id: Int,
  name: Name,
  is_in_sample: Bool,
  from: RestDay,
  day: time.Date?,
  has_ended: Bool = false,
}

var draft: Draft? = none

pub fn open_for(habit: Habit) {
  from = habit.endless_rest_from else return
  day = date_of(clock.look())
  @draft = Draft { id: habit.id, name: habit.name, is_in_sample: keeper.is_sample, from, day }
}

fn is_resting(entered: Draft) -> Bool {
  keeper.is_sample == entered.is_in_sample
    and keeper.orchard.find(entered.id)?.endless_rest_from is not none
}

// Once another tab has ended the rest, the form mustn't reach a new one, even with the same start.
task notice_the_end {
  run while @draft is some(entered) and not is_resting(entered)

  if edit @draft is some(stale) { stale.has_ended = true }
}

fn save() {
  entered = @draft else return
  if entered.has_ended { fail mistake_for(:rest_has_ended) }
  date = entered.day else fail Mistake { advice: "Choose your first day back." }
  day = DayBack.of(date.day_number()) else fail mistake_for(:too_far_ahead)
  comeback = Comeback { id: entered.id, from: entered.from, day }
  keeper.come_back(comeback) catch refusal { fail mistake_for(refusal) }
  name = keeper.orchard.find(entered.id)?.name else entered.name
  toasts.show("{name}'s first day back is {locale.date(date)}.")

  // The button goes and the card may move, so the focus follows the card.
  Window.focus("card-{entered.id}")
  @draft = none
}

fn mistake_for(refusal: ComebackRefusal) -> Mistake {
  (earliest, latest) = (locale.date(rest_dates.earliest), locale.date(rest_dates.latest))
  advice: Text = match refusal {
    :rest_has_ended => "Another tab has resumed or dug up this habit, so nothing was changed."
    :start_has_moved => "Another tab has changed when this rest starts, so nothing was changed."
    :week_is_over => "A week that's over can't be changed. Choose {earliest} or later."
    :too_far_ahead => "Choose a day at most {furthest_ahead} days ahead, up to {latest}."
  }

  Mistake { advice }
}

pub view ComebackDialog() {
  if @draft is some(entered) { <Form entered={edit entered}/> }
}

view Form(edit entered: Draft) {
  <FormDialog
    title="Back to {@entered.name}"
    accept="Save"
    send={_ => save()}
    on.close={@draft = none}
  >
    <label>
      "First day back"
      <input autofocus type="date" max="{rest_dates.latest}" value={edit @entered.day}/>
    </label>
  </FormDialog>
}
