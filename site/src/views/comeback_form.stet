// The dialog that asks for a habit's first day back from a rest with no end.
import locale
import time
import widgets/dialog
import widgets/toasts
import ../rules/calendar { date_of, monday_of, week_of }
import ../rules/habit { Habit, Name }
import ../rules/rest { Comeback, ComebackRefusal, DayBack, RestDay, furthest_ahead }
import ../state/clock
import ../state/keeper

data Draft { id: Int, name: Name, from: RestDay, day: time.Date? }

var draft: Draft? = none

live monday = date_of(monday_of(week_of(clock.today)))
live latest = date_of(clock.today + furthest_ahead)

pub fn open_for(habit: Habit) {
  from = habit.resting_from else return
  @draft = Draft { id: habit.id, name: habit.name, from, day: date_of(clock.look()) }
}

type Blank {}

fn save(entered: Draft) {
  date = entered.day else fail Blank {}
  day = DayBack.of(date.day_number()) else fail ComebackRefusal.too_far_ahead
  keeper.come_back(Comeback { id: entered.id, from: entered.from, day })
  toasts.show("{entered.name}'s first day back is {locale.date(date)}.")

  // The button goes and the card may move, so the focus follows the card.
  Window.focus("card-{entered.id}")
  @draft = none
}

fn reason_for(refusal: ComebackRefusal) -> Text {
  match refusal {
    :rest_has_ended => "Another tab has resumed or dug up this habit, so nothing was changed."
    :week_is_over => "A week that's over can't be changed. Choose {locale.date(@monday)} or later."
    :too_far_ahead =>
      "Choose a day at most {furthest_ahead} days ahead, up to {locale.date(@latest)}."
  }
}

pub view ComebackDialog() {
  if @draft is some(entered) {
    title = "Back to {entered.name}"
    <dialog.Dialog aria-label={title} on.close={@draft = none}>
      <h2>{title}</h2>
      <Form entered={edit entered}/>
    </dialog.Dialog>
  }
}

view Form(edit entered: Draft) {
  var advice = ""

  fn send() {
    save(copy @entered) catch mistake {
      @advice = match mistake {
        Blank(_) => "Choose your first day back."
        ComebackRefusal(refusal) => reason_for(refusal)
      }
    }
  }

  <form novalidate on.submit={send()} on.input={@advice = ""}>
    <label>
      "First day back"
      <input autofocus type="date" max="{@latest}" value={edit @entered.day}/>
    </label>
    if not @advice.is_empty() { <p class="alert danger" role="alert">{@advice}</p> }
    <footer>
      <button type="button" class="ghost" on.click={@draft = none}>"Cancel"</button>
      <button class="primary">"Save"</button>
    </footer>
  </form>
}
