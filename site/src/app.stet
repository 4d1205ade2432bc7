import widgets/dialog
import widgets/toasts
import widgets/tooltips
import ./rules/orchard { Orchard }
import ./state/clock
import ./state/digging
import ./state/keeper
import ./state/own
import ./state/viewing
import ./views/backups
import ./views/comeback_form
import ./views/controls { Controls }
import ./views/dig_up
import ./views/habit_form
import ./views/habit_list { HabitList }
import ./views/habit_page { HabitPage }
import ./views/keys
import ./views/legend { Legend }
import ./views/masthead { Masthead }
import ./views/rest_form
import ./views/stage { Stage }

// A backup replaces the saved orchard only after its keeper has agreed.
claim before keeper.replace_own(_) { dialog.confirm returned true }

// A tree is dug up only after a yes to the question about that tree.
claim before digging.remove(id) {
  any dig_up.agrees_to_lose(habit) returned true { habit.id == id }
}

claim never uses Orchard.remove except [digging.remove]

// Nothing else in the page can write over the saved orchard.
claim never uses Storage.set except [
  keeper.tend,
  keeper.plan_rest,
  keeper.come_back,
  keeper.plant,
  digging.remove,
  digging.put_back,
  keeper.replace_own,
]

// And they all save by way of the two functions that first set an unreadable save aside.
claim never uses Storage.set except [own.change, keeper.replace_own]

// A tree is tended by the device's date, which has just been read, and never by the day on show.
claim before Orchard.tend(_, _, _, today) { clock.look returned today and Clock.now called }
claim before Orchard.plan_rest(_, _, today) { clock.look returned today and Clock.now called }
claim before Orchard.come_back(_, _, today) { clock.look returned today and Clock.now called }

// Only a plan, which can be refused, starts a rest with no end.
claim before Orchard.tend(_, _, change, _) {
  if change is :rest(span, _) { span.last is not none }
}

view Page() {
  <div class="app" on.keydown={keys.press(event)}>
    <Masthead/>
    <main>
      <section class="scenery" aria-label="Orchard"><Stage/><Controls/></section>
      <aside id="panel" class="panel" aria-label="Habits" tabindex="-1">
        if viewing.focus is some(habit) { <HabitPage habit={habit}/> } else { <HabitList/> }
        <Legend/>
      </aside>
    </main>
    <habit_form.HabitDialog/>
    <rest_form.RestDialog/>
    <comeback_form.ComebackDialog/>
    <backups.BackupDialog/>
    <keys.KeysDialog/>
    <dialog.ConfirmDialog/>
    <toasts.ToastList id="toasts"/>
    <tooltips.Tooltips/>
  </div>
}
