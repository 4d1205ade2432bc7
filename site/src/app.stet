import widgets/dialog
import widgets/toasts
import widgets/tooltips
import ./state/keeper
import ./state/viewing
import ./views/backups
import ./views/controls { Controls }
import ./views/habit_form
import ./views/habit_list { HabitList }
import ./views/habit_page { HabitPage }
import ./views/keys
import ./views/legend { Legend }
import ./views/masthead { Masthead }
import ./views/stage { Stage }

// A backup replaces the saved orchard only after its keeper has agreed.
claim before keeper.replace_own(_) { dialog.confirm returned true }

view Page() {
  <div class="app" on.keydown={keys.press(event)}>
    <Masthead/>
    <main>
      <section class="scenery" aria-label="Orchard"><Stage/><Controls/></section>
      <aside class="panel" aria-label="Habits" tabindex="-1">
        if viewing.focus is some(habit) { <HabitPage habit={habit}/> } else { <HabitList/> }
        <Legend/>
      </aside>
    </main>
    <habit_form.HabitDialog/>
    <backups.BackupDialog/>
    <keys.KeysDialog/>
    <dialog.ConfirmDialog/>
    <toasts.ToastList/>
    <tooltips.Tooltips/>
  </div>
}
