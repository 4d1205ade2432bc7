import icons { Icon }
import widgets/toasts
import widgets/tooltips
import ./state/viewing
import ./views/controls { Controls }
import ./views/habit_form
import ./views/habit_list { HabitList }
import ./views/habit_page { HabitPage }
import ./views/legend { Legend }
import ./views/stage { Stage }

view Page() {
  <div class="app">
    <header class="masthead">
      <h1>"The Habit Orchard"</h1>
      <button class="primary" aria-label="Plant a habit" on.click={habit_form.open_new()}>
        <Icon name={icons.sprout}/>
        <span>"Plant" <span class="wide-only">" a habit"</span></span>
      </button>
    </header>
    <main>
      <section class="scenery" aria-label="Orchard"><Stage/><Controls/></section>
      <aside class="panel" aria-label="Habits" tabindex="-1">
        if viewing.focus is some(habit) { <HabitPage habit={habit}/> } else { <HabitList/> }
        <Legend/>
      </aside>
    </main>
    <habit_form.HabitDialog/>
    <toasts.ToastList/>
    <tooltips.Tooltips/>
  </div>
}
