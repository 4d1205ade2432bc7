import ./views/habit_list { HabitList }
import ./views/stage { Stage }

view Page() {
  <div class="app">
    <header class="masthead"><h1>"The Habit Orchard"</h1></header>
    <main>
      <section class="scenery" aria-label="Orchard"><Stage/></section>
      <aside class="panel" aria-label="Habits"><HabitList/></aside>
    </main>
  </div>
}
