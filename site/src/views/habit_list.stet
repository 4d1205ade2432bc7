import locale
import ../rules/calendar { date_of }
import ../state/clock
import ../state/keeper
import ../state/own
import ./backups
import ./habit_card { HabitCard }
import ./rest_form { PlanRestButton }

pub view HabitList() {
  if keeper.is_sample { <Welcome/> }
  <div class="bar">
    <h2>{locale.date(date_of(clock.today), :full)}</h2>
    <PlanRestButton/>
  </div>
  if keeper.orchard.habits.is_empty() {
    <p class="empty">
      "Nothing grows here yet. Plant a habit, and each check mark will be a blossom."
    </p>
  }
  <ul class="cards">
    for habit in keeper.orchard.habits.sorted_by(it => it.has_endless_rest(clock.today))
        key habit.id {
      <HabitCard habit={habit}/>
    }
  </ul>
}

view Welcome() {
  <div class="welcome">
    if own.is_unreadable {
      <strong>"Your saved orchard couldn't be read"</strong>
      <p>"So this is the sample. If you have a backup, restore it from the menu."</p>
      <p>
        <button class="link" on.click={backups.download_unreadable()}>
          "Download the unreadable save"
        </button>
      </p>
    } else if own.exists {
      <strong>"This is a sample orchard"</strong>
      <p>
        <button class="link" on.click={keeper.visit_sample(false)}>"Back to my orchard"</button>
      </p>
    } else {
      <strong>"This is a sample orchard"</strong>
      <p>"Check off today, open a tree or give it a shake. Then plant a habit of your own."</p>
    }
  </div>
}
