// A ripple that shows where a new blossom has opened.
import ../rules/calendar { Day }
import ../rules/habit { Habit }
import ../state/keeper
import ../state/picture

var newest: (Int, Day)? = none

action celebrate(id: Int, day: Day) {
  restart if running

  @newest = (id, day)
  await sleep(1500ms)
  @newest = none
}

pub fn set_check(habit: Habit, day: Day, is_done: Bool) {
  keeper.tend(habit.id, :check(day, is_done))
  if is_done { celebrate(habit.id, day) }
}

pub view Bloom() {
  (id, day) = @newest else return
  place = picture.trees.find_where(tree => tree.id == id) else return
  blossom = picture.trees[place].blossoms.last_where(it => it.day == day) else return
  at = picture.plots[place].place(blossom.at)

  <div class="bloom" key={(id, day)} style.left="{at.x}px" style.top="{at.y}px"></div>
}
