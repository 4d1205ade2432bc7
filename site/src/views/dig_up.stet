// Digging up a tree, which asks first and can be undone.
import icons { Icon }
import widgets/dialog
import widgets/toasts
import ../rules/habit { Habit }
import ../state/digging
import ../state/keeper
import ../state/viewing

// The question starts with the focus on Cancel, and the page drops the rest of a double click.
pub fn agrees_to_lose(habit: Habit) -> Bool {
  claim if result { dialog.confirm returned true }

  marks = habit.checks.size.with_noun("check mark", "check marks")
  await dialog.confirm(
    "Dig up {habit.name}?",
    detail: "It has {marks}.",
    accept: "Dig it up",
    is_destructive: true,
  )
}

action remove(id: Int) {
  overlap if running

  removed = digging.remove(id) else return
  viewing.close()
  if await toasts.show_with_button("{removed.habit.name} was dug up.", "Undo", duration: 20s) {
    digging.put_back(removed)
  }
}

// Another tab can put a different tree in this one's place, even one with the same id. The key then
// takes the question away, so that a yes can't reach a tree that it didn't name.
pub view DigUp(habit: Habit) {
  <Asker key={(keeper.is_sample, habit.id, habit.name)} habit={habit}/>
}

view Asker(habit: Habit) {
  var is_asking = false

  task ask {
    run while @is_asking
    restart on habit.checks.size

    named = copy habit
    if await agrees_to_lose(named) { remove(named.id) }
    @is_asking = false
  }

  <button
    class="ghost icon"
    aria-label="Dig up"
    data-tip="Dig up this tree"
    on.click={@is_asking = true}
  >
    <Icon name={icons.trash_2}/>
  </button>
}
