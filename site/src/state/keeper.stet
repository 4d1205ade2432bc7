// The orchard on show: the keeper's own, or else the sample.
import ../rules/change { Change }
import ../rules/habit { Habit }
import ../rules/orchard { Orchard }
import ../rules/rest { Comeback, Plan }
import ../rules/sample
import ./clock
import ./own
import ./replay
import ./shake
import ./viewing

// The sample can be tended like any orchard, but is never saved.
var sample_orchard = sample.orchard_until(clock.today)

var is_visiting_sample = false

pub live is_sample = @is_visiting_sample or not own.exists
pub live orchard = if @is_sample { @sample_orchard } else { own.orchard }

pub fn visit_sample(is_visiting: Bool) {
  replay.return_to_today()
  shake.gather()
  viewing.close()
  @is_visiting_sample = is_visiting
}

pub fn change_orchard<R: Owned, E>(
  in_sample: Bool,
  make_change: pure fn(edit Orchard) -> R fails E,
) -> R fails E {
  if in_sample { make_change(edit @sample_orchard) } else { own.change(make_change) }
}

// A change brings the picture back from the past, where it might not show. That comes second, so
// that a change which is refused leaves the picture where it was.
fn change_and_show<E>(make_change: pure fn(edit Orchard) fails E) fails E {
  change_orchard(@is_sample, make_change)
  replay.return_to_today()
}

pub fn tend(id: Int, change: Change) {
  today = clock.look()
  change_and_show(it => it.tend(id, change, today))
}

pub fn plan_rest(plan: Plan) {
  today = clock.look()
  change_and_show(it => it.plan_rest(plan, today))
}

pub fn come_back(comeback: Comeback) {
  today = clock.look()
  change_and_show(it => it.come_back(comeback, today))
}

// A new habit always goes in the keeper's own orchard.
pub fn plant(habit: Habit) {
  visit_sample(false)
  own.change(it => it.plant(habit, it.habits.size))
}

pub fn replace_own(backup: Orchard) {
  visit_sample(false)
  own.replace_with(backup)
}
