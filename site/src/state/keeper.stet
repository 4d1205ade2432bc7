// The orchard on show: the keeper's own, which is saved in the browser, or else the sample.
import storage
import ../rules/habit { Habit }
import ../rules/orchard { Change, Orchard }
import ../rules/sample
import ./clock

live saved = storage.slot("orchard", Orchard())

// The sample can be tended like any orchard, but is never saved.
var sample_orchard = sample.orchard_until(clock.today)

pub live own = @saved.value
pub live is_unreadable = @saved.is_unreadable
pub live is_sample = @saved.found is none
pub live orchard = if @is_sample { @sample_orchard } else { @own }

pub fn tend(id: Int, change: Change) {
  today = clock.today
  if @is_sample {
    @sample_orchard.tend(id, change, today)
  } else {
    @saved.change(it => it.tend(id, change, today))
  }
}

// A new habit always goes in the keeper's own orchard.
pub fn plant(habit: Habit) { @saved.change(it => it.plant(habit, it.habits.size)) }
