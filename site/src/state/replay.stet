// Which day the picture shows. That's today, unless the orchard is being replayed.
import ../rules/calendar { Day }
import ./clock
import ./keeper
import ./motion
import ./viewing

var past_day: Day? = none

pub var is_playing = false

// A replay begins when the first of the trees in view was planted.
live planted = viewing.focus?.planted else keeper.orchard.habits.map(habit => habit.planted).min()
pub live first_day: Day = min(@planted else clock.today, clock.today)

pub live day: Day = (@past_day else clock.today).clamp(@first_day, clock.today)
pub live is_past = @day < clock.today

task play {
  run while @is_playing
  restart on @first_day

  days = F64(clock.today - @first_day)
  seconds = (days / 20.0).clamp(3.0, 30.0)
  await motion.glide(
    F64(@day),
    F64(clock.today),
    days / seconds,
    at => @past_day = at.floor().to_int_clamped(),
  )
  return_to_today()
}

pub fn play_or_pause() {
  if not @is_playing and not @is_past { @past_day = @first_day }
  @is_playing = not @is_playing
}

pub fn go_to(chosen: Day) {
  @is_playing = false

  // Today isn't kept as a date, or the picture would stay there after midnight.
  @past_day = if chosen < clock.today { chosen } else { none }
}

pub fn return_to_today() { go_to(clock.today) }
