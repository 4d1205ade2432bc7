// Today's date where the keeper lives, which moves on while the page stays open.
import locale
import ../rules/calendar { Day, day_of }

pub var today = read_date()

fn read_date() -> Day {
  date = locale.local_date(Clock.now()) else panic("the device's clock has no date")
  day_of(date) else panic("the device's clock is before 1970")
}

// `today` can be a minute behind, as when a laptop has just woken, so a change goes by this.
pub fn look() -> Day {
  @today = read_date()
  @today
}

// The date is read as each minute begins.
task follow_the_clock {
  loop {
    await sleep(1m - Duration.from_ms(Clock.now().ms() % 60_000))
    @today = read_date()
  }
}

// Timers may stop while a phone is asleep, so the date is read again as the page comes back.
task catch_up {
  loop {
    await Window.wait_for(["visibilitychange", "focus"])
    @today = read_date()
  }
}
