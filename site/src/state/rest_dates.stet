// The dates between which a form can change rest, for its fields and its advice.
import ../rules/calendar { date_of, start_of_week }
import ../rules/rest { furthest_ahead }
import ./clock

pub live earliest = date_of(start_of_week(clock.today))
pub live latest = date_of(clock.today + furthest_ahead)
