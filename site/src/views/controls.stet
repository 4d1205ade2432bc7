// The bar under the picture.
import icons { Icon }
import locale
import ../rules/calendar { date_of }
import ../state/clock
import ../state/replay
import ../state/shake

pub view Controls() {
  live has_history = replay.first_day < clock.today
  live date = locale.date(date_of(replay.day))

  <div class="controls">
    <button disabled={not @has_history} on.click={replay.play_or_pause()}>
      <Icon name={if replay.is_playing { icons.pause } else { icons.play }}/>
      if replay.is_playing { "Pause" } else if replay.is_past { "Go on" } else { "Replay" }
    </button>
    // The slider counts back from today, so that its value is in range whenever its ends change.
    <input
      type="range"
      aria-label="Day shown"
      aria-valuetext={@date}
      min={replay.first_day - clock.today}
      max="0"
      disabled={not @has_history}
      value={replay.day - clock.today}
      on.input={replay.go_to(clock.today + value)}
    />
    <span class="date wide-only">
      if replay.is_past { {@date} } else { "Today" }
    </span>
    <button on.click={shake.shake_or_gather()}>
      <Icon name={if shake.is_shaken { icons.undo_2 } else { icons.wind }}/>
      if shake.is_shaken { "Gather" } else { "Shake" }
    </button>
  </div>
}
