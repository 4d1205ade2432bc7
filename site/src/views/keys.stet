// Keyboard shortcuts, and the sheet that lists them.
import widgets/dialog
import widgets/shortcuts { Command }
import ../state/clock
import ../state/keeper
import ../state/replay
import ../state/shake
import ../state/viewing
import ./bloom
import ./habit_form

type Deed = check(id: Int) | plant | replay | shake | back | help

var listener = shortcuts.Listener()
var shows_sheet = false

live commands = checks() + [
  Command { id: Deed.plant, label: "Plant a habit", keys: "p" },
  Command { id: Deed.replay, label: "Replay or pause", keys: "r" },
  Command { id: Deed.shake, label: "Shake or gather", keys: "s" },
  Command { id: Deed.back, label: "Go back to the whole orchard", keys: "escape" },
  Command { id: Deed.help, label: "List these keys", keys: "?" },
]

// A digit checks today for one of the first nine habits. In a close-up, only that tree's digit
// works.
fn checks() -> List<Command<Deed>> {
  var found = List<Command<Deed>>()
  for i, habit in keeper.orchard.habits {
    if i < 9 and (viewing.focus?.id else habit.id) == habit.id {
      found.push(Command {
        id: :check(habit.id),
        label: "Check today for {habit.name}",
        keys: "{i + 1}",
      })
    }
  }

  found
}

pub fn press(event: KeyEvent) {
  if event.repeat { return }
  match @listener.press(event, @commands) else return {
    :check(id) => if keeper.orchard.find(id) is some(habit) {
      bloom.set_check(habit, clock.look(), true)
    }
    :plant => habit_form.open_new()
    :replay => replay.play_or_pause()
    :shake => shake.shake_or_gather()
    :back => viewing.go_back()
    :help => show_sheet()
  }
}

pub fn show_sheet() { @shows_sheet = true }

pub view KeysDialog() {
  if not @shows_sheet { return }
  <dialog.Dialog aria-label="Keys" on.close={@shows_sheet = false}>
    <div class="stack">
      <h2>"Keys"</h2>
      <shortcuts.Sheet commands={@commands}/>
      <button on.click={@shows_sheet = false}>"Close"</button>
    </div>
  </dialog.Dialog>
}
