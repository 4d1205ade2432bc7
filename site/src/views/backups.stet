// Keeping a copy of the orchard in a file, and bringing it back.
import browser
import json
import uploads
import widgets/dialog
import ../rules/calendar { date_of }
import ../rules/orchard { Orchard }
import ../state/clock
import ../state/keeper
import ../state/own
import ../state/unreadable

var is_open = false
var advice = ""

// The backup that has been chosen, until its question is answered.
var chosen: Orchard? = none

live at_stake = if own.is_unreadable {
  "Your saved orchard couldn't be read."
} else {
  "You have {contents(own.orchard)}."
}

pub fn open() {
  @is_open = true
  @advice = ""
}

fn download() {
  Files.download(File([json.encode(own.orchard)], "orchard-{date_of(clock.today)}.json"))
}

pub fn download_unreadable() {
  text = unreadable.latest() else return
  Files.download(File([text], "orchard-unreadable-{date_of(clock.look())}.txt"))
}

action restore(file: File) {
  skip if running

  text = await Files.read_text(file) else ""
  backup = json.try_decode<Orchard>(text) else {
    @advice = "That file isn't a backup of an orchard, so nothing was changed."
    return
  }

  @is_open = false
  @chosen = backup
}

// Undo or another tab can change what's at stake while the question is open.
task ask_to_replace {
  run while @chosen is not none
  restart on @at_stake

  backup = @chosen else return
  question = "Replace your orchard with this backup?"
  detail = "{@at_stake} The backup has {contents(backup)}."
  if await dialog.confirm(question, detail: detail, accept: "Replace", is_destructive: true) {
    keeper.replace_own(backup)
  }

  @chosen = none
}

fn contents(orchard: Orchard) -> Text {
  marks = orchard.habits.sum(habit => habit.checks.size).with_noun("check mark", "check marks")
  "{orchard.habits.size.with_noun("tree", "trees")} with {marks}"
}

pub view BackupDialog() {
  if not @is_open { return }
  <dialog.Dialog aria-label="Backups" on.close={@is_open = false}>
    <div class="stack">
      <h2>"Backups"</h2>
      <p>
        "Your orchard is kept only in this browser. A backup keeps it safe, or takes it to another device."
      </p>
      if not @advice.is_empty() { <p class="alert danger" role="alert">{@advice}</p> }
      <UnreadableOffer key={own.is_unreadable}/>
      <div class="row">
        <button class="primary" disabled={own.orchard.habits.is_empty()} on.click={download()}>
          "Download a backup"
        </button>
        <uploads.FileButton
          accept=".json,application/json"
          multiple={false}
          on.files={for file in value { restore(file) }}
        >
          "Restore one"
        </uploads.FileButton>
        <button class="ghost end" on.click={@is_open = false}>"Close"</button>
      </div>
    </div>
  </dialog.Dialog>
}

// Storage is read as this appears.
view UnreadableOffer() {
  var has_any = unreadable.latest() is not none

  if @has_any {
    <p>
      "This browser also has a save that couldn't be read. "
      <button class="link" on.click={download_unreadable()}>"Download the unreadable save"</button>
    </p>
  }
}
