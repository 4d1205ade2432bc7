import icons { Icon }
import widgets/menus { Menu, MenuItem }
import ../state/keeper
import ./backups
import ./habit_form
import ./keys
import ./stage

pub view Masthead() {
  <header class="masthead">
    <h1>"The Habit Orchard"</h1>
    <button class="primary" aria-label="Plant a habit" on.click={habit_form.open_new()}>
      <Icon name={icons.sprout}/>
      <span>"Plant" <span class="wide-only">" a habit"</span></span>
    </button>
    <Menu class="ghost icon" aria-label="More">
      view label() { <Icon name={icons.ellipsis}/> }
      <MenuItem on.click={stage.save_picture()}>"Save as a picture"</MenuItem>
      <MenuItem on.click={backups.open()}>"Back up or restore…"</MenuItem>
      <MenuItem on.click={keys.show_sheet()}>"Keyboard shortcuts"</MenuItem>
      if not keeper.is_sample {
        <MenuItem on.click={keeper.visit_sample(true)}>"Visit the sample orchard"</MenuItem>
      }
    </Menu>
  </header>
}
