// The buttons in the top bar, and the dialogs that they open.
import icons { Icon }
import widgets/tooltips { Tooltips }
import ../sounds
import ./new_game { NewGame }
import ./rules { Rules }

pub view Tools() {
  var shows_rules = false
  var is_setting_up = false

  <div class="tools">
    <button
      aria-label="Sound"
      aria-pressed={sounds.is_on}
      data-tip={if sounds.is_on { "Mute" } else { "Unmute" }}
      on.click={sounds.toggle()}
    >
      <Icon name={if sounds.is_on { icons.volume_2 } else { icons.volume_x }}/>
    </button>
    <button aria-label="Rules" data-tip="Rules and keys" on.click={@shows_rules = true}>
      <Icon name={icons.book_open}/><span>"Rules"</span>
    </button>
    <button aria-label="New game" data-tip="Choose an opponent" on.click={@is_setting_up = true}>
      <Icon name={icons.plus}/><span>"New game"</span>
    </button>
  </div>
  <Tooltips/>
  if @shows_rules { <Rules on.close={@shows_rules = false}/> }
  if @is_setting_up { <NewGame on.close={@is_setting_up = false}/> }
}
