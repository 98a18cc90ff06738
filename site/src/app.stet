// Hold It Under, a poolside duel with too few hands.
import icons { Icon }
import ./stage { Stage }
import ./views/columns { Columns }
import ./views/commentary { Commentary }
import ./views/new_game { NewGame }
import ./views/picker { Picker }
import ./views/scoreboard { Scoreboard }

var is_setting_up = false

view Page() {
  <main class="light">
    <header class="top">
      <h1>"Hold It " <span>"Under"</span></h1>
      <Scoreboard/>
      <nav class="tools" aria-label="Game">
        <button aria-label="New game" on.click={@is_setting_up = true}>
          <Icon name={icons.life_buoy}/><span>"New game"</span>
        </button>
      </nav>
    </header>
    <div class="poolside">
      <Stage><Columns/></Stage>
      <Picker/>
      <Commentary/>
    </div>
    if @is_setting_up { <NewGame on.close={@is_setting_up = false}/> }
  </main>
}
