// Hold It Under, a poolside duel with too few hands.
import icons { Icon }
import ./stage { Stage }
import ./views/columns { Columns }
import ./views/commentary { Commentary }
import ./views/new_game { NewGame }
import ./views/picker { Picker }
import ./views/result { Banner, Summary }
import ./views/scoreboard { Scoreboard }
import ./session

var is_setting_up = false

view Page() {
  <main class="light">
    <header class="top">
      <h1>"Hold It " <span>"Under"</span></h1>
      <Scoreboard/>
      <nav class="tools" aria-label="Game">
        <button aria-label="New game" on.click={@is_setting_up = true}>
          <Icon name={icons.rotate_ccw}/><span>"New game"</span>
        </button>
      </nav>
    </header>
    <div class="poolside">
      <Stage>
        <Columns/>
        if session.position.is_over() { <Banner/> }
      </Stage>
      if session.position.is_over() { <Summary/> } else { <Picker/> }
      <Commentary/>
    </div>
    if @is_setting_up { <NewGame on.close={@is_setting_up = false}/> }
  </main>
}
