// Hold It Under, a poolside duel with too few hands.
import ./stage { Stage }
import ./views/columns { Columns }
import ./views/commentary { Commentary }
import ./views/picker { Picker }
import ./views/scoreboard { Scoreboard }

view Page() {
  <main class="light">
    <header class="top">
      <h1>"Hold It " <span>"Under"</span></h1>
      <Scoreboard/>
    </header>
    <div class="poolside">
      <Stage><Columns/></Stage>
      <Picker/>
      <Commentary/>
    </div>
  </main>
}
